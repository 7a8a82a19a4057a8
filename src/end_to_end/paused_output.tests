// Keys that are pressed while the terminal takes no output.
import random
import tasks
import server/scenarios { HostProcess, read_file, wait }
import /src/main { oddcup }
import /src/trays { Cup }
import /src/screen_text { up }
import ./machine {
  asha_if, numbers_on, open_list, open_tray, panel_if, press, run_new, saved_answers, screen_of,
  start_screen, type_slowly,
}

// Whether the terminals take output, which flow control or Scroll Lock can stop.
shared port Flow = FlowControl { is_paused, set_paused, pass }
type FlowControl { is_off: Bool = false, held: List<u8> = [] }

fn FlowControl.is_paused(self) -> Bool { @is_off }
fn FlowControl.set_paused(edit self, is_paused: Bool) { @is_off = is_paused }

// Returns what may go to the terminal now.
fn FlowControl.pass(edit self, data: [u8]) -> List<u8> {
  @held.extend(data)
  if @is_off { [] } else { replace(edit @held, []) }
}

data PausableOutput {}

PausableOutput is Stdout {
  forward flush

  // This can't wait, as a real one would, so its bytes go out with the first write after the pause.
  fn write(self, data: [u8]) { Stdout.write(Flow.pass(data)) }

  fn write_unbuffered(self, data: [u8], more_ms: Int) -> Stdout.write_unbuffered {
    while Flow.is_paused() {
      if tasks.sleep(10ms) is not :woke { return :canceled }
    }

    Stdout.write(Flow.pass([]))
    Stdout.write_unbuffered(data, more_ms)
  }
}

fn with_flow_control(settings: Str, scene: fn()) {
  scenarios.run(() => with Stdout = PausableOutput {} { oddcup() }, autostart: false, () => {
    run_new(settings)
    scene()
  })
}

// Notes each cup that's keyed while a tray is on the terminal, as (the tray's number, the cup).
fn fumble(app: HostProcess, edit rng: random.Rng) -> Set<(Int, Text)> {
  var keyed = Set<(Int, Text)>()
  for _ in 0..40 {
    match rng.below(8) {
      0 | 1 => Flow.set_paused(not Flow.is_paused())
      2 | 3 => app.type_text("{up}\r")
      4 => app.type_text(["\x1b", "\x0c", "x"][rng.below(3)])
      else => {
        cup = Cup.all[rng.below(3)].name
        if numbers_on(app).cut(' ').0.to_int() is some(number) { keyed.add((number, cup)) }
        app.type_text(cup.first_bytes(1))
      }
    }

    wait(Duration.from_ms(20 + rng.below([200, 2500][rng.below(2)])))
  }

  keyed
}

test "a second key while output is paused doesn't answer the next tray"
    with scenarios, Flow = FlowControl {} {
  gap = each(200ms, 2s, 5s)
  with_flow_control("", () => {
    app = open_tray(1)
    Flow.set_paused(true)
    type_slowly(app, "ll", gap)
    wait(10s - gap)
    expect screen_of(app).contains("Tray 1")

    Flow.set_paused(false)
    press(app, "", "Tray 2")
    expect saved_answers() == ["left"]
    press(app, "m", "Thank you")
    expect saved_answers() == ["left", "middle"]
  })
}

test "Enter and a cup's key while output is paused take a tray, and don't answer it"
    with scenarios, Flow = FlowControl {} {
  with_flow_control("--panel Asha,Ben", () => {
    app = open_list()
    wait(1s)
    Flow.set_paused(true)
    type_slowly(app, "\rm", 2s)
    wait(8s)
    expect screen_of(app).contains("Who is tasting?")

    Flow.set_paused(false)
    press(app, "", "for Asha")
    wait(2s)
    expect screen_of(app).contains("Tray 1")
    expect saved_answers().is_empty()
  })
}

test "a key doesn't answer the next tray if output was paused after the thanks"
    with scenarios, Flow = FlowControl {} {
  with_flow_control("", () => {
    app = open_tray(1)
    press(app, "l", "Thank you")
    Flow.set_paused(true)
    wait(2s)
    app.type_text("l")
    wait(8s)

    Flow.set_paused(false)
    press(app, "", "Tray 2")
    expect saved_answers() == ["left"]
    press(app, "m", "Thank you")
    expect saved_answers() == ["left", "middle"]
  })
}

test "Q closes the screen only once output resumes, and the answer before it is kept"
    with scenarios, Flow = FlowControl {} {
  with_flow_control("", () => {
    app = open_tray(1)
    wait(1s)
    Flow.set_paused(true)
    type_slowly(app, "lq", 2s)
    expect app.wait_for_exit(3s) is none

    Flow.set_paused(false)
    expect app.wait_for_exit(5s) == 0 and saved_answers() == ["left"]
  })
}

test "however output is paused, each answer was keyed while its tray was on the terminal"
    with scenarios, Flow = FlowControl {} {
  has_panel = each(false, true)
  var rng = random.new(u64(each(0..20)))
  with_flow_control("--noticing 1 {panel_if(has_panel)}", () => {
    app = start_screen()
    press(app, "", "Q closes")
    keyed = fumble(app, edit rng)
    Flow.set_paused(false)
    wait(3s)
    answers = saved_answers()
    for tray, cup in answers { expect keyed.has((tray + 1, cup)) }

    // The tasting carries on from there.
    press(app, "{up}\r", "Tray {answers.size + 1}")
    press(app, "m", "Thank you")
    expect saved_answers() == answers + ["middle"]
  })
}

test "a key that's held through a pause and beyond it answers no more trays, and takes none"
    with scenarios, Flow = FlowControl {} {
  (has_panel, pause_from, held_from) = (each(false, true), each(0ms, 300ms), each(300ms, 2s))
  with_flow_control(panel_if(has_panel), () => {
    app = open_tray(1, asha_if(has_panel))
    app.type_text("l")
    wait(pause_from)
    Flow.set_paused(true)
    wait(held_from)
    key = if has_panel and held_from < 1s { "\r" } else { "l" }
    type_slowly(app, key.repeat(6), 500ms)
    Flow.set_paused(false)
    wait(400ms)
    type_slowly(app, key.repeat(6), 500ms)
    wait(2s)
    expect saved_answers() == ["left"] and read_file("t")?.contains("held") == false
    expect screen_of(app).contains(if has_panel { "Who is tasting?" } else { "Tray 2" })
  })
}
