// oddcup COMMAND FILE
//
// Runs a blind triangle test of two teas. Each comparison is kept in a file of its own.
import cli
import io
import screen_io { ScreenIo }
import terminal
import unicode { name_key }
import extra/term_ui as ui
import ./booth { Booth, Outcome, Reply }
import ./comparison { Plan, TeaName }
import ./evidence { Limits, Risk, Share }
import ./keyboard { Backlog, Keyboard, Watcher }
import ./outlook
import ./panel { Allowance, Panel, TasterName, parse_names }
import ./report
import ./screen
import ./sheet
import ./spreadsheet
import ./store
import ./trays { Card, Cup, Lineup, TrayCount }

// Find the Odd Cup runs a blind tasting of two teas.
type Command =
  | new(file: cli.File, Setup)           // prepare the trays, and fix the limits
  | sheet(file: cli.File)                // print the pouring sheet
  | taste(file: cli.File)                // open the tasting screen, and carry on
  | release(file: cli.File, name: Text)  // free the tray of a taster who has left
  | report(file: cli.File, Layout)       // print the finding, once the comparison has ended

data Setup {
  tea_a: TeaName = "Usual drying",  // one tea's name
  tea_b: TeaName = "New drying",    // the other's
  trays: TrayCount = 60,            // the most trays to serve
  noticing: Share = 30,             // seek a difference that this % of tasters would notice
  alpha: Risk = 5,                  // the % risk of finding a difference that isn't there
  beta: Risk = 10,                  // the % risk of ruling out one that is
  panel: NameList?,                 // the tasters' names, with commas between them
  max_each: Allowance?,             // the most trays that one of the panel may answer
}
  where name_key(tea_a) != name_key(tea_b), "the two teas need different names",
    max_each is none or panel is not none, "--each needs a --panel",
    panel_of(panel, max_each)?.can_answer(trays) != false,
    "--each times the panel's size must be at least --trays"

type NameList = Text
  where parse_names(it) is not none,
    "must be 2 to 40 different names, each of 1 to 20 printable characters"

fn panel_of(list: NameList?, max_each: Allowance?) -> Panel? {
  Panel { names: try parse_names(try list), max_each }
}

data Layout {
  csv: Bool,  // print the answers as CSV instead
}

Command is cli.Cli
Layout is cli.Cli

Setup is cli.Cli {
  tea_a as "--tea-a NAME",
  tea_b as "--tea-b NAME",
  noticing as "--noticing PERCENT",
  alpha as "--alpha PERCENT",
  beta as "--beta PERCENT",
  panel as "--panel NAMES",
  max_each as "--each N"
}

// No file is written except to create a comparison, to add an answer, or to hand out or free a
// tray.
claim never uses files except [
  files.read,
  store.create,
  store.record,
  store.hand_out,
  store.release,
]

// An answer can only come from a key that's pressed at the screen.
claim before store.record(_, _, _, _) inside booth.send { not store.record called }

// And a tray is only handed out to a name that's chosen there.
claim before store.hand_out(_, _) inside booth.ask { not store.hand_out called }

// A comparison is only ever created with the settings on the command line, in the file it names.
claim before store.create(path, plan) {
  any cli.read<Command>(_, _, _, _, _) returned command {
    command is :new(file, setup)
      and path.display() == file.path().display()
      and is_as_asked(plan, setup)
  }
}

// Whoever pours a new comparison can tell from the sheet which tea is which.
claim before store.create(_, plan) { name_key(plan.tea_a) != name_key(plan.tea_b) }

spec fn is_as_asked(plan: Plan, setup: Setup) -> Bool {
  plan.tea_a == setup.tea_a
    and plan.tea_b == setup.tea_b
    and plan.lineup.orders.size == setup.trays
    and plan.limits.noticing == setup.noticing
    and plan.limits.alpha == setup.alpha
    and plan.limits.beta == setup.beta
    and plan.panel == panel_of(setup.panel, setup.max_each)
}

// How long the program has to finish after a signal such as SIGTERM.
const time_to_stop = 5s

fn fresh_seed() -> u64 { Random.bytes(8).load_le64(0) }

spec fn is_seed_from(random_bytes: List<u8>?, seed: u64) -> Bool {
  random_bytes is some(drawn) and drawn.size == 8 and drawn.load_le64(0) == seed
}

// This doesn't print the pouring sheet, which could stay in the terminal that tasters will use.
fn prepare(path: Path, setup: Setup) {
  // The orders are drawn from 64 new random bits, and the codes, which tasters see, from 64 others.
  claim before Lineup.draw(_, order_seed, code_seed) {
    Random.bytes.calls.size == 2
      and is_seed_from(Random.bytes.calls[0].result, order_seed)
      and is_seed_from(Random.bytes.calls[1].result, code_seed)
  }

  claim before store.create(_, plan) { last Lineup.draw returned drawn and drawn == plan.lineup }

  plan = Plan {
    tea_a: setup.tea_a,
    tea_b: setup.tea_b,
    limits: Limits { alpha: setup.alpha, beta: setup.beta, noticing: setup.noticing },
    lineup: Lineup.draw(setup.trays, fresh_seed(), fresh_seed()),
    panel: panel_of(setup.panel, setup.max_each),
  }

  store.create(path, plan)
  io.write_stdout("""
    {sheet.plan_summary(plan)}
    {outlook.outlook_table(plan.limits, setup.trays)}
    The trays are ready. Next, print the pouring sheet.

    """)
}

// Why a save failed, in words that a taster may see.
data SaveFailed { reason: Text }

fn with_reason<R, E>(save: fn() -> R fails io.Error | store.Damage | E) -> R fails SaveFailed | E {
  save() catch e {
    match e {
      io.Error(problem) => fail SaveFailed { reason: "{problem.reason}" }
      // The details could quote a tea or a serving order.
      store.Damage(_) => fail SaveFailed { reason: "the comparison's file is damaged" }
      else => fail e
    }
  }
}

// `plan` becomes that of the comparison that answers, in case the file has been prepared again.
fn request(path: Path, taster: TasterName, edit plan: Frozen<Plan>) -> Reply {
  claim before store.hand_out(file, name) { file == path and name == taster }
  claim store.hand_out.calls.size == 1

  // The screen is given a tray only once its holder has been saved.
  claim match result {
    :offered(offer) =>
      last store.hand_out returned saved and saved.offer == offer and saved.plan == plan
    :save_failed(_) => store.hand_out failed _
  }

  handout = with_reason(() => store.hand_out(path, taster)) catch e {
    return :save_failed(e.reason)
  }

  plan = Frozen.of(handout.plan)
  :offered(handout.offer)
}

fn submit(path: Path, plan: Plan, tasted: Card, cup: Cup) -> Outcome {
  claim before store.record(file, from, card, keyed) {
    file == path and from == plan and card == tasted and keyed == cup
  }

  claim store.record.calls.size == 1

  // The screen hears that an answer counted only once it's saved, and nothing of how it scored.
  claim match result {
    :recorded(receipt) => last store.record returned saved and saved == receipt
    :file_changed => store.record failed store.FileChanged {}
    :save_failed(_) => store.record failed _
  }

  receipt = with_reason(() => store.record(path, plan, tasted, cup)) catch e {
    return match e {
      SaveFailed(failure) => :save_failed(failure.reason)
      store.FileChanged(_) => :file_changed
    }
  }

  :recorded(receipt)
}

// The screen, and the plan that its tray was served from, which the screen is never given. The plan
// is frozen because term_ui copies a Sitting for each event.
type Sitting { booth: Booth, plan: Frozen<Plan> }

// One pass of the screen, whose requests and answers go to the file at `path`.
fn Sitting.show(edit self, path: Path) {
  // One closure can't read the plan while the other may replace it, so answers use this copy. It's
  // the right plan, since a pass can answer only the tray that was up when it began.
  served_from = copy @plan
  screen.show(
    edit @booth,
    taster => {
      claim request.calls.size == 1 and request(path, taster, _) returned result

      request(path, taster, edit @plan)
    },
    (card, cup) => {
      claim submit.calls.size == 1 and submit(path, served_from, card, cup) returned result

      submit(path, served_from, card, cup)
    },
  )
}

// Runs the screen until it's closed. term_ui's calls of ScreenIo go to the Watcher, which passes
// them on to the caller's ScreenIo, the real terminal.
fn Sitting.run(edit self, path: Path) -> ui.Ending {
  with Keyboard = Backlog.new(), ScreenIo = Watcher {} {
    ui.run(edit self, ui.Options { uses_mouse: false }, (edit draft, edit provider) => {
      with ui.View = edit provider { draft.show(path) }
    })
  }
}

// Each answer is saved as it's keyed, so there's nothing to save when the screen closes.
fn taste(path: Path) -> u8 {
  claim before Booth.new(waiting) {
    last store.load(file) returned loaded
      and file == path
      and loaded.plan.panel is none
      and waiting == loaded.next_card()
  }

  claim before Booth.for_panel(names) {
    last store.load(file) returned loaded and file == path and loaded.plan.panel?.names == names
  }

  comparison = store.load(path)
  opening = match comparison.plan.panel {
    some(panel) => Booth.for_panel(panel.names)
    none => Booth.new(comparison.next_card())
  }

  var sitting = Sitting { booth: opening, plan: Frozen.of(comparison.plan) }
  (ending, received) = terminal.full_screen(time_to_stop, display => {
    with ScreenIo = display.io() { sitting.run(path) }
  }) catch e {
    return io.report(1, "oddcup: can't use the terminal: {e}")
  }

  // If a signal stopped the program, it exits by that signal once main has returned.
  if received is some(signal) { Signals.exit_with_signal(signal) }
  match ending {
    :quit => 0
    :interrupted => 130  // as a shell reports Ctrl-C
  }
}

fn release(path: Path, name: Str) {
  claim before store.release(file, taster) { file == path and taster == name }

  number = store.release(path, name)
  io.write_stdout("Tray {number} is free. Pour it afresh, with the same codes and serving order.\n")
}

fn print_sheet(path: Path) {
  claim if succeeds {
    last store.load(file) returned loaded
      and file == path
      and io.printed() == sheet.pouring_sheet(loaded.plan).bytes
  }

  io.write_stdout(sheet.pouring_sheet(store.load(path).plan))
}

fn print_report(path: Path) {
  claim if succeeds {
    last store.load(file) returned loaded
      and file == path
      and io.printed() == report.report(loaded).bytes
  }

  io.write_stdout(report.report(store.load(path)))
}

fn print_csv(path: Path) {
  claim never uses files except [files.read]
  claim if succeeds {
    last store.load(file) returned loaded
      and file == path
      and io.printed() == spreadsheet.answers_csv(loaded).bytes
  }

  io.write_stdout(spreadsheet.answers_csv(store.load(path)))
}

fn run(command: Command) -> u8 {
  // Only `sheet` prints the sheet, and only `report` the report, each for the file that's named.
  claim before print_sheet(path) {
    command is :sheet(file) and path.display() == file.path().display()
  }

  claim before print_report(path) {
    command is :report(file, layout) and not layout.csv and path.display() == file.path().display()
  }

  claim before print_csv(path) {
    command is :report(file, layout) and layout.csv and path.display() == file.path().display()
  }

  // Neither kind of report writes to any file.
  claim if command is :report(_, _) {
    store.create never called
      and store.record never called
      and store.hand_out never called
      and store.release never called
  }

  // Nothing but `release` takes a tray from its holder.
  claim before store.release(path, taster) {
    command is :release(file, name) and path.display() == file.path().display() and taster == name
  }

  claim if succeeds and command is :sheet(_) { print_sheet returned _ }
  claim if succeeds and command is :report(_, layout) {
    if layout.csv { print_csv returned _ } else { print_report returned _ }
  }

  match command {
    :new(file, setup) => prepare(file.path(), setup)
    :sheet(file) => print_sheet(file.path())
    :taste(file) => return taste(file.path())
    :release(file, name) => release(file.path(), name)
    :report(file, layout) if layout.csv => print_csv(file.path())
    :report(file, _) => print_report(file.path())
  }

  0
}

fn main() -> u8 {
  command = cli.read<Command>("oddcup") catch e { return cli.report(e) }
  run(command) catch e { io.report(1, "oddcup: {e}") }
}
