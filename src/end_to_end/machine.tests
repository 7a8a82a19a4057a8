// Runs the real program on a simulated machine, and uses it as an organizer and tasters would. A
// comparison is kept in the file t, unless a test says otherwise.
import extra/tui
import server/scenarios { HostProcess, becomes_true, read_file, run_command, start_command, wait }
import /src/main { oddcup }
import /src/screen_text { down, up }

// The organizer's commands.

pub fn on_a_machine(scene: fn()) { scenarios.run(oddcup, autostart: false, scene) }

pub fn run_new(settings: Str = "") { expect run_command("new t {settings}").exit_code == 0 }

pub fn with_comparison(settings: Str = "", scene: fn()) {
  on_a_machine(() => {
    run_new(settings)
    scene()
  })
}

// A right answer doubles the evidence and a wrong one halves it. The limits are 18 and 2/19.
pub fn with_a_panel(settings: Str = "--trays 12", scene: fn()) {
  with_comparison("--panel Asha,Ben,Chen --noticing 50 {settings}", scene)
}

// These two are for a test that's run both with a panel and without.
pub fn panel_if(has_panel: Bool) -> Str {
  if has_panel { "--panel Asha,Ben" } else { "" }
}

pub fn asha_if(has_panel: Bool) -> Str? {
  if has_panel { "Asha" } else { none }
}

pub fn expect_report(parts: [Str]) {
  printed = run_command("report t")
  expect printed.exit_code == 0
  for part in parts { expect printed.stdout.contains(part) }
}

// The printed sheet.

// A tray's line, such as 1 472 A 815 A 203 B, whose order is AAB.
pub data SheetRow { number: Text, codes: List<Text>, order: Text }

pub fn sheet_rows(file: Str = "t") -> List<SheetRow> {
  printed = run_command("sheet {file}")
  expect printed.exit_code == 0
  printed.stdout.lines()
    .map(line => line.words().map(word => Text(word)))
    .filter(words => words.size == 7 and words[0].to_int() is not none)
    .map(words => SheetRow {
      number: words[0],
      codes: [words[1], words[3], words[5]],
      order: "{words[2]}{words[4]}{words[6]}",
    })
}

// What `numbers_on` should find while this tray is up.
fn SheetRow.numbers(self) -> Text { "{@number} {@codes.join(" ")}" }

// The key that answers this tray rightly for a +, and wrongly for a -.
fn SheetRow.key_for(self, mark: u8) -> Str {
  odd = if @order[0] == @order[1] { 2 } else if @order[0] == @order[2] { 1 } else { 0 }
  ["l", "m", "r"][if mark == '+' { odd } else { (odd + 1) % 3 }]
}

// The saved file.

pub fn saved_file() -> Text { read_file("t") else panic("the file has gone") }

// The cups that have been weighed, such as "left", in tray order.
pub fn saved_answers() -> List<Text> { saved_list("answers") }

fn saved_list(field: Str) -> List<Text> {
  saved = saved_file()
  (_, some(rest)) = saved.cut_text("\"{field}\":[") else panic("the file has no such list")
  rest.cut(']').0.split(',').filter(item => not item.is_empty()).map(item => item.replace(`"`, ""))
}

// The tasting screen.

pub fn screen_of(app: HostProcess, columns: tui.Dimension = 80, rows: tui.Dimension = 24) -> Text {
  var pane = tui.Pane.new(columns, rows, 0)
  _ = pane.push(app.terminal_output().bytes)
  pane.frame(0).text()
}

// Returns the tray's number and its codes, such as 1 472 815 203.
pub fn numbers_on(app: HostProcess) -> Text {
  screen_of(app).words().filter(word => word.to_int() is not none).join(" ")
}

// Types the keys, and waits for the screen to show the text.
pub fn press(app: HostProcess, keys: Str, expected: Str) {
  app.type_text(keys)
  expect becomes_true(5s, () => screen_of(app).contains(expected))
}

pub fn type_slowly(app: HostProcess, keys: Str, gap: Duration) {
  for place, key in keys.char_list() {
    if place > 0 { wait(gap) }
    app.type_text("{key}")
  }
}

// Returns at once, with a screen that may have drawn nothing yet.
pub fn start_screen(file: Str = "t") -> HostProcess {
  start_command("taste {file}", has_terminal: true)
}

// Returns a panel's screen, whose list has been up long enough for Enter to choose a name.
pub fn open_list() -> HostProcess {
  app = start_screen()
  press(app, "", "Who is tasting?")
  wait(1s)
  app
}

// Returns a screen with that tray up. With a panel, the taster has taken it.
pub fn open_tray(number: Int, taster: Str? = none) -> HostProcess {
  app = if taster is none { start_screen() } else { open_list() }
  if taster is some(name) { take_tray(app, name, number) } else { press(app, "", "Tray {number}") }
  app
}

// The keys that choose this name from a list of two or three, whichever is picked out.
pub fn keys_for(name: Str) -> Text {
  place = saved_list("names").find(name) else panic("that name isn't on the panel")
  up.repeat(2) + down.repeat(place) + "\r"
}

// Chooses the name, and expects that tray to come up with it, and with the sheet's codes.
pub fn take_tray(app: HostProcess, name: Str, number: Int) {
  press(app, keys_for(name), "for {name}")
  expect numbers_on(app) == sheet_rows()[number - 1].numbers()
}

// Answers the panel's tray that's up, and returns the list that follows.
pub fn answer_tray(app: HostProcess, number: Int, mark: u8) -> Text {
  press(app, sheet_rows()[number - 1].key_for(mark), "Thank you")
  expect screen_of(app).contains("Who is tasting?")
  screen_of(app)
}

// The taster takes a tray for each mark, and answers it.
pub fn taste_trays(app: HostProcess, name: Str, first: Int, marks: Str) {
  for count, mark in marks.bytes {
    take_tray(app, name, first + count)
    _ = answer_tray(app, first + count, mark)
  }
}

// With no panel, opens a screen, tastes a tray for each mark, and closes it. Returns each screen
// that was shown.
pub fn taste_from_sheet(marks: Str, file: Str = "t") -> List<Text> {
  rows = sheet_rows(file)
  app = start_screen(file)
  var screens = List<Text>()
  for tray, mark in marks.bytes {
    row = rows[tray]
    press(app, "", "Tray {row.number}")
    screens.push(screen_of(app))
    expect numbers_on(app) == row.numbers()

    press(app, row.key_for(mark), "Thank you")
    screens.push(screen_of(app))
  }

  app.type_text("q")
  expect app.wait_for_exit(5s) == 0
  screens
}
