// Draws the tasting screen. Its keys are handled in src/screen.stet.
import extra/term_ui as ui
import extra/tui { Style }
import ./booth { Booth, Roll, Tray }
import ./trays { Card, Code, Cup }

const strong = Style { bold: true }
const faint = Style { dim: true }
const china = Style { color: :cyan }

// A tray's codes need this much room, with a warning below them. With less, no tray is served.
const min_columns = 30
const min_rows = 8

// With fewer rows than this, a tray's question gives way to a warning.
const rows_for_question_and_warning = 10

// The drawn cups need this much. With less, each is a line of text.
const roomy_columns = 48
const roomy_rows = 20

// With the drawn cups, the window is wide enough for this to take one row.
const question = "Which is odd? Press L, M or R. Guess if unsure."

// Every cup is drawn alike, so that none draws the eye. Its code goes inside, and its letter below.
const cup_picture: List<(Text, Style)> = [
  ("     ( (     ", faint),
  ("      ) )    ", faint),
  ("  ┌───────┐  ", china),
  ("  │       ├─╮", china),
  ("  │       ├─╯", china),
  ("  ╰───────╯  ", china),
  (" ╰─────────╯ ", china),
]

const cup_rows = cup_picture.size + 1

// The keys are letters, so that someone who types a cup's code doesn't choose another cup.
pub table key_for(cup: Cup) -> Char {
  :left   => 'L'
  :middle => 'M'
  :right  => 'R'
}

// Whether the window had room for the screen. If a list was drawn, this has the place of the name
// that's now picked out, since the widget handles the keys that move through it.
pub data Drawn { has_room: Bool, selected: Size? }

pub fn draw(booth: Booth) -> Drawn uses ui.View {
  var has_room = false, selected: Size? = none
  ui.with_size((columns, rows) => {
    has_room = columns >= min_columns and rows >= min_rows
    is_roomy = columns >= roomy_columns and rows >= roomy_rows
    if has_room {
      ui.column(height: :fill, () => page(booth, edit selected, is_roomy, rows))
    } else {
      ui.text("Make this window larger.", align: :center)
    }
  })

  Drawn { has_room, selected }
}

fn page(booth: Booth, edit selected: Size?, is_roomy: Bool, rows: Int) {
  if is_roomy {
    ui.label("Find the Odd Cup", style: Style { reverse: true }, align: :center)
  }

  // Left to itself, the layout would take rows from a tray to fit a long warning.
  var warning_rows = rows
  ui.spacer()
  match booth.stage {
    :choosing(roll) => {
      selected = list_of_names(roll, is_roomy)
      if booth.has_someone_to_thank { thank_you() }
    }
    :serving(Tray { card, quiet: :passed }, _) => {
      has_question = booth.warning.is_empty() or rows >= rows_for_question_and_warning
      tray_rows = tray(card, is_roomy, has_question)
      (title_rows, keys_rows) = (Int(is_roomy), 1)
      warning_rows -= title_rows + tray_rows + keys_rows
    }
    :serving(_, _) if booth.has_someone_to_thank => thanks("The next tray is coming up.")
    :serving(_, _) => ui.text("A tray is coming up.", align: :center)
    :over => thanks("This tasting is over. Please tell the organizer.")
  }

  ui.spacer()
  if not booth.warning.is_empty() {
    ui.column(height: :at_most(warning_rows), () => {
      ui.text(booth.warning, style: Style { color: :red, bold: true }, align: :center)
    })
  }

  keys = if booth.can_go_back() { "Esc goes back, and Q closes" } else { "Q closes this screen" }
  ui.label(keys, style: faint, align: :center)
}

// Returns the place of the name that's picked out.
fn list_of_names(roll: Roll, is_roomy: Bool) -> Size {
  names = roll.names
  ui.label("Who is tasting?", style: strong, align: :center)
  selected = ui.list("names", names.size, roll.selected, height: :at_most(names.size), place => {
    ui.label(names[place], align: :center)
  })

  if is_roomy { ui.label("Choose with Up, Down and Enter.", align: :center) }
  selected
}

fn thank_you() {
  ui.label("Thank you.", style: Style { color: :green, bold: true }, align: :center)
}

fn thanks(message: Str) {
  thank_you()
  ui.text(message, align: :center)
}

// A tray is a stack of these. It's drawn and measured from the same list, so its height follows
// from what's in it.
type Block = lines(List<Text>, Style) | drawn_cups([Code; 3])

fn Block.rows(self) -> Size {
  match self {
    :lines(lines, _) => lines.size
    :drawn_cups(_) => cup_rows
  }
}

fn Block.draw(self) {
  ui.column(height: :fixed(@rows()), () => match self {
    :lines(lines, style) => for line in lines { ui.label(line, style, align: :center) }
    :drawn_cups(codes) => drawn_cups(codes)
  })
}

// Draws the tray, and returns the rows that a warning mustn't take. A small tray's question isn't
// among them.
fn tray(card: Card, is_roomy: Bool, has_question: Bool) -> Size {
  (blocks, gap) = if is_roomy { (roomy_tray(card), 1) } else { (small_tray(card), 0) }
  ui.column(gap: gap, () => {
    for block in blocks { block.draw() }
    if has_question and not is_roomy { ui.text(question, align: :center) }
  })

  blocks.sum(block => block.rows()) + gap * (blocks.size - 1)
}

fn roomy_tray(card: Card) -> List<Block> {
  [
    heading(card),
    :lines(["Check the codes, and taste from left to right.", "Two cups are alike."], Style {}),
    :drawn_cups(card.codes),
    :lines([question], Style {}),
  ]
}

fn small_tray(card: Card) -> List<Block> {
  cups = Cup.all.map(cup => "{key_for(cup)}: cup {card.codes[Int(cup)]}")
  [heading(card), :lines(cups, Style {})]
}

fn heading(card: Card) -> Block {
  var lines: List<Text> = ["Tray {card.number}"]
  if card.holder is some(name) { lines.push("for {name}") }
  :lines(lines, strong)
}

fn drawn_cups(codes: [Code; 3]) {
  ui.row(gap: 2, () => {
    ui.spacer()
    for cup in Cup.all { drawn_cup(cup, codes[Int(cup)]) }
    ui.spacer()
  })
}

fn drawn_cup(cup: Cup, code: Code) {
  ui.canvas(width: :fixed(13), height: :fixed(cup_rows), (edit frame) => {
    for row, (line, style) in cup_picture { frame.put(0, row, line, style) }
    frame.put(5, 3, "{code}", strong)
    frame.put(5, cup_picture.size, " {key_for(cup)} ", Style { reverse: true, bold: true })
  })
}
