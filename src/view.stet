// Draws the tasting screen. Its keys are handled in src/screen.stet.
import extra/term_ui as ui
import extra/tui { Style }
import ./booth { Booth, Roll, Tray }
import ./trays { Card, Code, Cup }

const strong = Style { bold: true }
const faint = Style { dim: true }

// A tray's codes need this much room, with a warning below them. With less, no tray is served.
const min_columns = 30
const min_rows = 8

// With fewer rows than this, a tray's question gives way to a warning.
const rows_for_question_and_warning = 10

// The drawn cups need this much. With less, each is a line of text.
const roomy_columns = 48
const roomy_rows = 20

// What the drawn cups take of that, with the title, the instructions, the question and the gaps.
const roomy_tray_rows = 15

// The keys are letters, so that someone who types a cup's code doesn't choose another cup.
pub table key_for(cup: Cup) -> Char {
  :left   => 'L'
  :middle => 'M'
  :right  => 'R'
}

// Whether the window had room for the screen. If a list was drawn, this has the place of the name
// that's now picked out, since the widget handles the keys that move through it.
pub data Drawn { has_room: Bool, selected: Size? }

pub fn draw(booth: Booth) -> Drawn uses ui.View {
  var has_room = false, selected: Size? = none
  ui.with_size((columns, rows) => {
    has_room = columns >= min_columns and rows >= min_rows
    is_roomy = columns >= roomy_columns and rows >= roomy_rows
    if has_room {
      ui.column(height: :fill, () => page(booth, edit selected, is_roomy, rows))
    } else {
      ui.text("Make this window larger.", align: :center)
    }
  })

  Drawn { has_room, selected }
}

fn page(booth: Booth, edit selected: Size?, is_roomy: Bool, rows: Int) {
  if is_roomy {
    ui.label("Find the Odd Cup", style: Style { reverse: true }, align: :center)
  }

  ui.spacer()
  match booth.stage {
    :choosing(roll) => {
      selected = list_of_names(roll, is_roomy)
      if booth.has_someone_to_thank { thank_you() }
    }
    :serving(Tray { card, quiet: :passed }, _) =>
      tray(card, is_roomy, booth.warning.is_empty() or rows >= rows_for_question_and_warning)
    :serving(_, _) if booth.has_someone_to_thank => thanks("The next tray is coming up.")
    :serving(_, _) => ui.text("A tray is coming up.", align: :center)
    :over => thanks("This tasting is over. Please tell the organizer.")
  }

  ui.spacer()
  if not booth.warning.is_empty() {
    // Left to itself, the layout would take rows from the tray to fit a long warning.
    kept = if booth.stage is :serving(Tray { card, quiet: :passed }, _) {
      rows_to_keep(card, is_roomy)
    } else {
      0
    }

    ui.column(height: :at_most(rows - kept), () => {
      ui.text(booth.warning, style: Style { color: :red, bold: true }, align: :center)
    })
  }

  keys = if booth.can_go_back() { "Esc goes back, and Q closes" } else { "Q closes this screen" }
  ui.label(keys, style: faint, align: :center)
}

// The rows that a warning has to leave for this tray, and for the keys on the last row.
fn rows_to_keep(card: Card, is_roomy: Bool) -> Size {
  heading_rows(card) + (if is_roomy { roomy_tray_rows } else { Cup.all.size }) + 1
}

fn heading_rows(card: Card) -> Size { 1 + Int(card.holder is not none) }

// Returns the place of the name that's picked out.
fn list_of_names(roll: Roll, is_roomy: Bool) -> Size {
  names = roll.names
  ui.label("Who is tasting?", style: strong, align: :center)
  selected = ui.list("names", names.size, roll.selected, height: :at_most(names.size), place => {
    ui.label(names[place], align: :center)
  })

  if is_roomy { ui.label("Choose with Up, Down and Enter.", align: :center) }
  selected
}

fn thank_you() {
  ui.label("Thank you.", style: Style { color: :green, bold: true }, align: :center)
}

fn thanks(message: Str) {
  thank_you()
  ui.text(message, align: :center)
}

fn tray(card: Card, is_roomy: Bool, has_question: Bool) {
  ui.column(gap: Int(is_roomy), () => {
    // The height is fixed so that a warning can't squeeze out the name.
    ui.column(height: :fixed(heading_rows(card)), () => {
      ui.label("Tray {card.number}", style: strong, align: :center)
      if card.holder is some(name) { ui.label("for {name}", style: strong, align: :center) }
    })

    if is_roomy {
      ui.text("Check the codes, and taste from left to right.\nTwo cups are alike.", align: :center)
      drawn_cups(card)
    } else {
      for cup in Cup.all {
        ui.label("{key_for(cup)}: cup {card.codes[Int(cup)]}", align: :center)
      }
    }

    if has_question {
      ui.text("Which is odd? Press L, M or R. Guess if unsure.", align: :center)
    }
  })
}

fn drawn_cups(card: Card) {
  ui.row(gap: 2, () => {
    ui.spacer()
    for cup in Cup.all { drawn_cup(cup, card.codes[Int(cup)]) }
    ui.spacer()
  })
}

// Every cup is drawn alike, so that none draws the eye.
fn drawn_cup(cup: Cup, code: Code) {
  china = Style { color: :cyan }
  ui.canvas(width: :fixed(13), height: :fixed(8), (edit frame) => {
    frame.put(0, 0, "     ( (     ", faint)
    frame.put(0, 1, "      ) )    ", faint)
    frame.put(0, 2, "  ┌───────┐  ", china)
    frame.put(0, 3, "  │       ├─╮", china)
    frame.put(0, 4, "  │       ├─╯", china)
    frame.put(0, 5, "  ╰───────╯  ", china)
    frame.put(0, 6, " ╰─────────╯ ", china)
    frame.put(5, 3, "{code}", strong)
    frame.put(5, 7, " {key_for(cup)} ", Style { reverse: true, bold: true })
  })
}
