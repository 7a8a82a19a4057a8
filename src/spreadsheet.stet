// The answers as CSV, for the estate's spreadsheet.
import ./comparison { Comparison, Plan }
import ./panel { TasterName }
import ./trays { Cup }

const header = "tray,taster,order,odd_tea,odd,keyed,answer,evidence\n"

// All that a line is told of an answer. `tray` counts from 0.
data Row { tray: Size, taster: TasterName?, keyed: Cup? = none, evidence: F64? = none }

pub fn answers_csv(comparison: Comparison) -> Text {
  claim result.bytes == header.bytes + lines_for(comparison.plan, rows_of(comparison))

  rows = rows_of(comparison)
  var text: Text = header
  for at, row in rows {
    invariant text.bytes == header.bytes + lines_for(comparison.plan, rows[..at])

    text.add(line_for(comparison.plan, row))
  }

  text
}

spec fn lines_for(plan: Plan, rows: [Row]) -> [u8] {
  rows.flat_map(row => line_for(plan, row).bytes)
}

fn rows_of(comparison: Comparison) -> List<Row> {
  // Each saved answer has exactly one row, in tray order, and there are no others.
  claim result.map(row => row.tray) == answered_trays(comparison, comparison.plan.lineup.size())
  claim every row in result { is_as_saved(row, comparison) }

  // Nobody can tell how an open comparison is going.
  claim if comparison.finding() is none {
    every row in result { row.keyed is none and row.evidence is none }
  }

  is_open = comparison.finding() is none
  ratios = if is_open { List<F64>() } else { comparison.running_ratios() }
  var rows = List<Row>()
  for tray in 0..comparison.plan.lineup.size() {
    invariant rows.map(row => row.tray) == answered_trays(comparison, tray)
    invariant every row in rows { is_as_saved(row, comparison) }

    keyed = saved_cup(comparison, tray) else continue
    taster = comparison.rota?.turns[tray].taster()
    if is_open {
      // As in the usual report, the score is withheld. The keyed cup would give it away.
      rows.push(Row { tray, taster })
    } else {
      // An unweighed answer has no ratio.
      rows.push(Row { tray, taster, keyed, evidence: ratios.get(tray) })
    }
  }

  rows
}

// Those of the first `count` trays that have an answer in the file.
spec fn answered_trays(comparison: Comparison, count: Int) -> [Int] {
  range_list(0, count).filter(tray => {
    tray < comparison.answers.size or comparison.rota?.turns.get(tray) is some(:answered(_, _))
  })
}

// Whether the row has its tray's taster, and after the end, its cup and evidence if it was weighed.
spec fn is_as_saved(row: Row, comparison: Comparison) -> Bool {
  has_ended = comparison.finding() is not none
  if (row.evidence is not none) != (has_ended and row.tray < comparison.answers.size) {
    return false
  }

  match comparison.rota {
    some(rota) => rota.turns.get(row.tray) is some(:answered(taster, cup))
      and row.taster == taster
      and row.keyed == if has_ended { cup } else { none }
    none => comparison.answers.get(row.tray) is some(cup)
      and row.taster is none
      and row.keyed == if has_ended { cup } else { none }
  }
}

// The cup that was keyed for the tray, whether or not it has been weighed.
fn saved_cup(comparison: Comparison, tray: Size) -> Cup? {
  if comparison.rota is some(rota) { rota.turns[tray].cup() } else { comparison.answers.get(tray) }
}

fn line_for(plan: Plan, row: Row) -> Text {
  cells_for(plan, row).map(cell => escaped(cell)).join(",") + "\n"
}

fn cells_for(plan: Plan, row: Row) -> List<Text> {
  require row.tray < plan.lineup.orders.size
  spec card = plan.lineup.card(row.tray)
  spec teas = plan.lineup.orders[row.tray].teas
  claim result.size == 8 and result[0] == "{card.number}" and result[1] == (row.taster else "")

  // Going by the sheet's codes and teas, the odd cup is the one whose tea is poured just once.
  claim every cup: Cup {
    if teas.count(tea => tea == teas[Int(cup)]) == 1 {
      result[3] == (if teas[Int(cup)] == :a { plan.tea_a } else { plan.tea_b })
        and result[4] == "{card.codes[Int(cup)]}"
    }
  }

  claim match row.keyed {
    some(cup) => result[5] == "{card.codes[Int(cup)]}"
      and result[6] == if teas.count(tea => tea == teas[Int(cup)]) == 1 { "right" } else { "wrong" }
    none => result[5] == "" and result[6] == ""
  }

  claim if row.evidence is none { result[7] == "" }

  order = plan.lineup.orders[row.tray]
  [
    "{row.tray + 1}",
    row.taster else "",
    order.name.upper_ascii(),
    if order.tea_in(order.odd_cup) is :a { plan.tea_a } else { plan.tea_b },
    "{plan.lineup.code(row.tray, order.odd_cup)}",
    row.keyed.map(cup => "{plan.lineup.code(row.tray, cup)}") else "",
    row.keyed.map(cup => if order.is_right(cup) { "right" } else { "wrong" }) else "",
    row.evidence?.to_fixed(3) else "",
  ]
}

// The csv library would also quote a name that starts with a byte-order mark. No name has a line
// break.
fn escaped(cell: Str) -> Text {
  if cell.has(',') or cell.has('"') { `"` + cell.replace(`"`, `""`) + `"` } else { cell }
}
