// The answers as CSV, for the estate's spreadsheet.
import ./comparison { Comparison, Plan }
import ./evidence { Evidence }
import ./panel { TasterName }
import ./trays { Cup }

const header = "tray,taster,order,odd_tea,odd,keyed,answer,evidence\n"

// All that a line is told of an answer. `tray` counts from 0.
data Row { tray: Size, taster: TasterName?, keyed: Cup? = none, evidence: F64? = none }

pub fn answers_csv(comparison: Comparison) -> Text {
  var text: Text = header
  for row in rows_of(comparison) { text.add(line_for(comparison.plan, row)) }
  text
}

fn rows_of(comparison: Comparison) -> List<Row> {
  is_open = comparison.finding() is none
  var rows = List<Row>(), evidence = Evidence.new(comparison.plan.limits)
  for tray, order in comparison.plan.lineup.orders {
    keyed = saved_cup(comparison, tray) else continue
    taster = comparison.rota?.turns[tray].taster()
    if is_open {
      // As in the usual report, the score is withheld. The keyed cup would give it away.
      rows.push(Row { tray, taster })
    } else if tray < comparison.answers.size {
      evidence = evidence.after(keyed == order.odd_cup)
      rows.push(Row { tray, taster, keyed, evidence: evidence.ratio() })
    } else {
      rows.push(Row { tray, taster, keyed })
    }
  }

  rows
}

// The cup that was keyed for the tray, whether or not it has been weighed.
fn saved_cup(comparison: Comparison, tray: Size) -> Cup? {
  if comparison.rota is some(rota) { rota.turns[tray].cup() } else { comparison.answers.get(tray) }
}

fn line_for(plan: Plan, row: Row) -> Text {
  order = plan.lineup.orders[row.tray]
  cells: List<Text> = [
    "{row.tray + 1}",
    row.taster else "",
    order.name.upper_ascii(),
    if order.tea_in(order.odd_cup) is :a { plan.tea_a } else { plan.tea_b },
    "{plan.lineup.code(row.tray, order.odd_cup)}",
    row.keyed.map(cup => "{plan.lineup.code(row.tray, cup)}") else "",
    row.keyed.map(cup => if cup == order.odd_cup { "right" } else { "wrong" }) else "",
    row.evidence?.to_fixed(3) else "",
  ]

  cells.map(cell => escaped(cell)).join(",") + "\n"
}

// The csv library would also quote a name that starts with a byte-order mark. No name has a line
// break.
fn escaped(cell: Str) -> Text {
  if cell.has(',') or cell.has('"') { `"` + cell.replace(`"`, `""`) + `"` } else { cell }
}
