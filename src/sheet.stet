// The pouring sheet, for whoever fills the cups. It never shows an answer.
import ./comparison { Plan }
import ./panel { Panel }
import ./trays { Card, Cup, Lineup, Tea, trays_per_run }

// The teas and the settings that were fixed in advance.
pub fn plan_summary(plan: Plan) -> Text {
  """
    Tea A: {plan.tea_a}
    Tea B: {plan.tea_b}
    Seeking a difference that {plan.limits.noticing}% of tasters would notice, in at most {plan.lineup.size().with_noun("tray", "trays")}.
    Limits set for risks of {plan.limits.alpha}% (a false difference) and {plan.limits.beta}% (a missed one).
    {if plan.panel is some(panel) { panel_summary(panel) } else { "" }}
    """
}

fn panel_summary(panel: Panel) -> Text {
  share = match panel.max_each {
    some(most) => "Each taster may answer at most {most.with_noun("tray", "trays")}."
    none => "There's no limit to how many trays each taster may answer."
  }

  "Panel: {panel.names.join(", ")}\n{share}\n"
}

pub fn pouring_sheet(plan: Plan) -> Text {
  claim result.bytes.ends_with(listing(plan.lineup, plan.lineup.orders.size))

  var sheet = """
    POURING SHEET: keep this away from the tasters

    {plan_summary(plan)}
    Label each cup with its code alone, and serve the trays in this order.
    Left and right are as the taster sees them.
    If every tray is needed, that's {cups_of(plan.lineup, :a)} of tea A and {cups_of(plan.lineup, :b)} of tea B.

    """
  spec heading = sheet
  for tray in 0..plan.lineup.size() {
    invariant sheet.bytes == heading.bytes + listing(plan.lineup, tray)

    if tray % trays_per_run == 0 { sheet.add("\nTray    Left  Middle   Right\n") }
    sheet.add(tray_line(plan.lineup, tray))
  }

  sheet
}

// The first `count` trays, each once and in order, with the columns named above each run.
spec fn listing(lineup: Lineup, count: Int) -> [u8] {
  require count <= lineup.orders.size

  if count <= 0 { return [] }
  tray = count - 1
  columns = if tray % 6 == 0 { "\nTray    Left  Middle   Right\n" } else { "" }
  listing(lineup, tray)
    + columns.bytes
    + line_for(lineup.card(tray), lineup.orders[tray].teas).bytes
}

// Only claims use this. It puts each code of a taster's card with its tea, from left to right.
fn line_for(card: Card, teas: [Tea; 3]) -> Text {
  "{card.number}".pad_start(4)
    + "{card.codes[0]} {teas[0].name.upper_ascii()}".pad_start(8)
    + "{card.codes[1]} {teas[1].name.upper_ascii()}".pad_start(8)
    + "{card.codes[2]} {teas[2].name.upper_ascii()}".pad_start(8)
    + "\n"
}

fn cups_of(lineup: Lineup, tea: Tea) -> Text {
  lineup.orders.sum(order => order.teas.count(poured => poured == tea)).with_noun("cup", "cups")
}

fn tray_line(lineup: Lineup, tray: Size) -> Text {
  require tray < lineup.orders.size
  claim result == line_for(lineup.card(tray), lineup.orders[tray].teas)

  var line = "{tray + 1}".pad_start(4)
  for cup in Cup.all {
    tea = lineup.orders[tray].tea_in(cup)
    line.add("{lineup.code(tray, cup)} {tea.name.upper_ascii()}".pad_start(8))
  }

  line + "\n"
}
