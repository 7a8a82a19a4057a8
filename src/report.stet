// The report, for the researchers.
import ./comparison { Comparison, Finding, Plan }
import ./evidence { Limit, Limits, wald_limit }
import ./panel { TasterName }
import ./rota { Rota }
import ./sheet { plan_summary }
import ./trays { Cup, Lineup }

// The columns between the two limits, in the chart of the evidence.
const chart_width = 29

table headline(finding: Finding) -> Str {
  :difference    => "A difference was found."
  :no_difference => "No difference was found."
  :out_of_trays  => "More tasting is needed."
}

table explanation(finding: Finding) -> Str {
  :difference    => "The evidence reached its upper limit: tasters can tell the teas apart."
  :no_difference => "The evidence reached its lower limit: any difference is likely to be smaller\nthan the one that was sought."
  :out_of_trays  => "The trays ran out with the evidence between its limits. This comparison can't\nbe extended, so prepare a new one with more trays."
}

pub fn report(comparison: Comparison) -> Text {
  // It opens with a verdict on the teas just when the answers have reached that limit.
  claim match limit_of(comparison) {
    some(:upper) => result.starts_with("A difference was found.")
    some(:lower) => result.starts_with("No difference was found.")
    none => result.starts_with("More tasting is needed")
  }

  // Until it ends, the report depends on nothing but the plan, the number of answers, and who has
  // held or answered each tray.
  claim if comparison.finding() is none {
    result == progress(comparison.plan, comparison.answers.size, seats_of(comparison))
  }

  finding = comparison.finding()
    else return progress(comparison.plan, comparison.answers.size, seats_of(comparison))
  "{headline(finding)}\n{details(comparison, finding)}"
}

fn details(comparison: Comparison, finding: Finding) -> Text {
  (evidence, limits) = (comparison.evidence, comparison.plan.limits)
  """
    {explanation(finding)}

    {plan_summary(comparison.plan)}
    Right answers: {evidence.right} of {comparison.answers.size}, where guessing averages {(F64(comparison.answers.size) / 3.0).to_fixed(1)}.
    Evidence: {evidence.ratio().to_fixed(3)}, with limits of {limits.lower_ratio().to_fixed(3)} and {limits.upper_ratio().to_fixed(3)}.
    That's how many times likelier the answers are with that difference than none.
    {if comparison.rota is some(rota) { scores(comparison, rota) } else { "" }}
    {tray_log(comparison)}{if comparison.rota is some(rota) { unweighed(comparison, rota) } else { "" }}
    """
}

spec fn limit_of(comparison: Comparison) -> Limit? {
  right = comparison.evidence.right
  wald_limit(comparison.plan.limits, right, comparison.answers.size - right)
}

// All that an open report is told of a panel's tray: a turn, without its cup.
data Seat { taster: TasterName?, is_answered: Bool }

fn seats_of(comparison: Comparison) -> List<Seat> {
  claim if comparison.rota is some(rota) {
    result.size == rota.turns.size and every tray, turn in rota.turns {
      match turn {
        :free => result[tray] == Seat { taster: none, is_answered: false }
        :held(taster) => result[tray] == Seat { taster, is_answered: false }
        :answered(taster, _) => result[tray] == Seat { taster, is_answered: true }
      }
    }
  } else {
    result.is_empty()
  }

  rota = comparison.rota else return []
  rota.turns.map(turn => Seat { taster: turn.taster(), is_answered: turn is :answered(_, _) })
}

// An open comparison's score is withheld, so that nobody gives up on it for how it's going.
fn progress(plan: Plan, weighed: Size, seats: [Seat]) -> Text {
  answered = if plan.panel is none { weighed } else { seats.count(seat => seat.is_answered) }
  """
    More tasting is needed: this comparison is still open.
    Trays answered: {answered}. The score stays hidden until it ends.
    {if plan.panel is some(panel) { attendance(panel.names, seats) + delays(seats) } else { "" }}
    {plan_summary(plan)}
    """
}

fn attendance(names: [TasterName], seats: [Seat]) -> Text {
  var lines = "\n"
  for taster in names {
    answered = seats.count(seat => seat == Seat { taster, is_answered: true })
    held = seats.find(Seat { taster, is_answered: false })
    holding = if held is some(tray) { ", and holds tray {tray + 1}" } else { "" }
    lines.add("{taster} has answered {answered.with_noun("tray", "trays")}{holding}.\n")
  }

  lines
}

// Names each tray that a later answer is waiting for.
fn delays(seats: [Seat]) -> Text {
  last = seats.find_last_where(seat => seat.is_answered) else return ""
  var lines = ""
  for tray, seat in seats[..last] {
    if seat.is_answered { continue }
    lines.add("Answers are waiting for tray {tray + 1}, which {seat.taster else "nobody"} holds.\n")
  }

  if lines.is_empty() { "" } else { "\n{lines}" }
}

fn scores(comparison: Comparison, rota: Rota) -> Text {
  var lines = "\nEach taster's right answers, out of their weighed trays:\n"
  for taster in rota.panel.names {
    var right = 0, weighed = 0
    for tray, keyed in comparison.answers {
      if rota.turns[tray].taster() != taster { continue }
      right += Int(comparison.plan.lineup.orders[tray].is_right(keyed))
      weighed += 1
    }

    lines.add("{taster}: {right} of {weighed}\n")
  }

  lines
}

const answer_columns = "Tray  Order   Odd  Keyed  Answer"

// Names come last on a line, where their widths can't upset the columns.
fn tray_log(comparison: Comparison) -> Text {
  (lineup, limits) = (comparison.plan.lineup, comparison.plan.limits)
  var log = "{answer_columns}  Evidence  alike{"different".pad_start(chart_width - 3)}"
  log.add(if comparison.rota is none { "\n" } else { "  Taster\n" })

  ratios = comparison.running_ratios()
  for tray, keyed in comparison.answers {
    // A comparison stops at a limit, so only its last answer can have reached one.
    reached = if tray == ratios.size - 1 { comparison.evidence.limit_reached() } else { none }
    log.add(answer_cells(lineup, tray, keyed))
    log.add("{ratios[tray].to_fixed(3).pad_start(10)}  {chart_row(limits, ratios[tray], reached)}")
    if comparison.rota?.turns[tray].taster() is some(taster) { log.add("  {taster}") }
    log.add("\n")
  }

  log
}

fn unweighed(comparison: Comparison, rota: Rota) -> Text {
  var lines = ""
  for tray in comparison.answers.size..rota.turns.size {
    if rota.turns[tray] is :answered(taster, keyed) {
      lines.add("{answer_cells(comparison.plan.lineup, tray, keyed)}  {taster}\n")
    }
  }

  if lines.is_empty() { return "" }
  "\nUnweighed answers, for trays after the one where it ended:\n{answer_columns}  Taster\n{lines}"
}

fn answer_cells(lineup: Lineup, tray: Size, keyed: Cup) -> Text {
  order = lineup.orders[tray]
  "{tray + 1}".pad_start(4)
    + order.name.upper_ascii().pad_start(7)
    + "{lineup.code(tray, order.odd_cup)}".pad_start(6)
    + "{lineup.code(tray, keyed)}".pad_start(7)
    + (if order.is_right(keyed) { "right" } else { "wrong" }).pad_start(8)
}

// Marks the evidence between its limits, on a log scale. It's on a limit only if it has reached it.
fn chart_row(limits: Limits, ratio: F64, reached: Limit?) -> Text {
  blank = " ".repeat(chart_width)
  match reached {
    some(:lower) => "*{blank}|"
    some(:upper) => "|{blank}*"
    none => {
      (low, high) = (limits.lower_ratio().ln(), limits.upper_ratio().ln())
      share = (ratio.ln() - low) / (high - low)
      column = (share * F64(chart_width)).to_int_clamped(0, chart_width - 1)
      "|{blank[..column]}*{blank[column + 1..]}|"
    }
  }
}
