// The report, for the researchers.
import ./comparison { Comparison, Finding, Plan }
import ./evidence { Evidence, Limit, wald_limit }
import ./sheet { plan_summary }

// The columns between the two limits, in the chart of the evidence.
const chart_width = 29

table headline(finding: Finding) -> Str {
  :difference    => "A difference was found."
  :no_difference => "No difference was found."
  :out_of_trays  => "More tasting is needed."
}

table explanation(finding: Finding) -> Str {
  :difference    => "The evidence reached its upper limit: tasters can tell the teas apart."
  :no_difference => "The evidence reached its lower limit: any difference is likely to be smaller\nthan the one that was sought."
  :out_of_trays  => "The trays ran out with the evidence between its limits. This comparison can't\nbe extended, so prepare a new one with more trays."
}

pub fn report(comparison: Comparison) -> Text {
  // It opens with a verdict on the teas just when the answers have reached that limit.
  claim match limit_of(comparison) {
    some(:upper) => result.starts_with("A difference was found.")
    some(:lower) => result.starts_with("No difference was found.")
    none => result.starts_with("More tasting is needed")
  }

  // Until it ends, the report depends on nothing but the plan and the number of answers.
  claim if comparison.finding() is none {
    result == progress(comparison.plan, comparison.answers.size)
  }

  finding = comparison.finding() else return progress(comparison.plan, comparison.answers.size)
  "{headline(finding)}\n{details(comparison, finding)}"
}

fn details(comparison: Comparison, finding: Finding) -> Text {
  (evidence, limits) = (comparison.evidence, comparison.plan.limits)
  """
    {explanation(finding)}

    {plan_summary(comparison.plan)}
    Right answers: {evidence.right} of {comparison.answers.size}, where guessing averages {(F64(comparison.answers.size) / 3.0).to_fixed(1)}.
    Evidence: {evidence.ratio().to_fixed(3)}, with limits of {limits.lower_ratio().to_fixed(3)} and {limits.upper_ratio().to_fixed(3)}.
    That's how many times likelier the answers are with that difference than none.

    {tray_log(comparison)}
    """
}

spec fn limit_of(comparison: Comparison) -> Limit? {
  right = comparison.evidence.right
  wald_limit(comparison.plan.limits, right, comparison.answers.size - right)
}

// An open comparison's score is withheld, so that nobody gives up on it for how it's going.
fn progress(plan: Plan, answered: Size) -> Text {
  """
    More tasting is needed: this comparison is still open.
    Trays answered: {answered}. The score stays hidden until it ends.

    {plan_summary(plan)}
    """
}

fn tray_log(comparison: Comparison) -> Text {
  lineup = comparison.plan.lineup
  var log =
    "Tray  Order   Odd  Keyed  Answer  Evidence  alike{"different".pad_start(chart_width - 3)}\n"
  var evidence = Evidence.new(comparison.plan.limits)
  for tray, keyed in comparison.answers {
    order = lineup.orders[tray]
    is_right = keyed == order.odd_cup
    evidence = evidence.after(is_right)
    log.add("{tray + 1}".pad_start(4) + order.name.upper_ascii().pad_start(7))
    log.add("{lineup.code(tray, order.odd_cup)}".pad_start(6))
    log.add("{lineup.code(tray, keyed)}".pad_start(7))
    log.add((if is_right { "right" } else { "wrong" }).pad_start(8))
    log.add("{evidence.ratio().to_fixed(3).pad_start(10)}  {chart_row(evidence)}\n")
  }

  log
}

// Marks the evidence between its limits, on a log scale. It's on a limit only if it has reached it.
fn chart_row(evidence: Evidence) -> Text {
  blank = " ".repeat(chart_width)
  match evidence.limit_reached() {
    some(:lower) => "*{blank}|"
    some(:upper) => "|{blank}*"
    none => {
      (low, high) = (evidence.limits.lower_ratio().ln(), evidence.limits.upper_ratio().ln())
      share = (evidence.ratio().ln() - low) / (high - low)
      column = (share * F64(chart_width)).to_int_clamped(0, chart_width - 1)
      "|{blank[..column]}*{blank[column + 1..]}|"
    }
  }
}
