// Comparisons for the tests of several modules.
import ./comparison { Comparison, Plan }
import ./evidence { Limits }
import ./trays { Cup, Lineup, TrayCount }

pub const usual_limits = Limits { alpha: 5, beta: 10, noticing: 30 }

pub fn prepared(size: TrayCount, seed: u64 = 1, limits: Limits = usual_limits) -> Comparison {
  lineup = Lineup.draw(size, seed, 2)
  Comparison.new(Plan { tea_a: "Rack dried", tea_b: "Solar dried", limits, lineup })
}

// Answers a tray for each mark: rightly for a +, and wrongly for a -.
pub fn tasted(take comparison: Comparison, marks: Str) -> Comparison {
  for mark in marks.bytes {
    card = comparison.next_card() else panic("it ended too soon")
    odd = comparison.plan.lineup.orders[card.number - 1].odd_cup
    expect comparison.answer(card, if mark == '+' { odd } else { Cup.all[(Int(odd) + 1) % 3] })
  }

  comparison
}
