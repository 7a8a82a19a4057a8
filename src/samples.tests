// Comparisons for the tests of several modules.
import ./comparison { Comparison, Plan }
import ./evidence { Limits }
import ./panel { Allowance, Panel, TasterName }
import ./trays { Card, Cup, Lineup, TrayCount }

pub const usual_limits = Limits { alpha: 5, beta: 10, noticing: 30 }

pub fn prepared(size: TrayCount, seed: u64 = 1, limits: Limits = usual_limits) -> Comparison {
  lineup = Lineup.draw(size, seed, 2)
  Comparison.new(Plan { tea_a: "Rack dried", tea_b: "Solar dried", limits, lineup })
}

// Answers a tray for each mark: rightly for a +, and wrongly for a -.
pub fn tasted(take comparison: Comparison, marks: Str) -> Comparison {
  for mark in marks.bytes {
    card = comparison.next_card() else panic("it ended too soon")
    expect comparison.answer(card, cup_for(comparison, card, mark))
  }

  comparison
}

pub fn cup_for(comparison: Comparison, card: Card, mark: u8) -> Cup {
  odd = comparison.plan.lineup.orders[card.number - 1].odd_cup
  if mark == '+' { odd } else { Cup.all[(Int(odd) + 1) % 3] }
}

// A right answer doubles the evidence and a wrong one halves it. The limits are 18 and 2/19.
pub const doubling = Limits { ..usual_limits, noticing: 50 }

pub fn with_panel(size: TrayCount = 12, max_each: Allowance? = none) -> Comparison {
  panel = Panel { names: ["Asha", "Ben", "Chen"], max_each }
  Comparison.new(Plan { ..prepared(size, 1, doubling).plan, panel })
}

pub fn take_tray(edit comparison: Comparison, taster: TasterName) -> Card {
  :tray(card) = comparison.hand_out(taster) else panic("the taster was given no tray")
  card
}

// The taster takes a tray for each mark, and answers it.
pub fn taste_as(edit comparison: Comparison, taster: TasterName, marks: Str) {
  for mark in marks.bytes {
    card = take_tray(edit comparison, taster)
    expect comparison.answer(card, cup_for(comparison, card, mark))
  }
}
