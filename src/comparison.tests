import random
import ./samples { cup_for, doubling, prepared, take_tray, taste_as, tasted, with_panel }

test "it stops at either limit, even partway through a run" {
  expect tasted(prepared(60), "++++++").finding() is none
  expect tasted(prepared(60), "+++++++").finding() == :difference
  expect tasted(prepared(60), "------").finding() is none
  expect tasted(prepared(60), "-------").finding() == :no_difference
}

test "it stops at the tray count, where a limit still counts" {
  expect tasted(prepared(1), "+").finding() == :out_of_trays
  expect tasted(prepared(7), "++++++-").finding() == :out_of_trays
  expect tasted(prepared(7), "+++++++").finding() == :difference
}

test "the running evidence has a ratio for each weighed answer" {
  expect prepared(6).running_ratios().is_empty()
  expect tasted(prepared(6, 1, doubling), "-+++").running_ratios() == [0.5, 1.0, 2.0, 4.0]
}

test "a tray takes one answer, and only in its turn" {
  var open = prepared(6)
  lineup = open.plan.lineup
  expect not open.answer(lineup.card(1), :left)
  expect not open.answer(Lineup.draw(6, 1, 99).card(0), :left)
  expect open.answer(lineup.card(0), :left)
  expect not open.answer(lineup.card(0), :right)
  expect open.answers == [:left]
}

test "no answer is taken after the end" {
  var ended = tasted(prepared(60), "+++++++")
  expect ended.next_card() is none
  expect not ended.answer(ended.plan.lineup.card(7), :left)
}

test "at the usual limits, always keying the same cup never finds a difference" (seed: u64) {
  favorite = each(Cup.all)
  var comparison = prepared(60, seed)
  while comparison.next_card() is some(card) { expect comparison.answer(card, favorite) }
  expect comparison.finding() == :no_difference
}

test "a panel's answers wait for every earlier tray" {
  var open = with_panel()
  _ = take_tray(edit open, "Asha")
  taste_as(edit open, "Ben", "+++++")
  expect open.answers.is_empty() and take_tray(edit open, "Chen").number == 7

  taste_as(edit open, "Asha", "-")
  expect open.finding() is none and open.evidence.ratio() == 16.0
  taste_as(edit open, "Chen", "+")
  expect open.finding() == :difference and open.answers.size == 7
}

test "answers after the tray that reaches a limit are kept, but not weighed" {
  var comparison = with_panel()
  _ = take_tray(edit comparison, "Asha")
  taste_as(edit comparison, "Ben", "---++")
  late = take_tray(edit comparison, "Chen")
  taste_as(edit comparison, "Asha", "-")
  expect comparison.finding() == :no_difference and comparison.answers.size == 4
  expect comparison.rota?.turns.count(turn => turn.cup() is not none) == 6

  ended = copy comparison
  expect not comparison.answer(late, :left)
  expect comparison.hand_out(each("Asha", "Chen")) == :over and comparison == ended
}

test "only its holder can answer a panel's tray, and only once" {
  var open = with_panel()
  (card, _) = (take_tray(edit open, "Asha"), take_tray(edit open, "Ben"))
  for holder in [Card { ..card, holder: "Ben" }, Card { ..card, holder: "Chen" }] {
    expect not open.answer(holder, :right)
  }

  expect not open.answer(Card { ..card, holder: none }, :right)
  expect not open.answer(Card { ..card, codes: [100, 101, 102] }, :right)
  expect open.answer(card, :left) and not open.answer(card, :right)
  expect open.answers == [:left]
}

test "with no panel, nobody has a name" {
  var open = prepared(6)
  expect open.hand_out("Asha") == :refused(:not_on_panel)
  expect not open.answer(Card { ..open.plan.lineup.card(0), holder: "Asha" }, :left)
}

test "a released tray keeps its codes, and takes no answer from its last holder" {
  var open = with_panel()
  card = take_tray(edit open, "Asha")
  expect open.release("aSHA") == 1 and not open.answer(card, :left)
  expect take_tray(edit open, "Chen") == Card { ..card, holder: "Chen" }
  expect not open.answer(card, :left)
}

test "a release that's refused says why" {
  var unnamed = prepared(6), comparison = with_panel()
  expect unnamed.release("Asha") fails :no_panel
  expect comparison.release("Dev") fails :unknown_name
  expect comparison.release("Asha") fails :holds_nothing

  taste_as(edit comparison, "Asha", "---")
  _ = (take_tray(edit comparison, "Asha"), take_tray(edit comparison, "Ben"))
  taste_as(edit comparison, "Asha", "-")
  expect comparison.release("Ben") fails :has_ended
}

type Taster = asha | ben | chen
type Trays = Int where 1 <= it <= 12

// A plain model of a panel's turns and of the stopping rule, at the settings where each answer
// doubles or halves the evidence.
type Model {
  trays: Int,
  share: Int?,
  holding: Map<Taster, Int> = Map(),
  answered: Map<Int, (Taster, Bool)> = Map(),
}

// Returns the finding, and the number of trays that were weighed.
fn Model.outcome(self) -> (Finding?, Int) {
  var lead = 0
  for number in 1..=@trays {
    (_, is_right) = @answered.get(number) else return (none, number - 1)
    lead += if is_right { 1 } else { -1 }
    if lead == 5 { return (:difference, number) }      // 32 is the first power of 2 over 18,
    if lead == -4 { return (:no_difference, number) }  // and 1/16 the first under 2/19.
  }

  (:out_of_trays, @trays)
}

fn Model.choose(edit self, taster: Taster) -> Text {
  if @outcome().0 is not none { return "over" }
  if @holding.get(taster) is some(number) { return "tray {number}" }
  if @answered.count((_, answer) => answer.0 == taster) == @share { return "had_share" }
  for number in 1..=@trays {
    if not @answered.has(number) and not @holding.values().has(number) {
      @holding[taster] = number
      return "tray {number}"
    }
  }

  "none_free"
}

fn Model.key(edit self, taster: Taster, number: Int, is_right: Bool) -> Bool {
  if @outcome().0 is not none or @holding.get(taster) != number { return false }
  _ = @holding.swap_remove(taster)
  @answered[number] = (taster, is_right)
  true
}

fn Model.release(edit self, taster: Taster) -> Int? {
  if @outcome().0 is none { @holding.swap_remove(taster) } else { none }
}

test "a panel's comparison agrees with a plain model" (trays: Trays, seed: u64) {
  share: Int? = each(none, trays.ceil_div(3))
  var comparison = with_panel(trays, share), model = Model { trays, share }
  var seen = Map<Taster, Card>(), rng = random.new(seed)
  for _ in 0..100 {
    taster = Taster.all[rng.below(3)]
    match rng.below(7) {
      0..=2 => {
        offer = comparison.hand_out(["Asha", "Ben", "Chen"][Int(taster)])
        if offer is :tray(card) { seen[taster] = card }
        expect model.choose(taster) == match offer {
          :tray(card) => "tray {card.number}"
          :refused(reason) => reason.name
          :over => "over"
        }
      }
      // A key is for the tray that the taster last saw, which may no longer be theirs.
      3..=5 => if seen.get(taster) is some(card) {
        is_right = rng.below(2) == 0
        was_counted =
          comparison.answer(card, cup_for(comparison, card, if is_right { '+' } else { '-' }))
        expect was_counted == model.key(taster, card.number, is_right)
      }
      else => {
        freed: Int? = comparison.release(taster.name) catch _ { none }
        expect freed == model.release(taster)
      }
    }

    expect (comparison.finding(), comparison.answers.size) == model.outcome()
  }

  // The same answers, given one by one with no panel, come to the same evidence.
  var in_order = prepared(trays, 1, doubling)
  while in_order.next_card() is some(card) and model.answered.get(card.number) is some(answer) {
    in_order = tasted(in_order, if answer.1 { "+" } else { "-" })
  }

  expect in_order.answers == comparison.answers and in_order.evidence == comparison.evidence
}
