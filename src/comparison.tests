import ./samples { prepared, take_tray, taste_as, tasted, with_panel }

test "it stops at either limit, even partway through a run" {
  expect tasted(prepared(60), "++++++").finding() is none
  expect tasted(prepared(60), "+++++++").finding() == :difference
  expect tasted(prepared(60), "------").finding() is none
  expect tasted(prepared(60), "-------").finding() == :no_difference
}

test "it stops at the tray count, where a limit still counts" {
  expect tasted(prepared(1), "+").finding() == :out_of_trays
  expect tasted(prepared(7), "++++++-").finding() == :out_of_trays
  expect tasted(prepared(7), "+++++++").finding() == :difference
}

test "a tray takes one answer, and only in its turn" {
  var open = prepared(6)
  lineup = open.plan.lineup
  expect not open.answer(lineup.card(1), :left)
  expect not open.answer(Lineup.draw(6, 1, 99).card(0), :left)
  expect open.answer(lineup.card(0), :left)
  expect not open.answer(lineup.card(0), :right)
  expect open.answers == [:left]
}

test "no answer is taken after the end" {
  var ended = tasted(prepared(60), "+++++++")
  expect ended.next_card() is none
  expect not ended.answer(ended.plan.lineup.card(7), :left)
}

test "at the usual limits, always keying the same cup never finds a difference" (seed: u64) {
  favorite = each(Cup.all)
  var comparison = prepared(60, seed)
  while comparison.next_card() is some(card) { expect comparison.answer(card, favorite) }
  expect comparison.finding() == :no_difference
}

test "a panel's answers wait for every earlier tray" {
  var open = with_panel()
  _ = take_tray(edit open, "Asha")
  taste_as(edit open, "Ben", "+++++")
  expect open.answers.is_empty() and take_tray(edit open, "Chen").number == 7

  taste_as(edit open, "Asha", "-")
  expect open.finding() is none and open.evidence.ratio() == 16.0
  taste_as(edit open, "Chen", "+")
  expect open.finding() == :difference and open.answers.size == 7
}

test "answers after the tray that reaches a limit are kept, but not weighed" {
  var comparison = with_panel()
  _ = take_tray(edit comparison, "Asha")
  taste_as(edit comparison, "Ben", "---++")
  late = take_tray(edit comparison, "Chen")
  taste_as(edit comparison, "Asha", "-")
  expect comparison.finding() == :no_difference and comparison.answers.size == 4
  expect comparison.rota?.turns.count(turn => turn.cup() is not none) == 6

  ended = copy comparison
  expect not comparison.answer(late, :left)
  expect comparison.hand_out(each("Asha", "Chen")) == :over and comparison == ended
}

test "only its holder can answer a panel's tray, and only once" {
  var open = with_panel()
  (card, _) = (take_tray(edit open, "Asha"), take_tray(edit open, "Ben"))
  for holder in [Card { ..card, holder: "Ben" }, Card { ..card, holder: "Chen" }] {
    expect not open.answer(holder, :right)
  }

  expect not open.answer(Card { ..card, holder: none }, :right)
  expect not open.answer(Card { ..card, codes: [100, 101, 102] }, :right)
  expect open.answer(card, :left) and not open.answer(card, :right)
  expect open.answers == [:left]
}

test "with no panel, nobody has a name" {
  var open = prepared(6)
  expect open.hand_out("Asha") == :refused(:not_on_panel)
  expect not open.answer(Card { ..open.plan.lineup.card(0), holder: "Asha" }, :left)
}
