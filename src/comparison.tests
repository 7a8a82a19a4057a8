import ./samples { prepared, tasted }

test "it stops at either limit, even partway through a run" {
  expect tasted(prepared(60), "++++++").finding() is none
  expect tasted(prepared(60), "+++++++").finding() == :difference
  expect tasted(prepared(60), "------").finding() is none
  expect tasted(prepared(60), "-------").finding() == :no_difference
}

test "it stops at the tray count, where a limit still counts" {
  expect tasted(prepared(1), "+").finding() == :out_of_trays
  expect tasted(prepared(7), "++++++-").finding() == :out_of_trays
  expect tasted(prepared(7), "+++++++").finding() == :difference
}

test "a tray takes one answer, and only in its turn" {
  var open = prepared(6)
  lineup = open.plan.lineup
  expect not open.answer(lineup.card(1), :left)
  expect not open.answer(Lineup.draw(6, 1, 99).card(0), :left)
  expect open.answer(lineup.card(0), :left)
  expect not open.answer(lineup.card(0), :right)
  expect open.answers == [:left]
}

test "no answer is taken after the end" {
  var ended = tasted(prepared(60), "+++++++")
  expect ended.next_card() is none
  expect not ended.answer(ended.plan.lineup.card(7), :left)
}

test "at the usual limits, always keying the same cup never finds a difference" (seed: u64) {
  favorite = each(Cup.all)
  var comparison = prepared(60, seed)
  while comparison.next_card() is some(card) { expect comparison.answer(card, favorite) }
  expect comparison.finding() == :no_difference
}
