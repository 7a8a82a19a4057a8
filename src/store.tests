import system { FakeDisk }
import tasks
import ./comparison { NotReleased }
import ./samples { prepared, take_tray, taste_as, tasted, with_panel }

with Fs, Disk, FileInfo, FileControl = FakeDisk.new()

const two_trays = """
  \{"plan":\{"tea_a":"Rack","tea_b":"Solar","limits":\{"alpha":5.0,"beta":10.0,"noticing":30.0},
  "lineup":\{"orders":["aab","bab"],"codes":[101,102,103,104,105,106]}},"answers":["right"]}
  """

test "a comparison reads back as it was saved" (seed: u64, cups: List<Cup>) {
  var comparison = prepared(20, seed)
  for cup in cups {
    _ = comparison.answer(comparison.next_card() else break, cup)
  }

  expect decode(encode(comparison)) == comparison
}

test "a file is read, and its answers are scored again" {
  comparison = decode(two_trays)
  expect comparison.evidence.right == 1
  expect comparison.next_card() == Card { number: 2, codes: [104, 105, 106] }
}

test "a file that breaks a rule is refused" {
  (good, bad) = each(
    ("106", "101"),
    (",106", ""),
    ("106", "6"),
    ("5.0", "0"),
    ("Rack", " "),
    ("Rack", `Rack\nA difference was found.`),
    ("Rack", `\u001b[2JRack`),
    ("Rack", `\u202eRack`),
    (`"right"`, `"right","left","left"`),
    (`"answers"`, `"comment":1,"answers"`),
  )
  expect decode(two_trays.replace(good, bad)) fails _
}

test "a file with an unbalanced run is refused" {
  contents = encode(prepared(6)).replace(`"aab"`, `"bba"`)
  expect decode(contents) fails Damage.unreadable(_)
}

test "a file with an answer past an evidence limit is refused" {
  ended = tasted(prepared(60), "+++++++")
  contents = json.encode(Saved { plan: ended.plan, answers: ended.answers + [:left] })
  expect decode(contents) fails Damage.answers_after_the_end
}

test "a file is never replaced by a new comparison" {
  create("tea.json", prepared(6).plan)
  expect create("tea.json", prepared(12).plan) fails io.Error { reason: :exists, .. }
  expect load("tea.json") == prepared(6)
}

test "when three screens answer a tray at once, just one counts" {
  plan = prepared(6).plan
  create("tea.json", plan)
  receipts = simulate(only: [], () => {
    tasks.map(Cup.all, cup => record("tea.json", plan, plan.lineup.card(0), cup))
  })

  expect receipts.all(receipt => receipt.next == plan.lineup.card(1))

  counted = Cup.all.filter(cup => receipts[Int(cup)].was_counted)
  expect counted.size == 1 and load("tea.json").answers == counted
}

test "an answer doesn't bring back a file that has gone" {
  plan = prepared(6).plan
  expect record("tea.json", plan, plan.lineup.card(0), :left) fails io.Error {
    reason: :missing,
    ..,
  }

  expect not io.exists("tea.json")
}

test "a copy that ended, on other answers, before the tray that's keyed has changed" {
  ended = tasted(prepared(60), "+++++++")
  io.save("tea.json", encode(ended))
  expect record(
    "tea.json",
    ended.plan,
    ended.plan.lineup.card(each(7, 8)),
    :left,
  ) fails FileChanged {}
}

test "a file that has one name for both teas is still read" {
  expect decode(two_trays.replace("Solar", "Rack")).plan.tea_b == "Rack"
}

test "a file with no panel is written just as it was before there were panels" {
  expect encode(decode(two_trays)) == (two_trays.replace("\n", "") + "\n").bytes
}

const three_turns = """
  \{"plan":\{"tea_a":"Rack","tea_b":"Solar","limits":\{"alpha":5.0,"beta":10.0,"noticing":30.0},
  "lineup":\{"orders":["aab","bab","abb","baa"],"codes":[101,102,103,104,105,106,107,108,109,110,111,112]},
  "panel":\{"names":["Asha","Ben"],"max_each":2}},"answers":["right"],
  "turns":[\{"answered":["Ben","right"]},\{"held":"Asha"},\{"answered":["Ben","left"]},"free"]}
  """

test "a panel's file is read, and its answers are weighed again" {
  comparison = decode(three_turns)
  expect comparison.evidence.right == 1 and comparison.finding() is none
  expect comparison.card_for("Asha") == Card { number: 2, codes: [104, 105, 106], holder: "Asha" }
}

test "a panel's file that breaks a rule is refused" {
  (good, bad) = each(
    (`"free"`, `{"held":"Asha"}`),
    (`"free"`, `{"held":"Ben"}`),
    (`"free"`, `{"held":"Dev"}`),
    (`,"free"`, ""),
    (`"answers":["right"]`, `"answers":[]`),
    (`"answers":["right"]`, `"answers":["left"]`),
    (`"answers":["right"]`, `"answers":["right","left"]`),
    (`"panel":{"names":["Asha","Ben"],"max_each":2}`, `"panel":null`),
    (`["Asha","Ben"]`, `["Asha","Ben","BEN"]`),
    (`["Asha","Ben"]`, `["Asha","Ben","\u001b[2J"]`),
  )
  expect three_turns.contains(good) and decode(three_turns.replace(good, bad)) fails _
}

test "a panel's file is refused if it has no turns, or too small a share" {
  expect decode(json.encode(Saved {
    plan: with_panel().plan,
    answers: [],
  })) fails Damage.impossible_turns

  expect decode(
    encode(with_panel(12, 4)).replace(`"max_each":4`, `"max_each":3`)
  ) fails Damage.unreadable(_)
}

test "a panel's comparison reads back, with its waiting and unweighed answers" {
  var comparison = with_panel()
  _ = take_tray(edit comparison, "Asha")
  taste_as(edit comparison, "Ben", "---++")
  expect decode(encode(comparison)) == comparison

  taste_as(edit comparison, "Asha", "-")
  expect decode(encode(comparison)) == comparison
}

test "tasters who ask at once each get a tray of their own, and none of their answers is lost" {
  plan = with_panel().plan
  create("tea.json", plan)
  names: List<TasterName> = ["Asha", "Ben", "Chen", "Asha"]
  offers = simulate(only: [], () => tasks.map(names, name => hand_out("tea.json", name).offer))
  cards = offers.filter_map(offer => if offer is :tray(card) { card } else { none })
  expect cards[3] == cards[0] and cards[..3].map(card => card.number).sorted() == [1, 2, 3]

  receipts =
    simulate(only: [], () => tasks.map(cards, card => record("tea.json", plan, card, :left)))
  expect receipts.count(receipt => receipt.was_counted) == 3
  expect load("tea.json").answers == [:left, :left, :left]
}

test "when an answer and a release meet, just one of them has the tray" {
  plan = with_panel().plan
  create("tea.json", plan)
  :tray(card) = hand_out("tea.json", "Asha").offer else panic("every tray is free")
  did_win = simulate(only: [], () => tasks.map([true, false], is_answer => {
    if is_answer { return record("tea.json", plan, card, :left).was_counted }
    (release("tea.json", "Asha") == 1) catch NotReleased.holds_nothing { false }
  }))

  expect did_win[0] != did_win[1] and load("tea.json").answers.size == Int(did_win[0])
}
