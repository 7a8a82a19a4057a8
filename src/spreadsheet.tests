import csv
import json
import ./comparison { TeaName }
import ./evidence { Limits }
import ./panel { Panel }
import ./report { report }
import ./samples { prepared, take_tray, taste_as, tasted, with_panel }
import ./sheet { pouring_sheet }
import ./trays { Lineup }

// The limits are 2 and 1/3.
fn five_trays(panel: Panel? = none) -> Comparison {
  lineup = json.decode<Lineup>(
    `{"orders":["aab","baa","bab","abb","aba"],"codes":[101,102,103,201,202,203,301,302,303,401,402,403,501,502,503]}`
  )
  limits = Limits { alpha: 40, beta: 20, noticing: 50 }
  Comparison.new(Plan { tea_a: "Rack", tea_b: "Solar", limits, lineup, panel })
}

test "with no answers there's only the header" {
  expect answers_csv(each(prepared(6), with_panel()))
    == "tray,taster,order,odd_tea,odd,keyed,answer,evidence\n"
}

test "with no panel, the score is left out until the end, and the taster always is" {
  expect answers_csv(tasted(five_trays(), "-+")) == """
    tray,taster,order,odd_tea,odd,keyed,answer,evidence
    1,,AAB,Solar,103,,,
    2,,BAA,Solar,201,,,

    """

  expect answers_csv(tasted(five_trays(), "-++")) == """
    tray,taster,order,odd_tea,odd,keyed,answer,evidence
    1,,AAB,Solar,103,101,wrong,0.500
    2,,BAA,Solar,201,201,right,1.000
    3,,BAB,Rack,302,302,right,2.000

    """
}

test "a panel's answers have rows even beyond a held or released tray" {
  var comparison = five_trays(Panel { names: ["Chen", "Asha", `Ben "B" Li`] })
  taste_as(edit comparison, "Asha", "-")
  _ = take_tray(edit comparison, "Asha")
  taste_as(edit comparison, `Ben "B" Li`, "+")
  _ = take_tray(edit comparison, "Chen")
  taste_as(edit comparison, `Ben "B" Li`, "-")
  if each(false, true) { expect comparison.release("Chen") == 4 }
  expect answers_csv(comparison) == """
    tray,taster,order,odd_tea,odd,keyed,answer,evidence
    1,Asha,AAB,Solar,103,,,
    3,"Ben ""B"" Li",BAB,Rack,302,,,
    5,"Ben ""B"" Li",ABA,Solar,502,,,

    """

  taste_as(edit comparison, "Asha", "+")
  expect answers_csv(comparison) == """
    tray,taster,order,odd_tea,odd,keyed,answer,evidence
    1,Asha,AAB,Solar,103,101,wrong,0.500
    2,Asha,BAA,Solar,201,201,right,1.000
    3,"Ben ""B"" Li",BAB,Rack,302,302,right,2.000
    5,"Ben ""B"" Li",ABA,Solar,502,503,wrong,

    """
}

test "only a cell with a comma or a double quote is quoted" {
  expect escaped("Rack, slow") == `"Rack, slow"`
  expect escaped(`12" rack`) == `"12"" rack"`
  expect escaped(`"`) == `""""`
  for plain in ["", " Rack ", "Séché", "it's; slow", "=1+1", "\u{feff}Rack"] {
    expect escaped(plain) == plain
  }
}

test "any tea's name reads back from the fourth of eight cells" (name: TeaName) {
  plan = Plan { ..prepared(1).plan, tea_a: name, tea_b: name }
  rows = csv.rows(answers_csv(tasted(Comparison.new(plan), "+")), ',')
  expect rows.size == 2 and rows[1].size == 8 and rows[1][3] == name
}

// Returns the words of each line that begins with a tray's number.
fn tray_lines(printed: Str) -> List<List<Text>> {
  printed.lines()
    .map(line => line.words().map(word => Text(word)))
    .filter(words => words.first()?.to_int() is not none)
}

// Works out the rows as someone would who retyped them from the sheet and the final report.
fn retyped(comparison: Comparison) -> List<List<Text>> {
  sheet = tray_lines(pouring_sheet(comparison.plan))
  tray_lines(report(comparison)).map(words => {
    poured = sheet.first_where(line => line[0] == words[0]) else panic("every tray is on the sheet")
    odd = if poured[2] == poured[4] { 5 } else if poured[2] == poured[6] { 3 } else { 1 }
    expect words[1] == poured[2] + poured[4] + poured[6] and words[2] == poured[odd]

    taster = if comparison.rota is none { "" } else { words[words.size - 1] }
    tea = if poured[odd + 1] == "A" { "Rack dried" } else { "Solar dried" }
    evidence = if words[5].to_float() is none { "" } else { words[5] }
    cells: List<Text> = [words[0], taster, words[1], tea, words[2], words[3], words[4], evidence]
    cells
  })
}

test "the rows are those of the sheet and the final report" (
  limits: Limits,
  seed: u64,
  cups: List<Cup>,
) {
  var comparison = prepared(cups.size + 1, seed, limits)
  for cup in cups + [Cup.left] {
    if comparison.next_card() is some(card) { expect comparison.answer(card, cup) }
  }

  expect csv.rows(answers_csv(comparison), ',')[1..] == retyped(comparison)
}

type Move = take_one | key(Cup) | leave

test "however a panel takes turns, each answer has one row, which has no score until the end" (
  moves: List<(Bool, Move)>,
  last_cup: Cup,
) {
  var comparison = with_panel(), answered = 0
  for (is_asha, move) in moves {
    taster: TasterName = if is_asha { "Asha" } else { "Ben" }
    match move {
      :take_one => _ = comparison.hand_out(taster)
      :key(cup) => if comparison.hand_out(taster) is :tray(card) {
        expect comparison.answer(card, cup)
        answered += 1
      }
      :leave => _ = comparison.release(taster) catch _ { 0 }
    }
  }

  was_open = comparison.finding() is none
  earlier = csv.rows(answers_csv(comparison), ',')
  expect earlier.size == 1 + answered
  for taster in ["Asha", "Ben"] {
    while comparison.hand_out(taster) is :tray(card) { expect comparison.answer(card, last_cup) }
  }

  rows = retyped(comparison)
  expect csv.rows(answers_csv(comparison), ',')[1..] == rows
  if was_open {
    for row in earlier[1..] {
      expect rows.any(final => final[..5] == row[..5]) and row[5..] == ["", "", ""]
    }
  }
}
