import json
import ./evidence { Limits }
import ./panel { Panel }
import ./samples { prepared, take_tray, taste_as, tasted, with_panel }
import ./trays { Lineup }

test "a final report gives the finding, the plan and every answer" {
  lineup = json.decode<Lineup>(
    `{"orders":["aab","baa","bab","abb"],"codes":[101,102,103,201,202,203,301,302,303,401,402,403]}`
  )
  limits = Limits { alpha: 20, beta: 20, noticing: 50 }
  open = Comparison.new(Plan { tea_a: "Rack", tea_b: "Solar", limits, lineup })
  expect report(tasted(open, "-+++")) == """
    A difference was found.
    The evidence reached its upper limit: tasters can tell the teas apart.

    Tea A: Rack
    Tea B: Solar
    Seeking a difference that 50.0% of tasters would notice, in at most 4 trays.
    Limits set for risks of 20.0% (a false difference) and 20.0% (a missed one).

    Right answers: 3 of 4, where guessing averages 1.3.
    Evidence: 4.000, with limits of 0.250 and 4.000.
    That's how many times likelier the answers are with that difference than none.

    Tray  Order   Odd  Keyed  Answer  Evidence  alike                 different
       1    AAB   103    101   wrong     0.500  |       *                     |
       2    BAA   201    201   right     1.000  |              *              |
       3    BAB   302    302   right     2.000  |                     *       |
       4    ABB   401    401   right     4.000  |                             *

    """
}

test "the other endings say why they ended" {
  ruled_out = report(tasted(prepared(60), "-------"))
  expect ruled_out.starts_with("No difference was found.\nThe evidence reached its lower limit")
  expect ruled_out.contains("0.082  *") and ruled_out.contains("limits of 0.105 and 18.000")
  expect report(tasted(prepared(2), "++")).starts_with("More tasting is needed.\nThe trays ran out")
}

test "an open comparison's report doesn't depend on the score" {
  winning = report(tasted(prepared(60), "++++++"))
  expect winning == report(tasted(prepared(60), "------"))
  expect winning.contains("Trays answered: 6.")
}

test "any comparison can be reported" (limits: Limits, marks: List<Bool>) {
  var comparison = prepared(marks.size + 1, 1, limits)
  for is_right in marks + [true] {
    if comparison.finding() is none {
      comparison = tasted(comparison, if is_right { "+" } else { "-" })
    }
  }

  expect report(comparison).count("*") == comparison.answers.size
}

test "an open report says who has answered, who holds a tray, and what's being waited for" {
  var open = with_panel()
  _ = (take_tray(edit open, "Chen"), take_tray(edit open, "Asha"))
  taste_as(edit open, "Ben", each("++", "+-", "--"))
  _ = take_tray(edit open, "Ben")
  expect open.release("Asha") == 2
  expect report(open) == """
    More tasting is needed: this comparison is still open.
    Trays answered: 2. The score stays hidden until it ends.

    Asha has answered 0 trays.
    Ben has answered 2 trays, and holds tray 5.
    Chen has answered 0 trays, and holds tray 1.

    Answers are waiting for tray 1, which Chen holds.
    Answers are waiting for tray 2, which nobody holds.

    Tea A: Rack dried
    Tea B: Solar dried
    Seeking a difference that 50.0% of tasters would notice, in at most 12 trays.
    Limits set for risks of 5.0% (a false difference) and 10.0% (a missed one).
    Panel: Asha, Ben, Chen
    There's no limit to how many trays each taster may answer.

    """
}

test "a held tray isn't being waited for until a later one is answered" {
  var open = with_panel()
  taste_as(edit open, "Ben", "+")
  _ = (take_tray(edit open, "Chen"), take_tray(edit open, "Asha"))
  expect report(open).contains("Ben has answered 1 tray.") and not report(open).contains("waiting")
}

test "a panel's final report scores each taster, and lists the unweighed answers apart" {
  lineup = json.decode<Lineup>(
    `{"orders":["aab","baa","bab","abb","aba"],"codes":[101,102,103,201,202,203,301,302,303,401,402,403,501,502,503]}`
  )
  limits = Limits { alpha: 40, beta: 20, noticing: 50 }
  panel = Panel { names: ["Chen", "Asha", "Ben"], max_each: 3 }
  var comparison = Comparison.new(Plan { tea_a: "Rack", tea_b: "Solar", limits, lineup, panel })
  taste_as(edit comparison, "Asha", "-")
  _ = take_tray(edit comparison, "Asha")
  taste_as(edit comparison, "Ben", "+")
  _ = take_tray(edit comparison, "Chen")
  taste_as(edit comparison, "Ben", "-")
  taste_as(edit comparison, "Asha", "+")
  expect report(comparison) == """
    A difference was found.
    The evidence reached its upper limit: tasters can tell the teas apart.

    Tea A: Rack
    Tea B: Solar
    Seeking a difference that 50.0% of tasters would notice, in at most 5 trays.
    Limits set for risks of 40.0% (a false difference) and 20.0% (a missed one).
    Panel: Chen, Asha, Ben
    Each taster may answer at most 3 trays.

    Right answers: 2 of 3, where guessing averages 1.0.
    Evidence: 2.000, with limits of 0.333 and 2.000.
    That's how many times likelier the answers are with that difference than none.

    Each taster's right answers, out of their weighed trays:
    Chen: 0 of 0
    Asha: 1 of 2
    Ben: 1 of 1

    Tray  Order   Odd  Keyed  Answer  Evidence  alike                 different  Taster
       1    AAB   103    101   wrong     0.500  |      *                      |  Asha
       2    BAA   201    201   right     1.000  |                 *           |  Asha
       3    BAB   302    302   right     2.000  |                             *  Ben

    Unweighed answers, for trays after the one where it ended:
    Tray  Order   Odd  Keyed  Answer  Taster
       5    ABA   502    503   wrong  Ben

    """
}
