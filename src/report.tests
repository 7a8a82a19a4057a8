import json
import ./evidence { Limits }
import ./samples { prepared, tasted }
import ./trays { Lineup }

test "a final report gives the finding, the plan and every answer" {
  lineup = json.decode<Lineup>(
    `{"orders":["aab","baa","bab","abb"],"codes":[101,102,103,201,202,203,301,302,303,401,402,403]}`
  )
  limits = Limits { alpha: 20, beta: 20, noticing: 50 }
  open = Comparison.new(Plan { tea_a: "Rack", tea_b: "Solar", limits, lineup })
  expect report(tasted(open, "-+++")) == """
    A difference was found.
    The evidence reached its upper limit: tasters can tell the teas apart.

    Tea A: Rack
    Tea B: Solar
    Seeking a difference that 50.0% of tasters would notice, in at most 4 trays.
    Limits set for risks of 20.0% (a false difference) and 20.0% (a missed one).

    Right answers: 3 of 4, where guessing averages 1.3.
    Evidence: 4.000, with limits of 0.250 and 4.000.
    That's how many times likelier the answers are with that difference than none.

    Tray  Order   Odd  Keyed  Answer  Evidence  alike                 different
       1    AAB   103    101   wrong     0.500  |       *                     |
       2    BAA   201    201   right     1.000  |              *              |
       3    BAB   302    302   right     2.000  |                     *       |
       4    ABB   401    401   right     4.000  |                             *

    """
}

test "the other endings say why they ended" {
  ruled_out = report(tasted(prepared(60), "-------"))
  expect ruled_out.starts_with("No difference was found.\nThe evidence reached its lower limit")
  expect ruled_out.contains("0.082  *") and ruled_out.contains("limits of 0.105 and 18.000")
  expect report(tasted(prepared(2), "++")).starts_with("More tasting is needed.\nThe trays ran out")
}

test "an open comparison's report doesn't depend on the score" {
  winning = report(tasted(prepared(60), "++++++"))
  expect winning == report(tasted(prepared(60), "------"))
  expect winning.contains("Trays answered: 6.")
}

test "any comparison can be reported" (limits: Limits, marks: List<Bool>) {
  var comparison = prepared(marks.size + 1, 1, limits)
  for is_right in marks + [true] {
    if comparison.finding() is none {
      comparison = tasted(comparison, if is_right { "+" } else { "-" })
    }
  }

  expect report(comparison).count("*") == comparison.answers.size
}
