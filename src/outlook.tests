import ./comparison { Comparison }
import ./samples { prepared, tasted, usual_limits }

// Plays out every series of right and wrong answers on a real comparison.
fn play_out(comparison: Comparison, chance: F64, chance_right: F64, edit outlook: Outlook) {
  finding = comparison.finding() else {
    play_out(tasted(comparison, "+"), chance * chance_right, chance_right, edit outlook)
    play_out(tasted(comparison, "-"), chance * (1.0 - chance_right), chance_right, edit outlook)
    return
  }

  outlook.mean_trays += chance * F64(comparison.answers.size)
  match finding {
    :difference => outlook.difference += chance
    :no_difference => outlook.no_difference += chance
    :out_of_trays => outlook.out_of_trays += chance
  }
}

test "the forecast agrees with playing out every comparison" (limits: Limits) {
  var played = Outlook {}
  play_out(prepared(8, 1, limits), 1.0, 0.4, edit played)
  expected = forecast(limits, 8, 0.4)
  expect (played.difference - expected.difference).abs() < 1e-12
  expect (played.no_difference - expected.no_difference).abs() < 1e-12
  expect (played.out_of_trays - expected.out_of_trays).abs() < 1e-12
  expect (played.mean_trays - expected.mean_trays).abs() < 1e-12
}

test "wrong findings are as rare as Wald's bounds say" (limits: Limits) {
  (alpha, beta) = (F64(limits.alpha) / 100.0, F64(limits.beta) / 100.0)
  share = F64(limits.noticing) / 100.0
  expect forecast(limits, 100, 1.0 / 3.0).difference <= alpha / (1.0 - beta)
  expect forecast(limits, 100, share + (1.0 - share) / 3.0).no_difference <= beta / (1.0 - alpha)
}

test "the usual limits keep to their risks, however many trays there are" {
  expect forecast(usual_limits, 3000, 1.0 / 3.0).difference <= 0.05
  expect forecast(usual_limits, 3000, 1.6 / 3.0).no_difference <= 0.10
}

// Here it ends once two more answers are right than wrong, or two more wrong than right.
test "the table shows chances that can be worked out by hand" {
  expect outlook_table(Limits { alpha: 20, beta: 20, noticing: 50 }, 2) == """
    How it may end          If nobody notices  If 50.0% notice
    A difference is found              11.11%           44.44%
    No difference is found             44.44%           11.11%
    More tasting is needed             44.44%           44.44%
    Trays on average                      2.0              2.0

    """
}
