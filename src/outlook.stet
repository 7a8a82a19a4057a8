// How a comparison is likely to end. Wald's limits only approximate the risks that were asked for,
// and too few trays may never reach them, so researchers are shown the real chances in advance.
import unicode
import ./evidence { Evidence, Limits }
import ./trays { TrayCount }

// The chance of each finding, and the mean number of trays served.
data Outlook {
  difference: F64 = 0.0,
  no_difference: F64 = 0.0,
  out_of_trays: F64 = 0.0,
  mean_trays: F64 = 0.0,
}

// Supposes that each answer is right with the same chance, whatever the others are.
fn forecast(limits: Limits, trays: TrayCount, chance_right: F64) -> Outlook {
  // `open` has the chance of each score that hasn't reached a limit, from `worst` to `best`. Only
  // those two can reach one with the next answer.
  var open: List<F64> = [1.0], worst = Evidence.new(limits), best = Evidence.new(limits)
  var outlook = Outlook {}
  for _ in 0..trays {
    outlook.mean_trays += open.sum()
    open = after_one_answer(open, chance_right)

    better = best.after(true)
    is_found = better.limit_reached() == :upper
    if is_found { outlook.difference += open.remove(open.size - 1) }
    best = if is_found { best.after(false) } else { better }

    worse = worst.after(false)
    is_ruled_out = worse.limit_reached() == :lower
    if is_ruled_out { outlook.no_difference += open.remove(0) }
    worst = if is_ruled_out { worst.after(true) } else { worse }

    if open.is_empty() { break }
  }

  Outlook { ..outlook, out_of_trays: open.sum() }
}

fn after_one_answer(chances: [F64], chance_right: F64) -> List<F64> {
  var next = List.filled(chances.size + 1, 0.0)
  for score, chance in chances {
    next[score] += chance * (1.0 - chance_right)
    next[score + 1] += chance * chance_right
  }

  next
}

pub fn outlook_table(limits: Limits, trays: TrayCount) -> Text {
  alike = forecast(limits, trays, 1.0 / 3.0)
  different = forecast(limits, trays, (1.0 + 2.0 * F64(limits.noticing) / 100.0) / 3.0)
  rows: List<List<Text>> = [
    ["How it may end", "If nobody notices", "If {limits.noticing}% notice"],
    ["A difference is found", percent(alike.difference), percent(different.difference)],
    ["No difference is found", percent(alike.no_difference), percent(different.no_difference)],
    ["More tasting is needed", percent(alike.out_of_trays), percent(different.out_of_trays)],
    ["Trays on average", alike.mean_trays.to_fixed(1), different.mean_trays.to_fixed(1)],
  ]

  unicode.format_table(rows, [:left, :right, :right])
}

fn percent(chance: F64) -> Text { "{(100.0 * chance).to_fixed(2)}%" }
