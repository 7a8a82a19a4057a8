const usual = Limits { alpha: 5, beta: 10, noticing: 30 }

fn weighed(limits: Limits, right: Int, wrong: Int) -> Evidence {
  var evidence = Evidence.new(limits)
  for _ in 0..right { evidence = evidence.after(true) }
  for _ in 0..wrong { evidence = evidence.after(false) }
  evidence
}

test "at the usual limits, it takes seven right answers in a row, or seven wrong ones" {
  expect weighed(usual, 6, 0).limit_reached() is none
  expect weighed(usual, 7, 0).limit_reached() == :upper
  expect weighed(usual, 0, 6).limit_reached() is none
  expect weighed(usual, 0, 7).limit_reached() == :lower
}

test "evidence that lands exactly on a limit has reached it" {
  // Each answer doubles or halves the evidence. The limits are 8 and 2/9, and then 4.5 and 1/8.
  expect weighed(Limits { alpha: 10, beta: 20, noticing: 50 }, 43, 40).limit_reached() == :upper
  expect weighed(Limits { alpha: 10, beta: 19.9, noticing: 50 }, 43, 40).limit_reached() is none
  expect weighed(Limits { alpha: 20, beta: 10, noticing: 50 }, 40, 43).limit_reached() == :lower
  expect weighed(Limits { alpha: 20, beta: 9.9, noticing: 50 }, 40, 43).limit_reached() is none
}

test "no limit is reached before the first answer" (limits: Limits) {
  expect Evidence.new(limits).limit_reached() is none
}

// The test is usually drawn as two parallel lines, on a chart of right answers against trays.
test "it agrees with the textbook's lines" (limits: Limits, right: u8, wrong: u8) {
  (alpha, beta) = (F64(limits.alpha) / 100.0, F64(limits.beta) / 100.0)
  share = F64(limits.noticing) / 100.0
  (p0, p1) = (1.0 / 3.0, share + (1.0 - share) / 3.0)
  scale = p1.ln() - p0.ln() - (1.0 - p1).ln() + (1.0 - p0).ln()
  rise = (F64(right) + F64(wrong)) * ((1.0 - p0).ln() - (1.0 - p1).ln())
  upper_line = ((1.0 - beta).ln() - alpha.ln() + rise) / scale
  lower_line = (beta.ln() - (1.0 - alpha).ln() + rise) / scale

  // Floats can't judge a tie, which has its own test.
  if min((F64(right) - upper_line).abs(), (F64(right) - lower_line).abs()) < 1e-8 { return }

  reached = weighed(limits, right, wrong).limit_reached()
  expect (reached == :upper) == (F64(right) > upper_line)
  expect (reached == :lower) == (F64(right) < lower_line)
}
