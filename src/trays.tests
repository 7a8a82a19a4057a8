fn spelled(order: Order) -> Text { Cup.all.map(cup => order.tea_in(cup).name).join("") }

test "each order is poured as its name says" {
  order = each(Order.all)
  expect spelled(order) == order.name
}

test "every complete run has all six orders, and the last repeats none" (size: u8, seed: u64) {
  lineup = Lineup.draw(Int(size) + 1, seed, 0)
  expect lineup.size() == Int(size) + 1
  for run in lineup.orders.chunks(6) { expect Set.of(run.map(spelled)).size == run.size }
}

test "codes have three digits while there are enough of those, and never repeat" {
  (size, digits) = each((1, 3), (300, 3), (301, 4), (3000, 4))
  lineup = Lineup.draw(size, 1, 2)
  var seen = Set<Text>()
  for tray in 0..size {
    for cup in Cup.all { seen.add("{lineup.code(tray, cup)}") }
  }

  expect seen.size == 3 * size and seen.all(code => code.size == digits)
}

test "any order is about as likely in any place, run after run" {
  var served = Map<(Int, Order), Int>()
  for tray, order in Lineup.draw(3000, 7, 8).orders { served.increment((tray % 6, order)) }

  // The mean is 83.3, with a standard deviation of 8.3.
  expect served.size == 36 and served.all((_, times) => 50 <= times <= 117)
}

test "the same codes can go with other orders" {
  (first, second) = (Lineup.draw(60, 1, 9), Lineup.draw(60, 2, 9))
  expect first.codes == second.codes and first.orders != second.orders
}

test "every bit of each seed counts" {
  seeds = [u64(0)] + List.filled_by(64, bit => u64(1) << bit)
  expect Set.of(seeds.map(seed => Lineup.draw(60, seed, 0).orders)).size == 65
  expect Set.of(seeds.map(seed => Lineup.draw(60, 0, seed).codes)).size == 65
}

test "the runs that have been served don't foretell the next" {
  runs = Lineup.draw(3000, 7, 8).orders.chunks(6).map(run => run.map(spelled).join(" "))

  // 500 runs that are drawn from all 720 have 361 different ones on average, give or take 7.
  expect 330 <= Set.of(runs).size <= 390

  // There are 720^3 series of three runs, so one is very unlikely to come round again.
  expect Set.of(List.filled_by(498, at => runs[at..at + 3].join(" "))).size == 498
}
