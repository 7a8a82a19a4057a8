// Serving orders, cup codes, and the lineup of trays that a comparison will serve.
import json { Json }
import random { Rng }
import ./panel { TasterName }

pub const cups_per_tray = 3
pub const trays_per_run = 6

// Up to this many trays, every cup can have a three-digit code of its own.
const max_short_code_trays = 300

// And up to this many, a four-digit one.
pub const max_trays = 3000

pub type TrayCount = Int where 1 <= it <= max_trays
pub type Code = Int where 100 <= it <= 9999

pub type Tea = a | b

// A place on a tray, as the taster sees it.
pub type Cup = left | middle | right

// Which tea goes in each cup, from left to right.
pub table Order | teas: [Tea; 3] | odd_cup: Cup {
  aab           | [:a, :a, :b]   | :right
  aba           | [:a, :b, :a]   | :middle
  baa           | [:b, :a, :a]   | :left
  bba           | [:b, :b, :a]   | :right
  bab           | [:b, :a, :b]   | :middle
  abb           | [:a, :b, :b]   | :left
}

pub fn Order.tea_in(self, cup: Cup) -> Tea { @teas[Int(cup)] }

// Whether keying this cup is the right answer.
pub fn Order.is_right(self, keyed: Cup) -> Bool { keyed == @odd_cup }

// The cup that's scored as odd is the only one whose tea is poured just once.
claim every order: Order {
  every cup: Cup {
    (cup == order.odd_cup) == (order.teas.count(tea => tea == order.tea_in(cup)) == 1)
  }
}

// The six orders are all different to pour.
claim every first: Order {
  every second: Order { (first.teas == second.teas) == (first == second) }
}

// Each tray has one of `orders`, and three of `codes`.
pub type Lineup { pub readonly orders: List<Order>, pub readonly codes: List<Code> }
  claim 1 <= @orders.size <= max_trays and @codes.size == cups_per_tray * @orders.size,
    "must have 1 to 3,000 trays, with three codes for each"
  claim every run in 0..@orders.size / 6 { has_each_order_once(@orders[6 * run..6 * run + 6]) },
    "a run of six trays doesn't use all six serving orders"
  // allow(slow-guard): the first claim allows at most 9,000 codes.
  claim every at in 0..@codes.size { not @codes[..at].has(@codes[at]) }, "two cups share a code"

// A lineup that's read from a file is tested against its claims.
pub Lineup is Json

fn has_each_order_once(run: [Order]) -> Bool {
  Order.all.all(order => run.count(served => served == order) == 1)
}

// This says what balance is for without `has_each_order_once`, which could be wrong.
pub proof fn each_run_serves_every_order(lineup: Lineup, run: Size, order: Order) {
  require 6 * run + 6 <= lineup.orders.size

  claim lineup.orders[6 * run..6 * run + 6].count(served => served == order) == 1
}

// Tasters see the codes, so those have a seed of their own, and say nothing about the orders.
pub fn Lineup.draw(size: TrayCount, order_seed: u64, code_seed: u64) -> Lineup {
  claim result.size() == size

  // The orders have their seed to themselves.
  claim before draw_orders(_, seed) { seed == order_seed }
  claim before draw_codes(_, seed) { seed == code_seed }
  claim last draw_orders returned orders and orders == result.orders
  claim last draw_codes returned codes and codes == result.codes

  Lineup { orders: draw_orders(size, order_seed), codes: draw_codes(size, code_seed) }
}

fn draw_orders(size: TrayCount, seed: u64) -> List<Order> {
  claim result.size == size
  claim every run in 0..size / 6 { has_each_order_once(result[6 * run..6 * run + 6]) }

  // A seed that was cut down would leave few enough lineups to guess among.
  claim random.new.calls.size == 1 and random.new(seed) called

  var rng = random.new(seed), orders = List<Order>()
  for _ in 0..size.ceil_div(trays_per_run) { orders.append(draw_run(edit rng)) }
  orders.truncate(size)
  orders
}

fn draw_run(edit rng: Rng) -> List<Order> {
  claim result.size == 6 and has_each_order_once(result)

  var run: List<Order> = copy Order.all
  rng.shuffle(edit run)
  run
}

fn draw_codes(size: TrayCount, seed: u64) -> List<Code> {
  claim result.size == cups_per_tray * size and result.all_distinct(code => code)
  claim random.new.calls.size == 1 and random.new(seed) called

  lowest = if size <= max_short_code_trays { 100 } else { 1000 }
  var rng = random.new(seed), codes = List<Code>()
  for code in lowest..10 * lowest { codes.push(code) }
  rng.shuffle(edit codes)
  codes.truncate(cups_per_tray * size)
  codes
}

// The number of trays.
pub fn Lineup.size(self) -> TrayCount { @orders.size }

// `tray` counts from 0.
pub fn Lineup.code(self, tray: Size, cup: Cup) -> Code {
  require tray < @orders.size
  claim result
    == @codes[
      3 * tray + match cup {
        :left => 0
        :middle => 1
        :right => 2
      }
    ]

  @codes[cups_per_tray * tray + Int(cup)]
}

// All that a taster may know about a tray. Its number counts from 1. Only a panel's has a holder.
pub data Card { number: Int, codes: [Code; 3], holder: TasterName? = none }

// All that a taster may know about their answer. `next` is the first tray that's waiting now, or
// none if the tasting is over.
pub data Receipt { was_counted: Bool, next: Card? }

pub fn Lineup.card(self, tray: Size) -> Card {
  require tray < @orders.size
  claim result.number == tray + 1 and result.holder is none
  claim result.codes[..] == @codes[3 * tray..3 * tray + 3]

  // The code that a taster picks out is that of the cup that's scored.
  claim every cup: Cup { result.codes[Int(cup)] == @code(tray, cup) }

  Card { number: tray + 1, codes: [@code(tray, :left), @code(tray, :middle), @code(tray, :right)] }
}
