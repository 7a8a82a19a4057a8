// One comparison of two teas: what was fixed before it began, and the answers so far.
import ./evidence { Evidence, Limits, wald_limit }
import ./panel { Panel }
import ./trays { Card, Cup, Lineup }

pub type TeaName = Text where is_name(it), "must be one line of text, and not blank"

fn is_name(text: Str) -> Bool {
  not text.is_blank() and not text.char_list().any(char => char < ' ' or char.is_unsafe_to_print())
}

pub data Plan {
  tea_a: TeaName,
  tea_b: TeaName,
  limits: Limits,
  lineup: Lineup,
  panel: Panel? = none,
}

// Why a comparison has ended.
pub type Finding = difference | no_difference | out_of_trays

pub type Comparison {
  pub readonly plan: Plan,
  // The cup that was keyed for each tray, in the order of serving.
  pub readonly answers: List<Cup>,
  pub readonly evidence: Evidence,
}
  claim @answers.size <= @plan.lineup.orders.size
  claim @evidence.limits == @plan.limits
  claim @evidence.right == right_among(@plan, @answers)
  claim @evidence.right + @evidence.wrong == @answers.size
  // No answer was taken after the comparison should have stopped.
  claim every count in 0..@answers.size { finding_after(@plan, @answers[..count]) is none }
  // The plan is fixed, and so is each answer once it's given.
  claim every method {
    @plan == old @plan
      and @answers.size >= (old @answers).size
      and @answers[..(old @answers).size] == old @answers
  }

spec fn right_among(plan: Plan, answers: [Cup]) -> Int {
  require answers.size <= plan.lineup.orders.size

  last = answers.last() else return 0
  tray = answers.size - 1
  right_among(plan, answers[..tray]) + Int(last == plan.lineup.orders[tray].odd_cup)
}

// The stopping rule. A limit that's reached on the last tray counts.
spec fn finding_after(plan: Plan, answers: [Cup]) -> Finding? {
  require answers.size <= plan.lineup.orders.size

  right = right_among(plan, answers)
  limit = wald_limit(plan.limits, right, answers.size - right)
  if limit == :upper { return :difference }
  if limit == :lower { return :no_difference }
  if answers.size == plan.lineup.orders.size { :out_of_trays } else { none }
}

pub fn Comparison.new(plan: Plan) -> Comparison {
  claim result.plan == plan and result.answers.is_empty()

  // There's always a first tray to taste.
  claim result.finding() is none

  Comparison { plan, answers: [], evidence: Evidence.new(plan.limits) }
}

// Returns none while the comparison is still open.
pub fn Comparison.finding(self) -> Finding? {
  claim result == finding_after(@plan, @answers)

  match @evidence.limit_reached() {
    some(:upper) => :difference
    some(:lower) => :no_difference
    none => if @answers.size == @plan.lineup.size() { :out_of_trays } else { none }
  }
}

// Returns the tray that's waiting for an answer, or none if the comparison has ended.
pub fn Comparison.next_card(self) -> Card? {
  claim (result is none) == (finding_after(@plan, @answers) is not none)
  claim if result is some(card) { card == @plan.lineup.card(@answers.size) }

  if @finding() is none { @plan.lineup.card(@answers.size) } else { none }
}

// Records the cup that a taster chose from the tray `tasted`. Returns false if that isn't the tray
// that's waiting, as when another screen has answered it.
pub fn Comparison.answer(edit self, tasted: Card, cup: Cup) -> Bool {
  claim result == ((old self).next_card() == tasted)
  claim @answers == if result { old @answers + [cup] } else { old @answers }

  // The answer is scored against the tray that was tasted, which can't be answered again.
  claim if result { tasted.number == @answers.size and @next_card() != tasted }

  if @next_card() != tasted { return false }
  @evidence = @evidence.after(cup == @plan.lineup.orders[@answers.size].odd_cup)
  @answers.push(cup)
  true
}

// Two open comparisons that have reached the same tray of the same codes show the same card,
// whatever their teas, serving orders, limits and answers.
pub proof fn a_card_reveals_nothing(first: Comparison, second: Comparison) {
  require first.plan.lineup.codes == second.plan.lineup.codes
  require first.answers.size == second.answers.size

  claim if first.next_card() is some(card) and second.next_card() is some(other) { card == other }
}
