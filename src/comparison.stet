// One comparison of two teas: what was fixed before it began, and the answers so far.
import unicode { name_key }
import ./evidence { Evidence, Limits, wald_limit }
import ./panel { Panel, TasterName }
import ./rota { Offer, Rota, Turn, is_due, refusal }
import ./trays { Card, Cup, Lineup }

pub type TeaName = Text where is_name(it), "must be one line of text, and not blank"

fn is_name(text: Str) -> Bool {
  not text.is_blank() and not text.char_list().any(char => char < ' ' or char.is_unsafe_to_print())
}

pub data Plan {
  tea_a: TeaName,
  tea_b: TeaName,
  limits: Limits,
  lineup: Lineup,
  panel: Panel? = none,
} where panel?.can_answer(lineup.size()) != false, "has more trays than its panel may answer"

// Why a comparison has ended.
pub type Finding = difference | no_difference | out_of_trays

pub type Comparison {
  pub readonly plan: Plan,
  // The cup that was keyed for each tray that has been weighed, in tray order.
  pub readonly answers: List<Cup>,
  pub readonly evidence: Evidence,
  // With a panel, this has each tray's taster, and every answer, whether or not it's been weighed.
  pub readonly rota: Rota?,
}
  claim @answers.size <= @plan.lineup.orders.size
  claim @evidence.limits == @plan.limits
  claim @evidence.right == right_among(@plan, @answers)
  claim @evidence.right + @evidence.wrong == @answers.size
  claim @rota?.panel == @plan.panel
  claim if @rota is some(rota) { is_weighed_in_order(@plan, @answers, rota.turns) }
  // No answer was weighed after the comparison should have stopped.
  claim every count in 0..@answers.size { finding_after(@plan, @answers[..count]) is none }
  // The plan is fixed, and so is each answer once it's given.
  claim every method {
    @plan == old @plan
      and @answers.size >= (old @answers).size
      and @answers[..(old @answers).size] == old @answers
  }
  claim every method {
    if old @rota is some(before) and @rota is some(after) {
      every tray, turn in before.turns {
        if turn is :answered(_, _) { after.turns.get(tray) == turn }
      }
    }
  }

spec fn right_among(plan: Plan, answers: [Cup]) -> Int {
  require answers.size <= plan.lineup.orders.size

  last = answers.last() else return 0
  tray = answers.size - 1
  right_among(plan, answers[..tray]) + Int(last == plan.lineup.orders[tray].odd_cup)
}

// The stopping rule. A limit that's reached on the last tray counts.
spec fn finding_after(plan: Plan, answers: [Cup]) -> Finding? {
  require answers.size <= plan.lineup.orders.size

  right = right_among(plan, answers)
  limit = wald_limit(plan.limits, right, answers.size - right)
  if limit == :upper { return :difference }
  if limit == :lower { return :no_difference }
  if answers.size == plan.lineup.orders.size { :out_of_trays } else { none }
}

// Answers are weighed in tray order, until one is missing or the comparison ends.
spec fn is_weighed_in_order(plan: Plan, answers: [Cup], turns: [Turn]) -> Bool {
  answers.size <= turns.size
    and turns.size == plan.lineup.orders.size
    and (every tray, cup in answers { turns[tray].cup() == cup })
    and (finding_after(plan, answers) is not none or turns[answers.size].cup() is none)
}

pub fn Comparison.new(plan: Plan) -> Comparison {
  claim result.plan == plan and result.answers.is_empty()
  claim if result.rota is some(rota) {
    every turn in rota.turns { turn is :free }
  }

  // There's always a first tray to taste.
  claim result.finding() is none

  rota = plan.panel.map(panel => Rota.new(panel, plan.lineup.size()))
  Comparison { plan, answers: [], evidence: Evidence.new(plan.limits), rota }
}

// Weighs a panel's saved turns again. Returns none if the plan doesn't allow them.
pub fn Comparison.resume(plan: Plan, turns: List<Turn>) -> Comparison? {
  claim if result is some(resumed) { resumed.plan == plan and resumed.rota?.turns == turns }
  claim every kept: Comparison {
    if kept.plan == plan and kept.rota?.turns == turns { result?.answers == kept.answers }
  }

  if turns.size != plan.lineup.size() { return none }
  rota = try Rota.of(try plan.panel, turns)
  var answers = List<Cup>(), evidence = Evidence.new(plan.limits)
  weigh_waiting(plan, turns, edit answers, edit evidence)
  resumed = Comparison { plan, answers, evidence, rota }
  prove every kept: Comparison {
    if kept.plan == plan and kept.rota?.turns == turns { resumed.answers == kept.answers }
  } by {
    the_turns_settle_what_is_weighed(resumed, kept)
  }

  resumed
}

// Returns none while the comparison is still open.
pub fn Comparison.finding(self) -> Finding? {
  claim result == finding_after(@plan, @answers)

  finding_from(@plan, @evidence)
}

fn finding_from(plan: Plan, evidence: Evidence) -> Finding? {
  match evidence.limit_reached() {
    some(:upper) => :difference
    some(:lower) => :no_difference
    none => if evidence.right + evidence.wrong == plan.lineup.size() { :out_of_trays } else { none }
  }
}

// Returns what the evidence came to after each answer that has been weighed, for showing.
pub fn Comparison.running_ratios(self) -> List<F64> {
  claim result.size == @answers.size

  var ratios = List<F64>(), evidence = Evidence.new(@plan.limits)
  for tray, keyed in @answers {
    evidence = evidence.after(@plan.lineup.orders[tray].is_right(keyed))
    ratios.push(evidence.ratio())
  }

  ratios
}

// Returns the first tray that's waiting for an answer, or none if the comparison has ended.
pub fn Comparison.next_card(self) -> Card? {
  claim (result is none) == (finding_after(@plan, @answers) is not none)
  claim if result is some(card) { card == @plan.lineup.card(@answers.size) }

  if @finding() is none { @plan.lineup.card(@answers.size) } else { none }
}

// Returns the tray that this taster may answer now. Only a panel's tasters have names.
pub fn Comparison.card_for(self, taster: TasterName?) -> Card? {
  claim if @rota is some(rota) and taster is some(name) {
    (result is not none) == (@finding() is none and rota.turns.has(:held(name)))
      and if result is some(card) {
        rota.turns.get(card.number - 1) == :held(name) and is_card_of(card, @plan.lineup, name)
      }
  } else {
    result == if @rota is none and taster is none { @next_card() } else { none }
  }

  rota = @rota else return if taster is none { @next_card() } else { none }
  if @finding() is not none { return none }
  Card { ..@plan.lineup.card(try rota.held_by(try taster)), holder: taster }
}

// Whether the card has this holder, and the codes that the sheet gives for its number.
spec fn is_card_of(card: Card, lineup: Lineup, holder: TasterName) -> Bool {
  1 <= card.number <= lineup.orders.size
    and card.codes == lineup.card(card.number - 1).codes
    and card.holder == holder
}

// Whether this could be what has become of the comparison on `plan` that served the tray `tasted`.
// A panel's trays are answered in any order, so only its plan can tell.
pub fn Comparison.could_have_served(self, plan: Plan, tasted: Card) -> Bool {
  @plan == plan and (@rota is not none or @next_card() == tasted or tasted.number <= @answers.size)
}

// Records the cup that a taster chose from the tray `tasted`. Returns false if they may not answer
// that tray now, as when another screen has answered it, or it has been released.
pub fn Comparison.answer(edit self, tasted: Card, cup: Cup) -> Bool {
  claim result == ((old self).card_for(tasted.holder) == tasted)
  claim if result { adds_answer(old self, self, tasted, cup) } else { self == old self }

  // The tray that was tasted can't be answered again.
  claim if result { @card_for(tasted.holder) != tasted }

  // With a panel, it's only ever the holder's answer, and never one that comes after the end.
  claim if result and old @rota is some(rota) {
    tasted.holder is some(name) and rota.turns.get(tasted.number - 1) == :held(name)
  }

  claim if result { (old self).finding() is none }

  if @card_for(tasted.holder) != tasted { return false }
  if edit @rota is some(rota) and tasted.holder is some(holder) {
    rota.answer(holder, tasted.number - 1, cup)
    weigh_waiting(@plan, rota.turns, edit @answers, edit @evidence)
  } else {
    weigh(@plan, cup, edit @answers, edit @evidence)
  }

  true
}

// Whether `now` is `was` with just this answer added, for the tray that was tasted. With a panel,
// what's weighed follows from the rota.
pub spec fn adds_answer(was: Comparison, now: Comparison, tasted: Card, cup: Cup) -> Bool {
  now.plan == was.plan
    and if tasted.holder is some(name) {
      changes_turn(was, now, tasted.number - 1, :answered(name, cup))
    } else {
      now.rota is none and now.answers == was.answers + [cup] and now.answers.size == tasted.number
    }
}

// Whether `now` has this turn for the tray, and is otherwise on the same plan and rota as `was`.
pub spec fn changes_turn(was: Comparison, now: Comparison, tray: Int, turn: Turn) -> Bool {
  now.plan == was.plan
    and was.rota is some(before)
    and now.rota is some(after)
    and 0 <= tray < before.turns.size
    and after.turns == before.turns.with_item_at(tray, turn)
}

// Scores the cup against the first tray that hasn't been weighed.
fn weigh(plan: Plan, cup: Cup, edit answers: List<Cup>, edit evidence: Evidence) {
  evidence = evidence.after(plan.lineup.orders[answers.size].is_right(cup))
  answers.push(cup)
}

// Weighs each answer that no earlier tray is keeping waiting, and stops if the comparison ends.
fn weigh_waiting(plan: Plan, turns: [Turn], edit answers: List<Cup>, edit evidence: Evidence) {
  proved require turns.size == plan.lineup.orders.size
  proved require is_partly_weighed(plan, turns, answers, evidence)
  claim is_partly_weighed(plan, turns, answers, evidence)
  claim is_weighed_in_order(plan, answers, turns)
  claim (old answers).is_prefix_of(answers)

  while finding_from(plan, evidence) is none and turns[answers.size].cup() is some(cup) {
    invariant is_partly_weighed(plan, turns, answers, evidence)

    weigh(plan, cup, edit answers, edit evidence)
  }
}

// Whether `answers` are the first of the turns' cups, none is past the end, and they've been
// scored.
spec fn is_partly_weighed(plan: Plan, turns: [Turn], answers: [Cup], evidence: Evidence) -> Bool {
  answers.size <= turns.size
    and answers.size <= plan.lineup.orders.size
    and (every tray, cup in answers { turns[tray].cup() == cup })
    and (every count in 0..answers.size { finding_after(plan, answers[..count]) is none })
    and evidence.limits == plan.limits
    and evidence.right == right_among(plan, answers)
    and evidence.right + evidence.wrong == answers.size
}

// Gives the taster the tray that they hold, or else the lowest that's free.
pub fn Comparison.hand_out(edit self, taster: TasterName) -> Offer {
  claim makes_offer(old self, self, taster, result)

  // The tray that's handed out is one that the taster can answer.
  claim if result is :tray(card) { @card_for(taster) == card }

  if @finding() is not none { return :over }
  edit rota = @rota else return :refused(:not_on_panel)
  tray = rota.hand_out(taster) catch reason { return :refused(reason) }
  :tray(Card { ..@plan.lineup.card(tray), holder: taster })
}

// Whether this is the offer that the taster was due, and `now` is `was` with just that tray held.
pub spec fn makes_offer(
  was: Comparison,
  now: Comparison,
  taster: TasterName,
  offer: Offer,
) -> Bool {
  if finding_after(was.plan, was.answers) is not none { return offer is :over and now == was }
  rota = was.rota else return offer == :refused(:not_on_panel) and now == was
  if refusal(rota, taster) is some(reason) { return offer == :refused(reason) and now == was }

  offer is :tray(card)
    and is_card_of(card, was.plan.lineup, taster)
    and is_due(rota.turns, taster, card.number - 1)
    and changes_turn(was, now, card.number - 1, :held(taster))
    and now.answers == was.answers
}

// Why a tray wasn't released.
pub type NotReleased = no_panel | has_ended | unknown_name | holds_nothing

pub NotReleased is Shown {
  fn text(self) -> LogLine {
    match self {
      :no_panel => "that comparison has no panel"
      :has_ended => "that comparison has ended"
      :unknown_name => "nobody on the panel has that name"
      :holds_nothing => "that taster holds no tray"
    }
  }
}

// Frees the tray of the taster who has this name, in any case, and returns its number.
pub fn Comparison.release(edit self, name: Str) -> Int {
  claim succeeds == can_release(old self, name)
  claim if succeeds { releases(old self, self, name, result) } else { self == old self }

  has_ended = @finding() is not none
  edit rota = @rota else fail NotReleased.no_panel
  if has_ended { fail NotReleased.has_ended }
  taster = rota.panel.find(name) else fail NotReleased.unknown_name

  // No other name on the panel matches. Without this step, the proof is slow.
  prove every turn in rota.turns { is_held_by(turn, name) == (turn == :held(taster)) }

  tray = rota.release(taster) else fail NotReleased.holds_nothing
  tray + 1
}

pub spec fn can_release(was: Comparison, name: Str) -> Bool {
  finding_after(was.plan, was.answers) is none
    and was.rota is some(rota)
    and any turn in rota.turns { is_held_by(turn, name) }
}

// Whether `now` is `was` with just the tray of this number freed, which that taster held.
pub spec fn releases(was: Comparison, now: Comparison, name: Str, number: Int) -> Bool {
  changes_turn(was, now, number - 1, :free)
    and was.rota is some(rota)
    and is_held_by(rota.turns[number - 1], name)
    and now.answers == was.answers
}

spec fn is_held_by(turn: Turn, name: Str) -> Bool {
  turn is :held(holder) and name_key(holder) == name_key(name)
}

// Two open comparisons that have reached the same tray of the same codes show the same card,
// whatever their teas, serving orders, limits and answers.
pub proof fn a_card_reveals_nothing(first: Comparison, second: Comparison) {
  require first.plan.lineup.codes == second.plan.lineup.codes
  require first.answers.size == second.answers.size

  claim if first.next_card() is some(card) and second.next_card() is some(other) { card == other }
}

// However the answers arrived, two panels on one plan that have the same turns weigh the same ones.
proof fn the_turns_settle_what_is_weighed(first: Comparison, second: Comparison) {
  require first.plan == second.plan
  require first.rota is some(rota) and second.rota?.turns == rota.turns

  claim first.answers == second.answers

  size = min(first.answers.size, second.answers.size)
  prove first.answers[..size] == second.answers[..size]
}

// Take a panel's comparison, and one with no panel that's given the same answers one by one, in
// tray order, until it ends or comes to a tray with no answer. The two have weighed the same trays,
// and have the same finding.
pub proof fn the_order_of_arrival_changes_nothing(panel: Comparison, in_order: Comparison) {
  require in_order.rota is none
  require in_order.plan.limits == panel.plan.limits and in_order.plan.lineup == panel.plan.lineup
  require panel.rota is some(rota)
    and (every tray, cup in in_order.answers { rota.turns[tray].cup() == cup })
    and (finding_after(in_order.plan, in_order.answers) is not none
      or rota.turns[in_order.answers.size].cup() is none)

  claim panel.answers == in_order.answers and panel.finding() == in_order.finding()

  size = min(panel.answers.size, in_order.answers.size)
  prove panel.answers[..size] == in_order.answers[..size]
}
