// Wald's sequential probability ratio test, for a choice of one cup in three.
//
// It weighs two accounts of the answers. If everyone is guessing, an answer is right with chance
// 1/3. If a share d of the tasters notice the difference and the rest guess, it's right with chance
// (1 + 2d)/3. The evidence is how many times likelier the answers are under the second account, so
// a right answer multiplies it by 1 + 2d, and a wrong one by 1 - d.
import big { Integer }

pub type Percent = Decimal(1)

// Below 50%, the two limits lie on either side of even odds, where the evidence starts.
pub type Risk = Percent where 0 < it < 50, "must be above 0 and below 50"
pub type Share = Percent where 0 < it < 100, "must be above 0 and below 100"

// 100%, in a Percent's units.
const whole = 1000

pub data Limits {
  // The risk of finding a difference when everyone is guessing.
  alpha: Risk,
  // The risk of ruling out a difference that's there.
  beta: Risk,
  // The share of tasters who would notice a difference that matters.
  noticing: Share,
}

pub type Limit = upper | lower

// The ratio is an exact fraction, because ordinary settings can land exactly on a limit, where
// rounding would decide whether to stop.
pub type Evidence {
  pub readonly limits: Limits,
  pub readonly right: Size,
  pub readonly wrong: Size,
  numerator: Integer,
  denominator: Integer,
}
  claim @numerator.value() == chance_if_different(@limits, @right, @wrong)
  claim @denominator.value() == chance_if_guessing(@right, @wrong)

// The chances of a given series of answers, on a scale that cancels in their ratio.
spec fn chance_if_different(limits: Limits, right: Int, wrong: Int) -> Int {
  (1000 + 2 * limits.noticing.units).power(right) * (1000 - limits.noticing.units).power(wrong)
}

spec fn chance_if_guessing(right: Int, wrong: Int) -> Int { 1000.power(right + wrong) }

// Wald's limits on the ratio are (1 - beta) / alpha and beta / (1 - alpha).
pub spec fn wald_limit(limits: Limits, right: Int, wrong: Int) -> Limit? {
  different = chance_if_different(limits, right, wrong)
  guessing = chance_if_guessing(right, wrong)
  if different * limits.alpha.units >= guessing * (1000 - limits.beta.units) { return :upper }
  if different * (1000 - limits.alpha.units) <= guessing * limits.beta.units { return :lower }
  none
}

pub fn Evidence.new(limits: Limits) -> Evidence {
  claim result.limits == limits and result.right == 0 and result.wrong == 0

  one = Integer.from_int(1)
  Evidence { limits, right: 0, wrong: 0, numerator: one, denominator: one }
}

// Returns the evidence after one more answer.
pub fn Evidence.after(self, is_right: Bool) -> Evidence {
  claim result.limits == @limits
  claim result.right == @right + Int(is_right) and result.wrong == @wrong + Int(not is_right)

  share = @limits.noticing.units
  Evidence {
    limits: @limits,
    right: @right + Int(is_right),
    wrong: @wrong + Int(not is_right),
    numerator: @numerator.mul_int(if is_right { whole + 2 * share } else { whole - share }),
    denominator: @denominator.mul_int(whole),
  }
}

// Returns the limit that the evidence is at or beyond, or none if it's between the two.
pub fn Evidence.limit_reached(self) -> Limit? {
  claim result == wald_limit(@limits, @right, @wrong)

  // Whatever the settings, nothing is found or ruled out unless the answers favor it.
  claim if result == :upper { @numerator.value() > @denominator.value() }
  claim if result == :lower { @numerator.value() < @denominator.value() }

  (alpha, beta) = (@limits.alpha.units, @limits.beta.units)
  if @compare(whole - beta, alpha) >= 0 { return :upper }
  if @compare(beta, whole - alpha) <= 0 { return :lower }
  none
}

// The ratio and its limits as floats, which are only for showing.
pub fn Evidence.ratio(self) -> F64 {
  @numerator.divide_to_float(@denominator)
    else panic("a comparison stops long before this overflows")
}

pub fn Limits.upper_ratio(self) -> F64 { F64(whole - @beta.units) / F64(@alpha.units) }
pub fn Limits.lower_ratio(self) -> F64 { F64(@beta.units) / F64(whole - @alpha.units) }

// Returns the sign of the ratio minus `top` / `bottom`.
fn Evidence.compare(self, top: Int, bottom: Int) -> Int {
  @numerator.mul_int(bottom).compare(@denominator.mul_int(top))
}
