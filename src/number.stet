// Exact fractions. Nothing here rounds, apart from `round`.
import big { Integer }

const one: Integer = Integer.from_int(1)
const ten: Integer = Integer.from_int(10)

// A fraction's numerator and denominator may each have this many digits. Without a limit, a draft
// that squares an amount forty times would use all of the server's memory.
pub const max_digits = 200
const too_large: Integer = ten.pow(max_digits)

// No number within `max_digits` is written longer than this.
const max_text_size = 1_000

// It's kept in lowest terms, but that's only tested. So compare values by `equals`, and not `==`.
pub type Number { numerator: Integer, denominator: Integer }
  claim @denominator.value() > 0

pub spec fn Number.top(self) -> Int { @numerator.value() }
pub spec fn Number.bottom(self) -> Int { @denominator.value() }

// Whether the number is exactly `top / bottom`.
pub spec fn Number.is_exactly(self, top: Int, bottom: Int) -> Bool {
  @top() * bottom == top * @bottom()
}

pub fn whole(n: Int) -> Number {
  claim result.top() == n and result.bottom() == 1

  Number { numerator: Integer.from_int(n), denominator: Integer.from_int(1) }
}

fn fraction(top: Integer, bottom: Integer) -> Number {
  proved require bottom.value() > 0
  claim result.is_exactly(top.value(), bottom.value())

  common = top.magnitude.gcd(bottom.magnitude).to_integer()
  Number { numerator: exact_quotient(top, common), denominator: exact_quotient(bottom, common) }
}

// The library's gcd isn't proved, so this checks that it divides.
fn exact_quotient(n: Integer, divisor: Integer) -> Integer {
  claim result.value() * divisor.value() == n.value()

  division = n.div_rem_floor(divisor) else panic("a denominator's divisor isn't 0")
  if not division.remainder.is_zero() { panic("a common divisor leaves no remainder") }
  take division.quotient
}

// ## Arithmetic

pub fn Number.plus(self, other: Number) -> Number {
  claim result.is_exactly(
    @top() * other.bottom() + other.top() * @bottom(),
    @bottom() * other.bottom(),
  )

  top = @numerator.mul(other.denominator).add(other.numerator.mul(@denominator))
  fraction(top, @denominator.mul(other.denominator))
}

pub fn Number.minus(self, other: Number) -> Number {
  claim result.is_exactly(
    @top() * other.bottom() - other.top() * @bottom(),
    @bottom() * other.bottom(),
  )

  @plus(other.negated())
}

pub fn Number.negated(self) -> Number {
  claim result.top() == -@top() and result.bottom() == @bottom()

  Number { numerator: @numerator.neg(), denominator: @denominator }
}

pub fn Number.times(self, other: Number) -> Number {
  claim result.is_exactly(@top() * other.top(), @bottom() * other.bottom())

  fraction(@numerator.mul(other.numerator), @denominator.mul(other.denominator))
}

pub fn Number.divided_by(self, other: Number) -> Number? {
  claim (result is none) == (other.top() == 0)
  claim if result is some(quotient) {
    quotient.is_exactly(@top() * other.bottom(), @bottom() * other.top())
  }

  if other.is_zero() { return none }
  top = @numerator.mul(other.denominator)
  bottom = @denominator.mul(other.numerator)
  if bottom.negative { fraction(top.neg(), bottom.neg()) } else { fraction(top, bottom) }
}

// Returns a multiple of `step`, which has to be positive.
pub fn Number.round(self, step: Number, mode: Round) -> Number {
  require step.is_positive()

  claim @rounds_to(result, step, mode)

  steps = @numerator.mul(step.denominator).div_rounded(@denominator.mul(step.numerator), mode)
    else panic("the step isn't 0")
  fraction(steps.mul(step.numerator), step.denominator)
}

// Whether `rounded` is the step times the count of steps, rounded as the mode says.
pub spec fn Number.rounds_to(self, rounded: Number, step: Number, mode: Round) -> Bool {
  step.top() > 0 and any count: Integer {
    big.is_rounded_quotient(count.value(), @top() * step.bottom(), @bottom() * step.top(), mode)
      and rounded.is_exactly(count.value() * step.top(), step.bottom())
  }
}

// ## Arithmetic for claims

// A fraction that's never reduced, so that its arithmetic is plainly right.
pub spec data Ratio { top: Int, bottom: Int }

pub spec fn Number.ratio(self) -> Ratio { Ratio { top: @top(), bottom: @bottom() } }

pub spec fn Number.has_value(self, ratio: Ratio) -> Bool {
  ratio.bottom > 0 and @is_exactly(ratio.top, ratio.bottom)
}

pub spec fn Ratio.plus(self, other: Ratio) -> Ratio {
  Ratio { top: @top * other.bottom + other.top * @bottom, bottom: @bottom * other.bottom }
}

pub spec fn Ratio.minus(self, other: Ratio) -> Ratio {
  Ratio { top: @top * other.bottom - other.top * @bottom, bottom: @bottom * other.bottom }
}

pub spec fn Ratio.times(self, other: Ratio) -> Ratio {
  Ratio { top: @top * other.top, bottom: @bottom * other.bottom }
}

// It has the sign of `self - other`.
pub spec fn Number.excess_over(self, other: Number) -> Int {
  @top() * other.bottom() - other.top() * @bottom()
}

// Reducing the operands first makes no difference to a sum or a product.
pub proof fn sum_is_exact(a: Number, x: Ratio, b: Number, y: Ratio, sum: Number) {
  require a.has_value(x), b.has_value(y), sum.has_value(a.ratio().plus(b.ratio()))
  claim sum.has_value(x.plus(y))
}

pub proof fn adding_is_exact(a: Number, x: Ratio, added: Ratio, sum: Number) {
  require a.has_value(x), sum.has_value(a.ratio().plus(added))
  claim sum.has_value(x.plus(added))
}

pub proof fn product_is_exact(a: Number, x: Ratio, b: Number, product: Number) {
  require a.has_value(x), product.has_value(a.ratio().times(b.ratio()))
  claim product.has_value(x.times(b.ratio()))
}

// ## Comparing

pub fn Number.is_zero(self) -> Bool {
  claim result == (@top() == 0)

  @numerator.is_zero()
}

pub fn Number.is_positive(self) -> Bool {
  claim result == (@top() > 0)

  not @numerator.negative and not @is_zero()
}

pub fn Number.is_below(self, other: Number) -> Bool {
  claim result == (@top() * other.bottom() < other.top() * @bottom())

  @numerator.mul(other.denominator).compare(other.numerator.mul(@denominator)) < 0
}

pub fn Number.equals(self, other: Number) -> Bool {
  claim result == (@top() * other.bottom() == other.top() * @bottom())

  @numerator.mul(other.denominator).compare(other.numerator.mul(@denominator)) == 0
}

pub fn Number.is_too_large(self) -> Bool {
  @numerator.magnitude.compare(too_large.magnitude) >= 0 or @denominator.compare(too_large) >= 0
}

// ## Text

// Reads what `text` writes: "12", "-0.35" or "1/3". Returns none for anything else, or for a
// number that's too large.
pub fn parse(text: Str) -> Number? {
  if text.size > max_text_size { return none }
  size = try parse_unsigned(text.trim_prefix("-"))
  if size.is_too_large() { return none }
  if text.starts_with("-") { size.negated() } else { size }
}

fn parse_unsigned(text: Str) -> Number? {
  if text.cut('/') is (top, some(bottom)) {
    return (try parse_digits(top)).divided_by(try parse_digits(bottom))
  }

  (units, some(places)) = text.cut('.') else return parse_digits(text)
  if units.is_empty() or places.is_empty() { return none }
  scale = Number { numerator: ten.pow(places.size), denominator: Integer.from_int(1) }
  (try parse_digits("{units}{places}")).divided_by(scale)
}

fn parse_digits(text: Str) -> Number? {
  numerator = (try big.Nat.parse_decimal(text)).to_integer()
  Number { numerator, denominator: Integer.from_int(1) }
}

// A decimal if one is exact, and otherwise a fraction.
pub Number is Shown {
  fn text(self) -> Text {
    if @denominator == one { return @numerator.decimal() }

    // If any power of ten is a multiple of the denominator, this one is.
    places = @denominator.magnitude.bit_length()
    scaled = @numerator.abs().mul(ten.pow(places)).div_rem_floor(@denominator)
      else panic("a denominator isn't 0")
    if not scaled.remainder.is_zero() { return "{@numerator}/{@denominator}" }

    digits = scaled.quotient.decimal().pad_start(places + 1, '0')
    point = digits.size - places
    sign = if @numerator.negative { "-" } else { "" }
    decimals = digits[point..]
    last = decimals.bytes.find_last_where(digit => digit != '0') else panic("it isn't whole")
    "{sign}{digits[..point]}.{decimals[..last + 1]}"
  }
}
