// The model's own exact arithmetic. It calls none of the server's code.
import big { Integer }

// It's in lowest terms, and `bottom` is positive.
pub type Ratio { top: Integer, bottom: Integer }

fn reduced(top: Integer, bottom: Integer) -> Ratio {
  var common = bottom.abs(), rest = top.abs()
  while common.div_rem_floor(rest) is some(division) {
    common = replace(edit rest, division.remainder)
  }

  divisor = common.mul_int(bottom.sign())
  Ratio { top: floor_of(top, divisor), bottom: floor_of(bottom, divisor) }
}

fn floor_of(top: Integer, bottom: Integer) -> Integer {
  top.div_rem_floor(bottom)?.quotient else panic("bottom isn't 0")
}

pub fn ratio(top: Int, bottom: Int = 1) -> Ratio {
  reduced(Integer.from_int(top), Integer.from_int(bottom))
}

pub fn sum(a: Ratio, b: Ratio) -> Ratio {
  reduced(a.top.mul(b.bottom).add(b.top.mul(a.bottom)), a.bottom.mul(b.bottom))
}

pub fn product(a: Ratio, b: Ratio) -> Ratio { reduced(a.top.mul(b.top), a.bottom.mul(b.bottom)) }
pub fn quotient(a: Ratio, b: Ratio) -> Ratio { reduced(a.top.mul(b.bottom), a.bottom.mul(b.top)) }
pub fn difference(a: Ratio, b: Ratio) -> Ratio { sum(a, product(b, ratio(-1))) }
pub fn order(a: Ratio, b: Ratio) -> Int { difference(a, b).top.sign() }

pub fn larger(a: Ratio, b: Ratio) -> Ratio {
  if order(a, b) > 0 { a } else { b }
}

// Chooses between the multiples of `step` on either side.
pub fn rounded(a: Ratio, step: Ratio, mode: Str) -> Ratio {
  steps = quotient(a, step)
  count = floor_of(steps.top, steps.bottom)
  below = product(reduced(count, Integer.from_int(1)), step)
  if below == a { return a }
  above = sum(below, step)
  is_positive = a.top.sign() > 0
  past_half = order(difference(a, below), difference(above, a))
  goes_up = match mode {
    "ceiling" => true
    "floor" => false
    "up" => is_positive
    "down" => not is_positive
    _ if past_half != 0 => past_half > 0
    "half_up" => is_positive
    "half_down" => not is_positive
    else => count.magnitude.is_odd()
  }

  if goes_up { above } else { below }
}

// A decimal by long division, or a fraction if that doesn't end.
pub fn Ratio.text(self) -> Text {
  size = @top.abs()
  var text = "{floor_of(size, @bottom)}", rest = size.sub(floor_of(size, @bottom).mul(@bottom))
  for place in 0..@bottom.magnitude.bit_length() {
    if rest.is_zero() { break }
    digit = floor_of(rest.mul_int(10), @bottom)
    text.add("{if place == 0 { "." } else { "" }}{digit}")
    rest = rest.mul_int(10).sub(digit.mul(@bottom))
  }

  if not rest.is_zero() { "{@top}/{@bottom}" } else if @top.negative { "-{text}" } else { text }
}
