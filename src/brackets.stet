// Marginal rates: each applies only to the part of a base that's in its bracket.
import ./number { Number }

// A bracket reaches up to the next one's threshold, and the last has no top.
pub data Bracket { rate: Number, threshold: Number }

// The part of a base that's in one bracket.
pub data Slice { from: Number, to: Number, rate: Number }

pub fn Slice.tax(self) -> Number { @to.minus(@from).times(@rate) }

// Cuts up the part of the base that's above the first threshold.
pub fn slices(brackets: [Bracket], base: Number) -> List<Slice> {
  // Each slice starts at its own bracket's threshold, which the base exceeds, and has that rate.
  claim result.size <= brackets.size
  claim every i, slice in result {
    slice.from == brackets[i].threshold
      and slice.rate == brackets[i].rate
      and slice.from.is_below(base)
  }

  // **Nothing is taxed twice or left out.** The slices meet end to end, and stop at the base.
  claim result.is_empty() == (brackets.is_empty() or not brackets[0].threshold.is_below(base))
  claim every i, slice in result {
    slice.to == if i + 1 < result.size { result[i + 1].from } else { base }
  }

  claim if result.size < brackets.size { not brackets[result.size].threshold.is_below(base) }

  reached = brackets.find_where(bracket => not bracket.threshold.is_below(base)) else brackets.size
  List.filled_by(reached, i => Slice {
    from: brackets[i].threshold,
    to: if i + 1 < reached { brackets[i + 1].threshold } else { base },
    rate: brackets[i].rate,
  })
}

pub fn tax(brackets: [Bracket], base: Number) -> Number {
  var total = number.whole(0)
  for slice in slices(brackets, base) { total = total.plus(slice.tax()) }

  total
}
