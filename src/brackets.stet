// Marginal rates: each applies only to the part of a base that's in its bracket.
import ./number { Number, Ratio }

// A bracket reaches up to the next one's threshold, and the last has no top.
pub data Bracket { rate: Number, threshold: Number }

// The part of a base that's in one bracket.
pub data Slice { from: Number, to: Number, rate: Number }

pub fn Slice.tax(self) -> Number {
  claim result.has_value(@to.ratio().minus(@from.ratio()).times(@rate.ratio()))

  width = @to.minus(@from)
  share = width.times(@rate)
  proof number.product_is_exact(width, @to.ratio().minus(@from.ratio()), @rate, share)
  share
}

// Cuts up the part of the base that's above the first threshold.
pub fn slices(brackets: [Bracket], base: Number) -> List<Slice> {
  // Each slice starts at its own bracket's threshold, which the base exceeds, and has that rate.
  claim result.size <= brackets.size
  claim every i, slice in result {
    slice.from == brackets[i].threshold
      and slice.rate == brackets[i].rate
      and slice.from.is_below(base)
  }

  // **Nothing is taxed twice or left out.** The slices meet end to end, and stop at the base.
  claim result.is_empty() == (brackets.is_empty() or not brackets[0].threshold.is_below(base))
  claim every i, slice in result {
    slice.to == if i + 1 < result.size { result[i + 1].from } else { base }
  }

  claim if result.size < brackets.size { not brackets[result.size].threshold.is_below(base) }

  reached = brackets.find_where(bracket => not bracket.threshold.is_below(base)) else brackets.size
  List.filled_by(reached, i => Slice {
    from: brackets[i].threshold,
    to: if i + 1 < reached { brackets[i + 1].threshold } else { base },
    rate: brackets[i].rate,
  })
}

pub fn tax(brackets: [Bracket], base: Number) -> Number {
  claim result.has_value(owed(brackets, base))

  var total = number.whole(0)
  parts = slices(brackets, base)
  prove parts.size == count_reached(brackets, base)
  for at, slice in parts {
    // The total is the tax on the brackets so far.
    invariant total.has_value(owed_in_first(at, brackets, base))

    share = slice.tax()
    sum = total.plus(share)
    prove total.bottom() > 0 and share.bottom() > 0
    proof number.sum_is_exact(
      total,
      owed_in_first(at, brackets, base),
      share,
      owed_in(at, brackets, base),
      sum,
    )
    total = sum
  }

  total
}

// The exact tax: each bracket's rate on the part of the base that's in it.
pub spec fn owed(brackets: [Bracket], base: Number) -> Ratio {
  owed_in_first(count_reached(brackets, base), brackets, base)
}

spec fn count_reached(brackets: [Bracket], base: Number) -> Int {
  brackets.find_where(bracket => base.excess_over(bracket.threshold) <= 0) else brackets.size
}

spec fn owed_in_first(count: Int, brackets: [Bracket], base: Number) -> Ratio {
  if count <= 0 { return Ratio { top: 0, bottom: 1 } }
  owed_in_first(count - 1, brackets, base).plus(owed_in(count - 1, brackets, base))
}

spec fn owed_in(at: Int, brackets: [Bracket], base: Number) -> Ratio {
  if not (0 <= at < brackets.size) { return Ratio { top: 0, bottom: 1 } }
  is_filled = at + 1 < brackets.size and base.excess_over(brackets[at + 1].threshold) > 0
  top = if is_filled { brackets[at + 1].threshold } else { base }
  top.ratio().minus(brackets[at].threshold.ratio()).times(brackets[at].rate.ratio())
}
