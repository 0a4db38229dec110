fn percent(n: Int) -> Number {
  number.whole(n).divided_by(number.whole(100)) else panic("100")
}

fn schedule() -> List<Bracket> {
  [(10, 10), (20, 30), (45, 60)].map(((rate, threshold)) => Bracket {
    rate: percent(rate),
    threshold: number.whole(threshold),
  })
}

test "the tax is what each unit of the base would pay by itself" {
  var cents = 0
  for base in -5..100 {
    cents += if base > 60 { 45 } else if base > 30 { 20 } else if base > 10 { 10 } else { 0 }
    expect tax(schedule(), number.whole(base)) == percent(cents)
  }
}

test "a base that's on a threshold doesn't reach that bracket" {
  expect slices(schedule(), number.whole(30)).size == 1
  expect "{tax(schedule(), percent(3001))}" == "2.002"
}
