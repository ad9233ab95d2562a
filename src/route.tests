import ./helpers { number }

type Small = Int where 1 <= it <= 9
type Stretches = List<(Small, Small)> where it.size > 0

test "the depth is what each km burns, added up" (stretches: Stretches) {
  var route = Route()
  for (length, rate) in stretches {
    route.extend(route.end_km.plus(Fraction(length)), Fraction(rate))
  }

  var km = 0, burned = 0
  for (length, rate) in stretches {
    for _ in 0..length {
      expect route.depth_at(Fraction(km)) == Fraction(burned)
      expect route.km_at(Fraction(burned)) == Fraction(km)
      km += 1
      burned += rate
    }
  }
}

test "the last rate goes on past the end" {
  var route = Route()
  route.extend(number("10"), number("1.5"))
  route.extend(number("20"), number("1/3"))
  expect route.depth_at(number("26")) == number("61/3")
  expect route.km_at(number("21")) == number("28")
}
