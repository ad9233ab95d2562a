import ./amounts { Amount }
import ./helpers { number }
import ./input
import ./ledger { Breach }

const short_way = "capacity 100.5\nreserve 1/3\ngoal 10\nstretch 0 20 2\n"

fn one_way(takes: Str, to: Str, leaves: Str = "0") -> Trip {
  Trip { takes: number(takes), to: number(to), leaves: number(leaves), comes_back: false }
}

test "the books keep fractions of a litre" {
  plan = drive(input.parse(short_way), [one_way("50", "20", leaves: "1/7"), one_way("0", "0")])
  expect plan.litres(plan.books.drawn) == number("151/3")
  expect plan.litres(plan.books.burned) == number("40")
  expect plan.litres(plan.books.tank) == number("214/21")
  expect plan.litres(plan.books.stocks[1]) == number("1/7")
}

test "trips that go the same way are counted together" {
  shuttle = Trip { ..one_way("41", "20", leaves: "1"), comes_back: true }
  plan = drive(input.parse(short_way), [shuttle, Trip { ..shuttle, times: 3 }])
  expect plan.runs.map(run => run.times) == [4]
  expect plan.litres(plan.books.stocks[1]) == number("4")
}

test "trips that break a rule aren't a plan" {
  traverse = input.parse(short_way)
  expect drive(traverse, []) fails Shortfall.missed_goal
  expect drive(traverse, [one_way("40", "19.99"), one_way("0", "0")]) fails Shortfall.missed_goal
  expect drive(traverse, [one_way("40", "20")]) fails Shortfall.not_home
  expect drive(traverse, [one_way("39.999", "20"), one_way("0", "0")]) fails Breach.into_reserve
  expect drive(traverse, [one_way("100.17", "20"), one_way("0", "0")]) fails Breach.over_capacity
}

test "fuel may be left at the edge of a zone, but not inside it" {
  traverse = input.parse(short_way + "forbid 10 15")
  expect drive(traverse, [one_way("90", "20", leaves: "1"), one_way("0", "0")]) succeeds
  expect drive(traverse, [
    one_way("90", "21", leaves: "1"),
    one_way("0", "0"),
  ]) fails Breach.forbidden_depot
}

test "a cache is counted once, however many trips stop at it" {
  traverse = input.parse(short_way + "cache 10 15\ncache 15 7")
  there = [one_way("25", "20"), one_way("10", "20")]
  expect drive(traverse, there + [one_way("5.01", "0")]) fails Breach.not_in_depot

  plan = drive(traverse, there + [one_way("5", "0")])
  expect plan.points.map(point => "{point.km}: {point.cached}") == ["0: 0", "10: 15", "15: 7"]
}

test "a plan has to leave what's to be kept, even where it never stops" {
  var traverse = input.parse(short_way)
  traverse.kept.add(Amount { km: number("10"), litres: number("1/7") })
  home = one_way("0", "0")
  expect drive(traverse, [one_way("50", "20", leaves: "1/7"), home]) succeeds
  expect drive(traverse, [one_way("50", "20", leaves: "0.14"), home]) fails Shortfall.not_stocked

  traverse.kept.add(Amount { km: number("15"), litres: number("1") })
  expect drive(traverse, [one_way("50", "20", leaves: "5"), home]) fails Shortfall.not_stocked
}
