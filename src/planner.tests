import ./helpers { number }
import ./input

test "the reserve is drawn once, and comes home" {
  plan = best_plan(input.parse("capacity 130\nreserve 10\ngoal 230\nstretch 0 230 0.5"), 100)
  expect plan.litres(plan.books.drawn) == number("410")
  expect plan.litres(plan.books.burned) == number("400")
  expect plan.litres(plan.books.tank) == number("10")
  expect plan.books.stocks.all(stock => stock.is_zero())
}
