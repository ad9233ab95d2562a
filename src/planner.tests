import random
import ./amounts { Amount, Amounts }
import ./every_use { least_drawn_and_burned }
import ./fraction { Fraction, larger }
import ./helpers { number }
import ./input
import ./legs { Obstacle }
import ./sketch { Sketch, random_sketch, reserve, sketch_that_keeps_fuel, sketch_with_choices }

test "the reserve is drawn once, and comes home" {
  plan = best_plan(input.parse("capacity 130\nreserve 10\ngoal 230\nstretch 0 230 0.5"), 100)
  expect plan.litres(plan.books.drawn) == number("410")
  expect plan.litres(plan.books.burned) == number("400")
  expect plan.litres(plan.books.tank) == number("10")
  expect plan.books.stocks.all(stock => stock.is_zero())
}

// Makes a traverse of a few loads, with stretches, caches and zones at random.
fn random_text(edit rng: random.Rng) -> Text {
  goal = 1 + rng.below(200)
  var text = "capacity {100 + rng.below(60)}\nreserve {rng.below(60)}/3\ngoal {goal}\n", km = 0
  while km < 240 {
    length = 1 + rng.below(120)
    text.add("stretch {km} {km + length} {1 + rng.below(9)}/{4 + rng.below(4)}\n")
    km += length
  }

  // A zone begins at each multiple of 60 or just after it, and a cache may be at its far end or
  // beyond.
  for block in 0..4 {
    from = 60 * block + rng.below(10)
    to = from + 1 + rng.below(50)
    if rng.below(2) == 0 { text.add("forbid {from} {to}\n") }
    amount = rng.below([60, 400, 5000][rng.below(3)])
    if rng.below(2) == 0 {
      text.add("cache {to + rng.below(60 * block + 61 - to)} {amount}\n")
    }
  }

  text
}

// With such round numbers, depots often fall right on a cache, the base or a zone's edge.
fn text_with_ties(edit rng: random.Rng) -> Text {
  var text = "capacity {[4, 6, 12][rng.below(3)]}\ngoal {1 + rng.below(16)}\nstretch 0 20 1\n"
  var km = rng.below(2)
  while km < 16 {
    next = km + 1 + rng.below(4)
    if rng.below(3) == 0 {
      text.add("forbid {km} {next}\n")
    } else if rng.below(2) == 0 {
      text.add("cache {next} {rng.below(40)}\n")
    }

    km = next + rng.below(2)
  }

  text
}

// What the best plan draws from the base, if there's a plan.
fn cost(traverse: Traverse) -> Fraction? {
  plan = best_plan(traverse, 30) catch _ { return none }
  plan.cost()
}

fn is_no_dearer(traverse: Traverse, than: Traverse) -> Bool {
  other = cost(than) else return true
  cost(traverse) is some(own) and not own.is_above(other)
}

test "the ledger accepts every plan, and no fuel is wasted" {
  var rng = random.new(each(0..1500))
  text = if each(false, true) { random_text(edit rng) } else { text_with_ties(edit rng) }
  plan = best_plan(input.parse(text), 30) catch _ { return }
  books = plan.books
  expect books.tank == books.reserve
  for site, stock in books.stocks { expect stock.compare(books.cached[site]) <= 0 }
}

test "lifting the zones or adding to a cache never costs fuel" {
  var rng = random.new(each(0..300))
  text = random_text(edit rng)
  traverse = input.parse(text)
  expect is_no_dearer(Traverse { ..traverse, forbidden: Zones([]) }, than: traverse)
  for cache in traverse.caches.all {
    more = cache.litres.plus(Fraction(1 + rng.below(50)))
    richer = input.parse(text.replace("cache {cache.km} {cache.litres}", "cache {cache.km} {more}"))
    expect richer.caches.litres_at(cache.km) == more and is_no_dearer(richer, than: traverse)
  }
}

test "a nearer goal never costs more" {
  var rng = random.new(each(0..300))
  traverse = input.parse(random_text(edit rng))
  goal_km = traverse.goal_km.times(Fraction(70 + rng.below(30))).over(Fraction(100))
  expect is_no_dearer(Traverse { ..traverse, goal_km }, than: traverse)
}

test "no plan draws less, where depots may go anywhere outside the zones" {
  var rng = random.new(each(0..1000))
  compare_with_model(random_sketch(edit rng), each(1, 2, 3, 5, 40))
}

test "no plan draws less, where fuel is kept" {
  set_time_limit(120s)
  var rng = random.new(each(0..1000))
  compare_with_model(sketch_that_keeps_fuel(edit rng), each(1, 2, 3, 5, 40))
}

test "what's lacking is delivered, and no more" {
  var rng = random.new(each(0..2000))
  traverse = input.parse(sketch_that_keeps_fuel(edit rng).file())
  plan = best_plan(traverse, each(3, 30)) catch _ { return }
  expect plan.books.tank == plan.books.reserve
  for site, point in plan.points {
    expect not plan.litres(plan.books.stocks[site]).is_above(larger(point.kept, point.cached))
  }
}

test "keeping fuel never saves any" {
  var rng = random.new(each(0..500))
  traverse = input.parse(sketch_that_keeps_fuel(edit rng).file())
  expect is_no_dearer(traverse.keeping_none(), than: traverse)
}

fn compare_with_model(drawn: Sketch, max_loads: Int) {
  usual_steps = drawn.usual_steps()
  plan = best_plan(input.parse(drawn.file()), max_loads) catch _ {
    expect not drawn.has_a_way(usual_steps, max_loads)
    return
  }

  // Where a grid can hold the plan's own depots, the model has to match its cost exactly.
  own_steps = plan.scale.to_int() else Int.max_value()
  is_on_grid = own_steps <= 5 * usual_steps
  steps = if is_on_grid { usual_steps.round_up(own_steps) } else { usual_steps }
  in_steps = plan.cost().minus(Fraction(reserve)).times(Fraction(steps))
  budget = in_steps.round(:ceiling).to_int() else panic("it's small")
  expect not drawn.has_a_way(steps, max_loads, budget - 1)
  if is_on_grid { expect drawn.has_a_way(steps, max_loads, budget) }
}

// With this limit, any work that goes on until the limit stops it never ends.
const no_limit = 4_000_000_000

// Draws a traverse that has a small plan, even without its caches.
fn with_small_plan(edit rng: random.Rng) -> Traverse? {
  traverse = input.parse(random_sketch(edit rng).file())
  _ = best_plan(Traverse { ..traverse, caches: Amounts() }, 20) catch _ { return none }
  traverse
}

test "caches that aren't worth the way change nothing, and take no time" {
  var rng = random.new(each(0..200))
  var traverse = with_small_plan(edit rng) else return
  least = best_plan(traverse, no_limit).cost()

  // Out here, 3 km burn a litre. The small caches would get the tractor out but not back, and the
  // large ones are far out of its reach.
  var km = larger(traverse.route.end_km, traverse.forbidden.all.last()?.to else Fraction(0))
  for (count, apart, amount) in [(rng.below(500), 3, 1), (rng.below(5), 100_000, 1 << 60)] {
    for _ in 0..count {
      km = km.plus(Fraction(apart))
      traverse.caches.add(Amount { km, litres: Fraction(amount) })
    }
  }

  expect best_plan(traverse, no_limit).cost() == least
}

// Fills each cache with as many loads as are allowed.
fn with_full_caches(traverse: Traverse, max_loads: Int) -> Traverse {
  amount = traverse.load().times(Fraction(max_loads))
  var caches = Amounts()
  for cache in traverse.caches.all { caches.add(Amount { km: cache.km, litres: amount }) }
  Traverse { ..traverse, caches }
}

test "fuel that isn't needed changes nothing, and takes no time" {
  var rng = random.new(each(0..1000))
  traverse = input.parse(random_sketch(edit rng).file())

  // None of these traverses has a use for 1,000 loads from a cache.
  plenty = with_full_caches(traverse, 1000)
  endless = with_full_caches(traverse, no_limit)
  plan = best_plan(plenty, 1000) catch obstacle {
    if obstacle is :too_wide(_) {
      expect best_plan(endless, no_limit) fails Obstacle.too_wide(_)
    }

    return
  }

  expect best_plan(endless, no_limit).cost() == plan.cost()
}

fn burned(plan: Plan) -> Fraction { plan.litres(plan.books.burned) }

fn by_snowmobile(lines: Str) -> Plan {
  best_plan(input.parse("capacity 100\nreserve 10\nstretch 0 3000 0.35\n{lines}"), 1000)
}

fn is_as_good(plan: Plan, other: Plan) -> Bool {
  plan.cost() == other.cost()
    and not burned(plan).is_above(burned(other))
    and plan.trip_count() <= other.trip_count()
}

test "a store isn't filled from afar if the cache beside it has plenty" {
  lines = "goal 600\ncache 50 100000\ncache 600 100000\nkeep 60 2000\n"
  expect is_as_good(by_snowmobile(lines), by_snowmobile(lines + "keep 600 99000"))
  plan = by_snowmobile(lines)
  expect plan.cost() == number("27.5")
  expect plan.trip_count() <= 273 and burned(plan).is_below(Fraction(2104))
}

test "one more cache doesn't make the plan worse" {
  lines = "goal 522\nkeep 515 2338\ncache 80 834\ncache 530 49462\n"
  plan = by_snowmobile(lines + "cache 220 35136")
  expect is_as_good(plan, by_snowmobile(lines))
  expect plan.cost() == Fraction(38)
  expect plan.trip_count() <= 163 and burned(plan).is_below(Fraction(1185))
}

test "a small cache at the goal doesn't make a large plan worse" {
  lines = "goal 607\ncache 70 49924\ncache 110 3252\ncache 385 1228\ncache 452 407\n"
    + "keep 232 6736\nkeep 478 77\n"
  expect is_as_good(by_snowmobile(lines + "cache 580 2086"), by_snowmobile(lines))
}

// The plan needn't burn the very least, but it mustn't be wasteful.
fn burns_little_more(plan: Plan, than: Fraction) -> Bool {
  not burned(plan).is_above(than.times(number("1.1")))
}

test "no way that draws as little burns much less, whichever caches it uses and wherever it turns" {
  set_time_limit(120s)
  var rng = random.new(each(0..2000))
  drawn = sketch_with_choices(edit rng)
  ways = drawn.worlds(1, 40).filter_map(world => least_drawn_and_burned(world))
  (drawn_litres, burn) = ways.min() else return

  // The model's depots are a whole number of litres apart, so it may draw more.
  (plan, least) = (best_plan(input.parse(drawn.file()), 40), Fraction(drawn_litres + reserve))
  expect not plan.cost().is_above(least)
  if plan.cost() == least { expect burns_little_more(plan, than: Fraction(burn)) }
}
