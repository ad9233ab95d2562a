fn units(count: Int) -> Integer { Integer.from_int(count) }

// The tractor holds 100, of which 10 is its reserve. Sites 1 and 2 are 20 and 50 from the base,
// and site 2 allows no depot. The fuel that's cached or kept is at site 1.
fn new_ledger(cached: Int = 0, kept: Int = 0) -> Ledger {
  Ledger(
    units(100),
    units(10),
    [0, 20, 50].map(depth => Site {
      depth: units(depth),
      allows_depot: depth != 50,
      kept: units(if depth == 20 { kept } else { 0 }),
    }),
    [0, cached, 0].map(units),
  )
}

fn shuttle(takes: Int, to: Size, leaves: Int) -> Orders {
  Orders { takes: units(takes), to, leaves: units(leaves), comes_back: true }
}

fn one_way(takes: Int, to: Size) -> Orders { Orders { ..shuttle(takes, to, 0), comes_back: false } }

test "a depot carries the tractor farther, and the books balance" {
  var ledger = new_ledger()
  record = ledger.run(shuttle(90, 1, 50))
  expect (record.sets_out, record.burns, record.ends) == (units(100), units(40), units(10))

  for orders in [one_way(90, 1), shuttle(0, 2, 0), one_way(10, base)] { _ = ledger.run(orders) }
  expect (ledger.drawn, ledger.burned, ledger.tank) == (units(190), units(140), units(10))
  expect ledger.stocks == [units(0), units(40), units(0)]
}

test "one unit too many or too few is refused" {
  var ledger = new_ledger()
  (orders, breach) = each(
    (one_way(91, 1), Breach.over_capacity),
    (one_way(19, 1), Breach.into_reserve),
    (shuttle(90, 1, 51), Breach.into_reserve),
    (Orders { ..one_way(90, 2), leaves: units(1) }, Breach.forbidden_depot),
    (shuttle(90, 1, -1), Breach.negative_amount),
  )

  _ = ledger.run(orders) catch refused {
    expect refused == breach
    return
  }

  expect false
}

test "fuel can't be taken before it's left" {
  var ledger = new_ledger()
  _ = ledger.run(shuttle(45, 1, 5))
  _ = ledger.run(one_way(60, 1))
  expect ledger.run(one_way(6, base)) fails Breach.not_in_depot
}

test "a cache gives what it holds, and no more" {
  var ledger = new_ledger(cached: 30)
  for orders in [one_way(20, 1), one_way(25, base)] { _ = ledger.run(orders) }
  expect ledger.drawn_from_caches() == units(25)

  _ = ledger.run(one_way(50, 1))
  expect ledger.run(one_way(6, base)) fails Breach.not_in_depot
}

test "a cache gives only what's above the fuel to keep" {
  var ledger = new_ledger(cached: 30, kept: 10)
  _ = ledger.run(one_way(50, 1))
  expect ledger.run(one_way(21, base)) fails Breach.into_kept_fuel
  expect ledger.run(one_way(20, base)) succeeds
}

test "a site that lacks fuel gives back what was brought, but not what it began with" {
  var ledger = new_ledger(cached: 5, kept: 60)
  for orders in [shuttle(70, 1, 30), one_way(20, 1)] { _ = ledger.run(orders) }
  expect ledger.run(one_way(31, base)) fails Breach.into_kept_fuel
  expect ledger.run(one_way(30, base)) succeeds
}

test "one site's gain isn't set against another's loss" {
  sites = [0, 20, 30].map(depth => Site { depth: units(depth), allows_depot: true, kept: units(0) })
  var ledger = Ledger(units(100), units(0), sites, [0, 70, 4].map(units))
  for orders in [one_way(20, 1), shuttle(45, 2, 25), one_way(20, base)] { _ = ledger.run(orders) }
  expect (ledger.drawn_from_caches(), ledger.delivered()) == (units(65), units(25))
}
