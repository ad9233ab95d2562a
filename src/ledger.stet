// Keeps the books while the tractor drives, and refuses any trip that would break a rule. It knows
// nothing of how a plan was found.
//
// Amounts are whole numbers of a unit that the caller chooses.
import big { Integer }

// A place where the tractor may stop.
pub data Site {
  depth: Integer,  // The fuel that it takes to get there from the base.
  allows_depot: Bool,
  kept: Integer,  // The fuel that's to be kept there.
}

// The position of the base among the sites. There's no end to its fuel.
pub const base: Size = 0

// One trip: take on fuel, drive to a site, leave fuel there, and perhaps drive back.
pub data Orders { takes: Integer, to: Size, leaves: Integer, comes_back: Bool }

// What happened on one trip. `sets_out` and `ends` are what was in the tank.
pub data Record { from: Size, orders: Orders, sets_out: Integer, burns: Integer, ends: Integer }

pub type Breach =
  | negative_amount
  | over_capacity
  | into_reserve
  | not_in_depot
  | into_kept_fuel
  | forbidden_depot

pub type Ledger {
  pub readonly capacity: Integer,
  pub readonly reserve: Integer,
  pub readonly sites: List<Site>,
  pub readonly cached: List<Integer>,  // The fuel that lay at each site at the start.
  pub readonly stocks: List<Integer>,  // The fuel that lies there now.
  pub readonly at: Size,
  pub readonly tank: Integer,
  pub readonly drawn: Integer,  // From the base.
  pub readonly burned: Integer,
}
  claim @stocks.size == @sites.size and @cached.size == @sites.size and @at < @sites.size

  // The tractor never carries more than its capacity, or dips into its reserve.
  claim @reserve.value() <= @tank.value() <= @capacity.value()

  // No depot ever owes fuel.
  claim every stock in @stocks { stock.value() >= 0 }

  // No site ever holds less than what's to be kept there, or what it began with if that's less.
  claim every site, stock in @stocks {
    stock.value() >= min(@sites[site].kept.value(), @cached[site].value())
  }

  // Fuel drawn equals fuel burned plus fuel remaining.
  claim @drawn.value() + total(@cached) == @burned.value() + @tank.value() + total(@stocks)

pub spec fn total(amounts: [Integer]) -> Int { amounts.sum(amount => amount.value()) }

// What one way between two sites burns.
pub spec fn Ledger.distance(self, from: Size, to: Size) -> Int {
  require from < @sites.size, to < @sites.size

  (@sites[to].depth.value() - @sites[from].depth.value()).abs()
}

// The tractor starts at the base, having drawn its reserve there.
pub fn Ledger.new(capacity: Integer, reserve: Integer, sites: [Site], cached: [Integer]) -> Ledger {
  require sites.size > 0, cached.size == sites.size, reserve.compare(capacity) <= 0
  claim result.capacity == capacity and result.reserve == reserve and result.sites == sites
  claim result.cached == cached and result.stocks == cached
  claim result.at == base and result.tank == reserve and result.drawn == reserve
  claim result.burned.value() == 0

  if cached.any(amount => is_negative(amount)) { panic("no cache holds less than nothing") }
  Ledger {
    capacity,
    reserve,
    sites,
    cached,
    stocks: cached,
    at: base,
    tank: reserve,
    drawn: reserve,
    burned: Integer.from_int(0),
  }
}

// The total loss of the sites that hold less than at the start.
pub fn Ledger.drawn_from_caches(self) -> Integer {
  claim result.value() == total_fall(@cached, @stocks)

  add_up_falls(@cached, @stocks)
}

// The total gain of the sites that hold more than at the start.
pub fn Ledger.delivered(self) -> Integer {
  claim result.value() == total_fall(@stocks, @cached)

  // Fuel drawn equals fuel burned, delivered and remaining, in the figures that are printed.
  claim @drawn.value() + @drawn_from_caches().value()
    == @burned.value() + result.value() + @tank.value()

  add_up_falls(@stocks, @cached)
}

// How far the amounts fell in all, not counting those that rose.
pub spec fn total_fall(before: [Integer], after: [Integer]) -> Int {
  require before.size == after.size

  range_list(0, before.size).sum(site => max(0, before[site].value() - after[site].value()))
}

fn add_up_falls(before: [Integer], after: [Integer]) -> Integer {
  require before.size == after.size
  claim result.value() == total_fall(before, after)
  claim result.value() - total_fall(after, before) == total(before) - total(after)

  var sum = Integer.from_int(0)
  for site, amount in before {
    fall = amount.sub(after[site])
    if not is_negative(fall) { sum = sum.add(fall) }
  }

  sum
}

// If this fails, the trip may be partly done.
pub fn Ledger.run(edit self, orders: Orders) -> Record {
  require orders.to < @sites.size
  spec from = old @at
  spec takes = orders.takes.value()
  spec leaves = orders.leaves.value()
  spec sets_out = (old @tank).value() + takes
  spec burns = (old self).distance(from, orders.to) * if orders.comes_back { 2 } else { 1 }
  spec ends = sets_out - burns - leaves
  spec stays = (old @stocks)[from].value() - takes
  spec protected = min((old @sites)[from].kept.value(), (old @cached)[from].value())

  claim @capacity == old @capacity and @reserve == old @reserve and @sites == old @sites
  claim @cached == old @cached

  // A trip is allowed if it keeps the rules, and only then.
  claim succeeds
    == (takes >= 0
      and leaves >= 0
      and (leaves == 0 or @sites[orders.to].allows_depot)
      and sets_out <= @capacity.value()
      and ends >= @reserve.value()
      and (from == base or (stays >= 0 and stays >= protected)))

  // The record and the books say what happened.
  claim if succeeds {
    result.from == from
      and result.orders == orders
      and result.sets_out.value() == sets_out
      and result.burns.value() == burns
      and result.ends.value() == ends
  }

  claim if succeeds {
    @at == (if orders.comes_back { from } else { orders.to })
      and @tank.value() == ends
      and @burned.value() == (old @burned).value() + burns
      and @drawn.value() == (old @drawn).value() + (if from == base { takes } else { 0 })
  }

  // A depot holds what was left there, less what was taken.
  claim if succeeds {
    every site in 0..@sites.size {
      @stocks[site].value()
        == (old @stocks)[site].value()
          + (if site == orders.to { leaves } else { 0 })
          - (if site == from and from != base { takes } else { 0 })
    }
  }

  start = @at
  burned_before = @burned
  @take_on(orders.takes)
  loaded = @tank
  @drive(orders.to)
  @leave(orders.leaves)
  if orders.comes_back { @drive(start) }
  Record { from: start, orders, sets_out: loaded, burns: @burned.sub(burned_before), ends: @tank }
}

fn Ledger.take_on(edit self, amount: Integer) {
  if is_negative(amount) { fail Breach.negative_amount }
  tank = @tank.add(amount)
  if tank.compare(@capacity) > 0 { fail Breach.over_capacity }
  if @at == base {
    @drawn = @drawn.add(amount)
  } else {
    rest = @stocks[@at].sub(amount)
    if is_negative(rest) { fail Breach.not_in_depot }
    if rest.compare(@sites[@at].kept) < 0 and rest.compare(@cached[@at]) < 0 {
      fail Breach.into_kept_fuel
    }

    @stocks[@at] = rest
  }

  @tank = tank
}

fn Ledger.drive(edit self, to: Size) {
  require to < @sites.size

  burn = @sites[to].depth.sub(@sites[@at].depth).abs()
  @tank = @tank_without(burn)
  @burned = @burned.add(burn)
  @at = to
}

fn Ledger.leave(edit self, amount: Integer) {
  if is_negative(amount) { fail Breach.negative_amount }
  if not amount.is_zero() and not @sites[@at].allows_depot { fail Breach.forbidden_depot }
  @tank = @tank_without(amount)
  @stocks[@at] = @stocks[@at].add(amount)
}

fn Ledger.tank_without(self, amount: Integer) -> Integer {
  rest = @tank.sub(amount)
  if rest.compare(@reserve) < 0 { fail Breach.into_reserve }
  rest
}

fn is_negative(amount: Integer) -> Bool { amount.compare(Integer.from_int(0)) < 0 }
