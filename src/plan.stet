// A plan is a list of trips that has been driven through the ledger, from the base to the goal and
// home. Nothing else can make one, and the figures that are printed come from its books.
import big { Integer }
import ./fraction { Fraction }
import ./ledger { Ledger, Orders, Record, Site, base }
import ./logbook { Run, account_for, drive_trip }
import ./traverse { Traverse }
import ./trips { Trip }

pub type Plan {
  // The books count in 1/scale of a litre, which makes every amount in the plan a whole number.
  pub readonly scale: Integer,
  pub readonly books: Ledger,
  pub readonly runs: List<Run>,
}

pub fn Plan.litres(self, units: Integer) -> Fraction { fraction.ratio(units, @scale) }

// The litres that are drawn from the base, including the reserve.
pub fn Plan.cost(self) -> Fraction { @litres(@books.drawn) }

pub fn Plan.trip_count(self) -> Int { @runs.sum(run => run.times) }

// Why some trips aren't a plan, besides the ledger's reasons.
pub type Shortfall = missed_goal | not_home

pub spec fn is_within_limits(record: Record, books: Ledger) -> Bool {
  books.reserve.value() <= record.ends.value() <= record.sets_out.value() <= books.capacity.value()
}

pub fn drive(traverse: Traverse, trips: [Trip]) -> Plan {
  // The books are kept for this tractor, and end with it at home.
  claim if succeeds {
    result.scale.value() > 0
      and traverse.capacity.equals(result.books.capacity.value(), result.scale.value())
      and traverse.reserve.equals(result.books.reserve.value(), result.scale.value())
      and result.books.at == base
  }

  // No trip that's printed sets out over the capacity, or ends in the reserve.
  claim if succeeds {
    every run in result.runs { is_within_limits(run.record, result.books) }
  }

  // The trips that are printed can be driven as they stand, and add up to the books.
  claim if succeeds { account_for(result.runs, result.books) }

  depths = site_depths(traverse, trips)
  scale = common_scale(traverse, trips, depths)
  var books = open_books(traverse, depths, scale)
  var runs = List<Run>()
  for trip in trips {
    invariant account_for(runs, books)

    orders = Orders {
      takes: trip.takes.scaled(scale),
      to: depths.partition_point(depth => depth.is_below(trip.to)),
      leaves: trip.leaves.scaled(scale),
      comes_back: trip.comes_back,
    }

    for _ in 0..trip.times {
      invariant account_for(runs, books)

      drive_trip(edit books, edit runs, orders)
    }
  }

  goal = traverse.route.depth_at(traverse.goal_km)
  if runs.all(run => depths[run.record.orders.to].is_below(goal)) { fail Shortfall.missed_goal }
  if books.at != base { fail Shortfall.not_home }
  proof runs_are_within_limits(runs, books)
  Plan { scale, books, runs }
}

proof fn runs_are_within_limits(runs: [Run], books: Ledger) {
  require logbook.terms_of(books).can_be_driven(runs)
  claim every run in runs { is_within_limits(run.record, books) }

  if runs.size > 0 { runs_are_within_limits(runs[..runs.size - 1], books) }
}

// Returns the depths of the base, the caches and the stops, in order.
fn site_depths(traverse: Traverse, trips: [Trip]) -> List<Fraction> {
  var depths = trips.map(trip => trip.to)
  depths.push(Fraction(0))
  for cache in traverse.caches { depths.push(traverse.route.depth_at(cache.km)) }
  depths.sort_with((a, b) => a.is_below(b))
  depths.dedup()
  depths
}

fn common_scale(traverse: Traverse, trips: [Trip], depths: [Fraction]) -> Integer {
  var amounts: List<Fraction> = [traverse.capacity, traverse.reserve]
  amounts.extend(depths)
  for cache in traverse.caches { amounts.push(cache.amount) }
  for trip in trips { amounts.extend([trip.takes, trip.leaves]) }
  fraction.common_denominator(amounts)
}

fn open_books(traverse: Traverse, depths: [Fraction], scale: Integer) -> Ledger {
  var sites = List<Site>(), cached = List<Integer>()
  for depth in depths {
    km = traverse.route.km_at(depth)
    allows_depot = traverse.forbidden.around(km) is none
    sites.push(Site { depth: depth.scaled(scale), allows_depot })
    cached.push(traverse.cached_at(km).scaled(scale))
  }

  Ledger(traverse.capacity.scaled(scale), traverse.reserve.scaled(scale), sites, cached)
}
