// A plan is a list of trips that has been driven through the ledger, from the base to the goal and
// home. Nothing else can make one, and the figures that are printed come from its books.
import big { Integer }
import ./fraction { Fraction }
import ./ledger { Ledger, Orders, Record, Site, base }
import ./traverse { Traverse }
import ./trips { Trip }

// Some trips in a row that went just the same way.
pub data Run { record: Record, times: Int }

pub type Plan {
  // The books count in 1/scale of a litre, which makes every amount in the plan a whole number.
  pub readonly scale: Integer,
  pub readonly books: Ledger,
  pub readonly runs: List<Run>,
}

pub fn Plan.litres(self, units: Integer) -> Fraction { fraction.ratio(units, @scale) }

// Why some trips aren't a plan, besides the ledger's reasons.
pub type Shortfall = missed_goal | not_home

pub fn drive(traverse: Traverse, trips: [Trip]) -> Plan {
  // The books are kept for this tractor, and end with it at home.
  claim if succeeds {
    traverse.capacity.equals(result.books.capacity.value(), result.scale.value())
      and traverse.reserve.equals(result.books.reserve.value(), result.scale.value())
      and result.books.at == base
  }

  depths = site_depths(trips)
  scale = common_scale(traverse, trips)
  sites = depths.map(depth => Site {
    depth: depth.scaled(scale),
    allows_depot: traverse.forbidden.around(traverse.route.km_at(depth)) is none,
  })

  var books = Ledger(traverse.capacity.scaled(scale), traverse.reserve.scaled(scale), sites)
  var runs = List<Run>()
  for trip in trips {
    orders = Orders {
      takes: trip.takes.scaled(scale),
      to: depths.partition_point(depth => depth.is_below(trip.to)),
      leaves: trip.leaves.scaled(scale),
      comes_back: trip.comes_back,
    }

    for _ in 0..trip.times { add_record(edit runs, books.run(orders)) }
  }

  goal = traverse.route.depth_at(traverse.goal_km)
  if runs.all(run => depths[run.record.orders.to].is_below(goal)) { fail Shortfall.missed_goal }
  if books.at != base { fail Shortfall.not_home }
  Plan { scale, books, runs }
}

// Returns the depths of the base and of each stop, in order.
fn site_depths(trips: [Trip]) -> List<Fraction> {
  var depths = trips.map(trip => trip.to)
  depths.push(Fraction(0))
  depths.sort_with((a, b) => a.is_below(b))
  depths.dedup()
  depths
}

fn common_scale(traverse: Traverse, trips: [Trip]) -> Integer {
  var amounts: List<Fraction> = [traverse.capacity, traverse.reserve]
  for trip in trips { amounts.extend([trip.takes, trip.to, trip.leaves]) }
  fraction.common_denominator(amounts)
}

fn add_record(edit runs: List<Run>, take record: Record) {
  if edit runs.last() is some(run) and run.record == record {
    run.times += 1
  } else {
    runs.push(Run { record, times: 1 })
  }
}
