// A plan is a list of trips that has been driven through the ledger, from the base to the goal and
// home. Nothing else can make one, and the figures that are printed come from its books.
import big { Integer }
import ./amounts { Amount }
import ./fraction { Fraction, is_less, is_same }
import ./ledger { Ledger, Orders, Record, base }
import ./logbook { Run, account_for, drive_trip, terms_of }
import ./survey { Point }
import ./traverse { Traverse }
import ./trips { Trip }

pub type Plan {
  // The books count in 1/scale of a litre, which makes every amount in the plan a whole number.
  pub readonly scale: Integer,
  pub readonly points: List<Point>,  // One for each site in the books.
  pub readonly books: Ledger,
  pub readonly runs: List<Run>,
}

pub fn Plan.litres(self, units: Integer) -> Fraction { fraction.ratio(units, @scale) }

// The litres that are drawn from the base, including the reserve.
pub fn Plan.cost(self) -> Fraction {
  claim result.equals(@books.drawn.value(), @scale.value())

  @litres(@books.drawn)
}

pub fn Plan.trip_count(self) -> Int { @runs.sum(run => run.times) }

// Why some trips aren't a plan, besides the ledger's reasons.
pub type Shortfall = missed_goal | not_home | not_stocked

pub spec fn is_within_limits(record: Record, books: Ledger) -> Bool {
  books.reserve.value() <= record.ends.value() <= record.sets_out.value() <= books.capacity.value()
}

// Rules 1 to 6, 12 and 13 of NOTES.md.
pub spec fn Plan.is_for(self, traverse: Traverse) -> Bool {
  // Each site's depth, its cache and whether it allows a depot are those of the traverse.
  has_true_sites = @scale.value() > 0
    and survey.is_survey_of(@points, traverse)
    and survey.are_terms_for(terms_of(@books), traverse, @points, @scale.value())

  has_true_sites
    and account_for(@runs, @books)
    and (any run in @runs { gets_to(run, @points, traverse.goal_km) })
    and @books.at == base
    and is_stocked(@books)
}

pub spec fn is_stocked(books: Ledger) -> Bool {
  every index, site in books.sites { books.stocks[index].value() >= site.kept.value() }
}

pub spec fn Plan.leaves_at_least(self, kept: Amount) -> Bool {
  any site, point in @points {
    is_same(point.km, kept.km)
      and @books.stocks.get(site) is some(stock)
      and stock.value() * kept.litres.bottom() >= kept.litres.top() * @scale.value()
  }
}

pub spec fn gets_to(run: Run, points: [Point], km: Fraction) -> Bool {
  points.get(run.record.orders.to) is some(point) and not is_less(point.km, km)
}

pub fn drive(traverse: Traverse, trips: [Trip]) -> Plan {
  // The books are kept for this tractor, and end with it at home.
  claim if succeeds {
    result.scale.value() > 0
      and traverse.capacity.equals(result.books.capacity.value(), result.scale.value())
      and traverse.reserve.equals(result.books.reserve.value(), result.scale.value())
      and result.books.at == base
  }

  // No trip that's printed sets out over the capacity, or ends in the reserve.
  claim if succeeds {
    every run in result.runs { is_within_limits(run.record, result.books) }
  }

  claim if succeeds { result.is_for(traverse) }

  points = survey.find_points(traverse, trips.map(trip => trip.to))
  scale = common_scale(traverse, trips, points)
  var books = survey.open_books(traverse, points, scale)
  spec terms = terms_of(books)
  var runs = List<Run>()
  for trip in trips {
    // The runs so far explain the books, whose terms are still those that were surveyed.
    invariant account_for(runs, books) and terms_of(books) == terms

    orders = Orders {
      takes: trip.takes.scaled(scale),
      to: points.partition_point(point => point.depth.is_below(trip.to)),
      leaves: trip.leaves.scaled(scale),
      comes_back: trip.comes_back,
    }

    for _ in 0..trip.times {
      // That holds after each single trip too.
      invariant account_for(runs, books) and terms_of(books) == terms

      drive_trip(edit books, edit runs, orders)
    }
  }

  if runs.all(run => points[run.record.orders.to].km.is_below(traverse.goal_km)) {
    fail Shortfall.missed_goal
  }

  if books.at != base { fail Shortfall.not_home }
  check_stocks(books)
  proof runs_are_within_limits(runs, books)
  Plan { scale, points, books, runs }
}

fn check_stocks(books: Ledger) {
  claim succeeds == is_stocked(books)

  for index, site in books.sites {
    if books.stocks[index].compare(site.kept) < 0 { fail Shortfall.not_stocked }
  }
}

// No place is left with fewer litres than the traverse asks to keep there.
pub proof fn no_place_is_short(plan: Plan, traverse: Traverse, kept: Amount) {
  require plan.is_for(traverse), traverse.asks_for(kept)
  claim plan.leaves_at_least(kept)

  if plan.points.find_where(point => is_same(point.km, kept.km)) is some(site) {
    (point, books, scale) = (plan.points[site], plan.books, plan.scale.value())
    prove point.is_true_to(traverse)
    prove not is_less(point.kept, kept.litres)
    prove point.kept.equals(books.sites[site].kept.value(), scale)
    is_enough_for_less(books.stocks[site].value(), scale, point.kept, kept.litres)
  }
}

proof fn is_enough_for_less(units: Int, scale: Int, more: Fraction, less: Fraction) {
  require scale > 0, not is_less(more, less), units * more.bottom() >= more.top() * scale
  claim units * less.bottom() >= less.top() * scale
}

proof fn runs_are_within_limits(runs: [Run], books: Ledger) {
  require terms_of(books).can_be_driven(runs)
  claim every run in runs { is_within_limits(run.record, books) }

  if runs.size > 0 { runs_are_within_limits(runs[..runs.size - 1], books) }
}

fn common_scale(traverse: Traverse, trips: [Trip], points: [Point]) -> Integer {
  var amounts: List<Fraction> = [traverse.capacity, traverse.reserve]
  for point in points { amounts.extend([point.depth, point.cached, point.kept]) }
  for trip in trips { amounts.extend([trip.takes, trip.leaves]) }
  fraction.common_denominator(amounts)
}
