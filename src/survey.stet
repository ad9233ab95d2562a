// Finds what the traverse says of each place where the tractor stops, and opens the books with it.
import big { Integer }
import ./amounts { Amount }
import ./fraction { Fraction, is_less, is_same }
import ./ledger { Ledger, Site, base }
import ./logbook { Terms, terms_of }
import ./route
import ./traverse { Traverse }

pub data Point {
  km: Fraction,
  depth: Fraction,
  cached: Fraction,
  kept: Fraction,
  allows_depot: Bool,
}

pub spec fn Point.is_true_to(self, traverse: Traverse) -> Bool {
  traverse.route.has_depth(@km, @depth)
    and traverse.caches.hold(@km, @cached)
    and traverse.keeps(@km, @kept)
    and @allows_depot == not traverse.forbidden.forbid(@km)
}

// The points begin at the base, and take in every cache and every place where fuel is kept. No two
// are at the same km, so no cache is counted twice.
pub spec fn is_survey_of(points: [Point], traverse: Traverse) -> Bool {
  opaque
  points.size > 0
    and points[base].km.top() == 0
    and (every point in points { point.is_true_to(traverse) })
    and (every index in 1..points.size { is_less(points[index - 1].km, points[index].km) })
    and take_in(points, traverse.caches.all)
    and take_in_kept(points, traverse)
}

pub spec fn take_in(points: [Point], places: [Amount]) -> Bool {
  every place in places {
    any point in points { is_same(point.km, place.km) }
  }
}

pub spec fn take_in_kept(points: [Point], traverse: Traverse) -> Bool {
  every asked: Amount {
    if traverse.asks_for(asked) {
      any point in points { is_same(point.km, asked.km) }
    }
  }
}

// Returns the base, the caches, the places where fuel is kept, and the stops, which are depths.
pub fn find_points(traverse: Traverse, stops: [Fraction]) -> List<Point> {
  claim is_survey_of(result, traverse)

  at_caches = traverse.caches.all.map(cache => traverse.route.depth_at(cache.km))
  to_keep = traverse.to_keep()
  at_kept = to_keep.map(kept => traverse.route.depth_at(kept.km))
  var wanted = copy at_caches
  wanted.extend(at_kept)
  wanted.extend(stops)
  wanted.push(Fraction(0))
  spec at_base = wanted[wanted.size - 1]
  depths = in_order(wanted)
  points = depths.map(depth => point_at(traverse, depth))
  proof places_follow_depths(traverse, points, depths, traverse.caches.all, at_caches)
  proof places_follow_depths(traverse, points, depths, to_keep, at_kept)
  proof km_follow_depths(traverse, points, depths, at_base)
  points
}

fn point_at(traverse: Traverse, depth: Fraction) -> Point {
  claim result.depth == depth and result.is_true_to(traverse)

  km = traverse.route.km_at(depth)
  cached = traverse.caches.litres_at(km)
  kept = traverse.to_keep_at(km)
  Point { km, depth, cached, kept, allows_depot: traverse.forbidden.around(km) is none }
}

spec fn has_value(numbers: [Fraction], number: Fraction) -> Bool {
  any each in numbers { is_same(each, number) }
}

spec fn is_rising(numbers: [Fraction]) -> Bool {
  every later in 0..numbers.size {
    every earlier in 0..later { is_less(numbers[earlier], numbers[later]) }
  }
}

// Sorts the numbers, and drops the repeats.
fn in_order(numbers: [Fraction]) -> List<Fraction> {
  claim is_rising(result)
  claim every number in numbers { has_value(result, number) }

  var sorted = copy numbers
  sorted.sort_with((a, b) => a.is_below(b))
  var rising = List<Fraction>()
  for index, number in sorted {
    invariant every done in 0..index { has_value(rising, sorted[done]) }

    if rising.last() is some(last) and not last.is_below(number) {
      if number.is_below(last) { panic("they were sorted") }
    } else {
      rising.push(number)
    }
  }

  rising
}

// Whether the books are kept for this tractor and these points, in 1/scale of a litre.
pub spec fn are_terms_for(terms: Terms, traverse: Traverse, points: [Point], scale: Int) -> Bool {
  traverse.capacity.equals(terms.capacity, scale)
    and traverse.reserve.equals(terms.reserve, scale)
    and terms.sites.size == points.size
    and terms.cached.size == points.size
    and every index, point in points {
      point.is_entered_as(terms.sites[index], terms.cached[index], scale)
    }
}

pub spec fn Point.is_entered_as(self, site: Site, cached: Integer, scale: Int) -> Bool {
  opaque
  @depth.equals(site.depth.value(), scale)
    and @cached.equals(cached.value(), scale)
    and @kept.equals(site.kept.value(), scale)
    and site.allows_depot == @allows_depot
}

pub fn open_books(traverse: Traverse, points: [Point], scale: Integer) -> Ledger {
  claim are_terms_for(terms_of(result), traverse, points, scale.value())
  claim logbook.account_for([], result)

  var sites = List<Site>(), cached = List<Integer>()
  for index, point in points {
    invariant sites.size == index and cached.size == index
    invariant every done in 0..index {
      points[done].is_entered_as(sites[done], cached[done], scale.value())
    }

    (depth, kept) = (point.depth.scaled(scale), point.kept.scaled(scale))
    sites.push(Site { depth, allows_depot: point.allows_depot, kept })
    cached.push(point.cached.scaled(scale))
  }

  Ledger(traverse.capacity.scaled(scale), traverse.reserve.scaled(scale), sites, cached)
}

// The points were chosen by their depths. This carries what's known of those over to their km.
proof fn km_follow_depths(
  traverse: Traverse,
  points: [Point],
  depths: [Fraction],
  at_base: Fraction,
) {
  require points.size == depths.size, is_rising(depths)
  require every i, point in points { point.depth == depths[i] and point.is_true_to(traverse) }
  require at_base.top() == 0, has_value(depths, at_base)
  require take_in(points, traverse.caches.all), take_in_kept(points, traverse)
  claim is_survey_of(points, traverse)

  way = traverse.route
  prove points.size > 0 and not is_less(at_base, points[base].depth)
  route.only_base_is_free(way, points[base].km, points[base].depth)
  prove every i in 1..points.size { is_less(points[i - 1].km, points[i].km) } by {
    route.farther_is_deeper(
      way,
      points[i - 1].km,
      points[i - 1].depth,
      points[i].km,
      points[i].depth,
    )
  }
}

// A place whose depth was chosen has a point at its km.
proof fn places_follow_depths(
  traverse: Traverse,
  points: [Point],
  depths: [Fraction],
  places: [Amount],
  at_places: [Fraction],
) {
  require points.size == depths.size, at_places.size == places.size
  require every i, point in points { point.depth == depths[i] and point.is_true_to(traverse) }
  require every i, place in places {
    traverse.route.has_depth(place.km, at_places[i]) and has_value(depths, at_places[i])
  }

  claim take_in(points, places)

  way = traverse.route
  prove every i, place in places {
    any point in points { is_same(point.km, place.km) }
  } by {
    if depths.find_where(depth => is_same(depth, at_places[i])) is some(at) {
      route.farther_is_deeper(way, points[at].km, points[at].depth, place.km, at_places[i])
    }
  }
}
