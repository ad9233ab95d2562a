// The route, which has a burn rate for each stretch.
//
// A point on it can be named by its km, or by its *depth*: the litres that it takes to drive there
// from the base. Driving between two points burns the difference of their depths, so the rest of
// the program can work in depths, and forget the stretches.
part proofs/route

import ./fraction { Fraction, is_less, is_same }

// The point where a stretch begins, and the litres that it burns in each km.
pub data Marker { km: Fraction, depth: Fraction, rate: Fraction }

// The numerator of `a - b`, over the product of their denominators.
pub spec fn gap(a: Fraction, b: Fraction) -> Int { a.top() * b.bottom() - b.top() * a.bottom() }

// Whether `depth - @depth = (km - @km) × @rate`.
pub spec fn Marker.leads_to(self, km: Fraction, depth: Fraction) -> Bool {
  opaque
  gap(depth, @depth) * km.bottom() * @km.bottom() * @rate.bottom()
    == gap(km, @km) * @rate.top() * depth.bottom() * @depth.bottom()
}

fn Marker.depth_at(self, km: Fraction) -> Fraction {
  claim @leads_to(km, result)

  length = km.minus(@km)
  burn = length.times(@rate)
  depth = @depth.plus(burn)
  proof burns_its_length(self, km, depth, length, burn)
  depth
}

fn Marker.km_at(self, depth: Fraction) -> Fraction {
  claim @leads_to(result, depth)

  burn = depth.minus(@depth)
  length = burn.over(@rate)
  km = @km.plus(length)
  proof burns_its_length(self, km, depth, length, burn)
  km
}

pub type Route { pub readonly markers: List<Marker>, pub readonly end_km: Fraction }
  claim if @markers.first() is some(first) {
    first.km.top() == 0 and first.depth.top() == 0
  } else {
    @end_km.top() == 0
  }
  claim every marker in @markers { marker.rate.top() > 0 and is_less(marker.km, @end_km) }

  // A marker's depth is what the stretches before it burn.
  claim every i in 1..@markers.size { @markers[i - 1].leads_to(@markers[i].km, @markers[i].depth) }
  claim every j, later in @markers {
    every i in 0..j {
      is_less(@markers[i].km, later.km) and is_less(@markers[i].depth, later.depth)
    }
  }

// The last stretch is taken to go on past the end of the route.
pub spec fn Route.is_in_stretch(self, km: Fraction, index: Int) -> Bool {
  0 <= index < @markers.size
    and not is_less(km, @markers[index].km)
    and (index == @markers.size - 1 or is_less(km, @markers[index + 1].km))
}

// Whether it takes `depth` litres to drive from the base to that km.
pub spec fn Route.has_depth(self, km: Fraction, depth: Fraction) -> Bool {
  opaque
  any index, marker in @markers { @is_in_stretch(km, index) and marker.leads_to(km, depth) }
}

pub spec fn Route.end_of(self, index: Int) -> Fraction { @markers.get(index + 1)?.km else @end_km }

pub spec fn Route.has_stretch(self, from: Fraction, to: Fraction, rate: Fraction) -> Bool {
  opaque
  any index, marker in @markers {
    is_same(marker.km, from) and @end_of(index) == to and marker.rate == rate
  }
}

pub fn Route.new() -> Route {
  claim result.markers.is_empty()

  Route { markers: [], end_km: Fraction(0) }
}

// Adds a stretch from the end of the route to `to_km`.
pub fn Route.extend(edit self, to_km: Fraction, rate: Fraction) {
  require to_km.is_above(@end_km), rate.is_positive()
  claim @end_km == to_km
  claim @markers.last() is some(added)
    and added.km == old @end_km
    and added.rate == rate
    and @markers == old @markers + [added]
  claim @has_stretch(old @end_km, to_km, rate)

  var depth = Fraction(0)
  if @markers.last() is some(last) {
    depth = last.depth_at(@end_km)
    proof stretch_keeps_order(last, last.km, last.depth, @end_km, depth)
  }

  @markers.push(Marker { km: @end_km, depth, rate })
  @end_km = to_km
}

pub fn Route.depth_at(self, km: Fraction) -> Fraction {
  claim @has_depth(km, result)

  next = @markers.partition_point(each => not each.km.is_above(km))
  marker = @markers[next - 1]
  prove next == @markers.size or is_less(km, @markers[next].km)
  marker.depth_at(km)
}

pub fn Route.km_at(self, depth: Fraction) -> Fraction {
  claim @has_depth(result, depth)

  next = @markers.partition_point(each => not each.depth.is_above(depth))
  marker = @markers[next - 1]
  prove next == @markers.size or is_less(depth, @markers[next].depth)
  km = marker.km_at(depth)
  prove @is_in_stretch(km, next - 1) by {
    stretch_keeps_order(marker, km, depth, marker.km, marker.depth)
    if next < @markers.size {
      stretch_keeps_order(marker, km, depth, @markers[next].km, @markers[next].depth)
    }
  }

  km
}

// Going farther always burns more. So a km has only one depth, and a depth only one km.
pub proof fn farther_is_deeper(
  route: Route,
  km: Fraction,
  depth: Fraction,
  other_km: Fraction,
  other_depth: Fraction,
) {
  require route.has_depth(km, depth), route.has_depth(other_km, other_depth)
  claim is_less(km, other_km) == is_less(depth, other_depth)

  prove every i, marker in route.markers {
    every j, other in route.markers {
      if route.is_in_stretch(km, i)
          and marker.leads_to(km, depth)
          and route.is_in_stretch(other_km, j)
          and other.leads_to(other_km, other_depth) {
        is_less(km, other_km) == is_less(depth, other_depth)
      }
    }
  } by {
    depth_is_in_stretch(route, i, km, depth)
    depth_is_in_stretch(route, j, other_km, other_depth)
    if i == j {
      stretch_keeps_order(marker, km, depth, other_km, other_depth)
    }
  }
}

pub proof fn only_base_is_free(route: Route, km: Fraction, depth: Fraction) {
  require route.has_depth(km, depth), depth.top() <= 0
  claim km.top() == 0

  first = route.markers[0]
  farther_is_deeper(route, first.km, first.depth, km, depth)
  prove not is_less(km, first.km)
  prove not is_less(first.depth, depth)
}
