// The route, which has a burn rate for each stretch.
//
// A point on it can be named by its km, or by its *depth*: the litres that it takes to drive there
// from the base. Driving between two points burns the difference of their depths, so the rest of
// the program can work in depths, and forget the stretches.
import ./fraction { Fraction }

// The point where a stretch begins, and the litres that it burns in each km.
type Marker { km: Fraction, depth: Fraction, rate: Fraction }

pub type Route { markers: List<Marker>, pub readonly end_km: Fraction }

pub fn Route.new() -> Route { Route { markers: [], end_km: Fraction(0) } }

// Adds a stretch from the end of the route to `to_km`.
pub fn Route.extend(edit self, to_km: Fraction, rate: Fraction) {
  require to_km.is_above(@end_km), rate.is_positive()

  depth = if @markers.is_empty() { Fraction(0) } else { @depth_at(@end_km) }
  @markers.push(Marker { km: @end_km, depth, rate })
  @end_km = to_km
}

// Past the end of the route, this and `km_at` keep to the last stretch's rate.
pub fn Route.depth_at(self, km: Fraction) -> Fraction {
  marker = @markers[@markers.partition_point(each => not each.km.is_above(km)) - 1]
  marker.depth.plus(km.minus(marker.km).times(marker.rate))
}

pub fn Route.km_at(self, depth: Fraction) -> Fraction {
  marker = @markers[@markers.partition_point(each => not each.depth.is_above(depth)) - 1]
  marker.km.plus(depth.minus(marker.depth).over(marker.rate))
}
