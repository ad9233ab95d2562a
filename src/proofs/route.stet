// The algebra behind the route's claims.
part of route

proof fn depth_is_in_stretch(route: Route, index: Int, km: Fraction, depth: Fraction) {
  require route.is_in_stretch(km, index), route.markers[index].leads_to(km, depth)
  claim not is_less(depth, route.markers[index].depth)
  claim if route.markers.get(index + 1) is some(next) { is_less(depth, next.depth) }

  marker = route.markers[index]
  stretch_keeps_order(marker, km, depth, marker.km, marker.depth)
}

proof fn stretch_keeps_order(
  marker: Marker,
  km: Fraction,
  depth: Fraction,
  other_km: Fraction,
  other_depth: Fraction,
) {
  require marker.rate.top() > 0, marker.leads_to(km, depth), marker.leads_to(other_km, other_depth)
  claim is_less(km, other_km) == is_less(depth, other_depth)

  below = km.bottom() * other_km.bottom() * marker.rate.bottom()
  above = marker.rate.top() * depth.bottom() * other_depth.bottom()

  // Bring the two points' equations to one denominator, and take one from the other.
  multiply(
    gap(depth, marker.depth) * km.bottom() * marker.km.bottom() * marker.rate.bottom(),
    gap(km, marker.km) * marker.rate.top() * depth.bottom() * marker.depth.bottom(),
    other_km.bottom() * other_depth.bottom(),
  )
  multiply(
    gap(other_depth, marker.depth) * other_km.bottom() * marker.km.bottom() * marker.rate.bottom(),
    gap(other_km, marker.km) * marker.rate.top() * other_depth.bottom() * marker.depth.bottom(),
    km.bottom() * depth.bottom(),
  )
  cancel(
    gap(depth, other_depth) * below,
    gap(km, other_km) * above,
    marker.km.bottom() * marker.depth.bottom(),
  )
  same_sign(gap(depth, other_depth), below, gap(km, other_km), above)
}

proof fn same_sign(a: Int, a_factor: Int, b: Int, b_factor: Int) {
  require a * a_factor == b * b_factor, a_factor > 0, b_factor > 0
  claim (a < 0) == (b < 0)
}

// `length` and `burn` are how far the point is from the marker, in km and in litres.
proof fn burns_its_length(
  marker: Marker,
  km: Fraction,
  depth: Fraction,
  length: Fraction,
  burn: Fraction,
) {
  require length.equals(gap(km, marker.km), km.bottom() * marker.km.bottom())
  require burn.equals(gap(depth, marker.depth), depth.bottom() * marker.depth.bottom())
  require burn.equals(length.top() * marker.rate.top(), length.bottom() * marker.rate.bottom())
  claim marker.leads_to(km, depth)

  rate = marker.rate
  (km_gap, km_bottom) = (gap(km, marker.km), km.bottom() * marker.km.bottom())
  (depth_gap, depth_bottom) = (gap(depth, marker.depth), depth.bottom() * marker.depth.bottom())
  multiply(
    length.top() * km_bottom,
    km_gap * length.bottom(),
    rate.top() * burn.bottom() * depth_bottom,
  )
  multiply(
    burn.top() * depth_bottom,
    depth_gap * burn.bottom(),
    length.bottom() * rate.bottom() * km_bottom,
  )
  multiply(
    burn.top() * length.bottom() * rate.bottom(),
    length.top() * rate.top() * burn.bottom(),
    km_bottom * depth_bottom,
  )
  cancel(
    depth_gap * km_bottom * rate.bottom(),
    km_gap * rate.top() * depth_bottom,
    length.bottom() * burn.bottom(),
  )
}

proof fn multiply(a: Int, b: Int, factor: Int) {
  require a == b
  claim a * factor == b * factor
}

proof fn cancel(a: Int, b: Int, factor: Int) {
  require a * factor == b * factor, factor > 0
  claim a == b
}
