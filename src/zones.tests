type Point = Int where 0 <= it <= 8
data Span { from: Point, to: Point } where from < to

test "a point is forbidden if zones cover the ground on both sides of it" (spans: List<Span>) {
  var zones = Zones([])
  for span in spans.sorted_by(span => span.from) {
    zones.add(Zone { from: Fraction(span.from), to: Fraction(span.to) })
  }

  for point in 0..=8 {
    is_covered = spans.any(span => span.from < point <= span.to)
      and spans.any(span => span.from <= point < span.to)
    expect (zones.around(Fraction(point)) is not none) == is_covered
  }
}
