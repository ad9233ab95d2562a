import ./zones { Zone, Zones }

// Hauls from a depth of 1,000 with loads of 150, past a zone of that width.
fn hauled(spare: Int, length: Int, zone_width: Int = 0, max_loads: Int = 100) -> Text {
  var zones = Zones([])
  if zone_width > 0 {
    zones.add(Zone { from: Fraction(1000 - zone_width), to: Fraction(1000) })
  }

  ground = Ground { load: Fraction(150), max_loads, zones }
  "{haul_home(ground, Fraction(spare), Fraction(1000), Fraction(1000 - length)).balance}"
}

test "one load is just driven" { expect hauled(100, 30) == "70" and hauled(100, 130) == "-30" }

test "three loads go 1 + 1/3 + 1/5 of a load" { expect hauled(450, 230) == "0" }

test "loads past the limit stay where they are" { expect hauled(450, 230, max_loads: 2) == "-30" }

test "only the loads that pay are fetched across a zone" {
  expect hauled(440, 50, zone_width: 50) == "190"
  expect hauled(310, 50, zone_width: 50) == "150"
  expect hauled(440, 80, zone_width: 80) == "70"
}
