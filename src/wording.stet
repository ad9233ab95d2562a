// What messages say of fuel that's in the wrong place.

pub table Wording | noun: Str      | zone_opening: Str    | base_opening: Str {
  cached          | "a cache"      | "the cache is"       | "the cache can't be"
  kept            | "fuel to keep" | "fuel can't be kept" | "fuel can't be kept"
}

pub fn Wording.at_base(self) -> Text { "{@base_opening} at the base" }

pub fn Wording.given_twice(self, km: Str, first_line: Int) -> Text {
  "{@noun} at km {km} was already given on line {first_line}"
}

pub fn Wording.in_zone(self, from_km: Str, to_km: Str) -> Text {
  "{@zone_opening} where depots are forbidden, from km {from_km} to {to_km}"
}
