import ./fraction { Fraction }

pub fn number(text: Str) -> Fraction { fraction.parse(text) else panic("that's a number") }
