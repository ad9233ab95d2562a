import ./fraction { Fraction }
import ./legs { Ground }
import ./problem { Problem, Stock }
import ./zones { Zones }

pub fn number(text: Str) -> Fraction { fraction.parse(text) else panic("that's a number") }

pub fn open_ground(load: Int, goal: Fraction) -> Problem {
  Problem { ground: Ground { load: Fraction(load), max_loads: 100, zones: Zones([]) }, goal }
}

pub fn stock(at: Int, amount: Int) -> Stock { Stock { at: Fraction(at), amount: Fraction(amount) } }
