// A hurdle, which parts a garden's herd in two for a while.
import ./goats { Goat, GoatId }

pub const price = 10
pub const bells_per_hurdle = 2
pub const max_behind = 2

type BellsLeft = Int where 1 <= it <= bells_per_hurdle

// The garden's other goats are in front.
pub data Hurdle { behind: List<GoatId>, bells_left: BellsLeft = bells_per_hurdle }

// Returns the hurdle once just these goats are left in its garden, or none if a side is empty. It
// forgets a goat that has left, which will be in front if it comes back.
pub fn Hurdle.among(self, herd: [Goat]) -> Hurdle? {
  behind = herd.map(goat => goat.id).filter(id => @behind.has(id))
  if 0 < behind.size < herd.size { Hurdle { ..self, behind } } else { none }
}

// Returns the hurdle after a bell, or none if that was its last.
pub fn Hurdle.after_bell(self) -> Hurdle? {
  if @bells_left > 1 { Hurdle { ..self, bells_left: @bells_left - 1 } } else { none }
}

// Returns the names of the goats that are behind it, in the herd's order.
pub fn Hurdle.names(self, herd: [Goat]) -> List<Text> {
  herd.filter(goat => @behind.has(goat.id)).map(goat => goat.name)
}
