// A hurdle, which parts a garden's herd in two for a while.
import ./goats { Goat, GoatId }

pub const price = 10
pub const bells_per_hurdle = 2
pub const max_behind = 2

type BellsLeft = Int where 1 <= it <= bells_per_hurdle

// The garden's other goats are in front.
pub data Hurdle { behind: List<GoatId>, bells_left: BellsLeft = bells_per_hurdle }

// Returns the hurdle once just these goats are left in its garden, or none if a side is empty. It
// forgets a goat that has left, which will be in front if it comes back.
pub fn Hurdle.among(self, herd: [Goat]) -> Hurdle? {
  claim if result is some(now) { now.is_part_of(self) }

  // It stands exactly when there's a goat on each side, and has just the ones that were behind.
  claim (result is not none)
    == (herd.any(goat => @behind.has(goat.id)) and herd.any(goat => not @behind.has(goat.id)))
  claim if result is some(now) {
    every id: GoatId {
      now.behind.has(id) == (@behind.has(id) and herd.any(goat => goat.id == id))
    }
  }

  behind = herd.map(goat => goat.id).filter(id => @behind.has(id))
  if 0 < behind.size < herd.size { Hurdle { ..self, behind } } else { none }
}

pub spec fn Hurdle.is_part_of(self, before: Hurdle) -> Bool {
  @bells_left == before.bells_left and every id in @behind { before.behind.has(id) }
}

// Returns the hurdle after a bell, or none if that was its last.
pub fn Hurdle.after_bell(self) -> Hurdle? {
  if @bells_left > 1 { Hurdle { ..self, bells_left: @bells_left - 1 } } else { none }
}

// Returns the names of the goats that are behind it, in the herd's order.
pub fn Hurdle.names(self, herd: [Goat]) -> List<Text> {
  herd.filter(goat => @behind.has(goat.id)).map(goat => goat.name)
}
