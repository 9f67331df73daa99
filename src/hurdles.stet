// A hurdle, which parts a garden's herd in two for a while.
import ./goats { GoatId }

const bells_per_hurdle = 2

type BellsLeft = Int where 1 <= it <= bells_per_hurdle

// The garden's other goats are in front.
pub data Hurdle { behind: List<GoatId>, bells_left: BellsLeft = bells_per_hurdle }
