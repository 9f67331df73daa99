// The charms and tastes that goats are born with.
import ./goats { Charm, Tastes }

pub data Breed { charms: List<Charm>, tastes: Tastes }

// Every firm starts with the same three, which have all the charms among them. The first two
// make a chain, and the last two make a circle, as their owner soon finds out.
pub const starters: List<Breed> = [
  Breed { charms: [:beard, :bell, :bleat], tastes: [:hat] },
  Breed { charms: [:curls, :hat, :horns], tastes: [:musk] },
  Breed { charms: [:musk, :spots], tastes: [:curls] },
]
