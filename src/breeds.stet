// The charms and tastes that goats are born with.
import random { Rng }
import ./goats { Charm, Tastes }

pub data Breed { charms: List<Charm>, tastes: Tastes }

// Every firm starts with the same three, which have all the charms among them. The first two
// make a chain, and the last two make a circle, as their owner soon finds out.
pub const starters: List<Breed> = [
  Breed { charms: [:beard, :bell, :bleat], tastes: [:hat] },
  Breed { charms: [:curls, :hat, :horns], tastes: [:musk] },
  Breed { charms: [:musk, :spots], tastes: [:curls] },
]

// The parish's last resort has every charm and admires nobody.
pub const champion = Breed { charms: copy Charm.all[..], tastes: [] }

// The parish's other goats are plain and easily impressed, so they tend to settle.
pub fn common(edit rng: Rng) -> Breed { draw(edit rng, 2, 3) }

pub fn for_market(edit rng: Rng) -> Breed {
  charm_count = rng.between(2, 4)
  taste_count = rng.between(1, 2)
  draw(edit rng, charm_count, taste_count)
}

fn draw(edit rng: Rng, charm_count: Size, taste_count: Size) -> Breed {
  // A goat that admired nothing would ignore the champion.
  claim if taste_count > 0 { not result.tastes.is_empty() }

  charms = rng.sample(Charm.all, charm_count).sorted_by(charm => Int(charm))
  Breed { charms, tastes: rng.sample(Charm.all, taste_count) }
}
