// Goats for other modules' tests.
import ./goats { Charm, Goat, GoatId, Owner, Tastes }

pub const acme = Owner.firm("acme")
pub const rival = Owner.firm("rival")

pub fn goat(id: GoatId, charms: List<Charm>, tastes: Tastes, owner: Owner = :parish) -> Goat {
  Goat { id, name: "Goat{id}", owner, charms, tastes }
}

// Two goats that admire each other for two hearts, and would give three for a hat.
pub fn sweethearts() -> List<Goat> {
  [goat(1, [:beard], [:hat, :bell]), goat(2, [:bell], [:hat, :beard])]
}
