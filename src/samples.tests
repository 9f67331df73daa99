// Goats and villages for other modules' tests.
import ./addresses { Address }
import ./breeds { Breed }
import ./firms { FirmName }
import ./gardens { Garden, Job, Phase }
import ./goats { Charm, Goat, GoatId, Owner, Tastes }
import ./hurdles { Hurdle }
import ./village { Village }

pub const acme = Owner.firm("acme")
pub const rival = Owner.firm("rival")
pub const parish = Owner.parish

pub fn goat(id: GoatId, charms: List<Charm>, tastes: Tastes, owner: Owner = :parish) -> Goat {
  Goat { id, name: "Goat{id}", owner, charms, tastes }
}

// Two goats that admire each other for two hearts, and would give three for a hat.
pub fn sweethearts() -> List<Goat> {
  [goat(1, [:beard], [:hat, :bell]), goat(2, [:bell], [:hat, :beard])]
}

// A village with nothing in it but these firms, whose goats are at home and have ids from 1.
pub fn village_of(firm_names: [FirmName]) -> Village {
  var village = Village.new()
  for name in firm_names { village.found_firm(name, firms.hash_key(name)) }
  village
}

// A village with the firms acme and rival, whose goats have the ids 1 to 6, and goats like these at
// the mill.
pub fn village_with(phase: Phase, herd: [Goat]) -> Village {
  var village = village_of(["acme", "rival"])
  village.put_garden(:mill, Garden { phase })
  for each in herd {
    village.add_goat(Breed { charms: each.charms, tastes: each.tastes }, each.owner, :garden(:mill))
  }

  village
}

// The same, with a job to remove them all.
pub fn village_with_job(herd: [Goat]) -> Village {
  var village = village_with(:blooming, herd)
  village.put_garden(:mill, Garden { phase: :removal(Job.naming(village.herd_at(:mill))) })
  village
}

// The same, with a hurdle. The herd's ids begin at 7.
pub fn village_with_hurdle(herd: [Goat], behind: List<GoatId>) -> Village {
  var village = village_with_job(herd)
  set_hurdle(edit village, :mill, Hurdle { behind })
  village
}

// Stands a hurdle in a garden that has a job, or takes it down, for free and with no news.
pub fn set_hurdle(edit village: Village, address: Address, hurdle: Hurdle?) {
  village.put_garden(address, village.garden(address).with_hurdle(hurdle))
}

// Puts a goat on sale for 40 coins, and returns its name.
pub fn stock(edit village: Village) -> Text {
  village.add_goat(Breed { charms: [:hat], tastes: [:musk] }, :dealer, :home)
  village.goats_of(:dealer).last()?.name else panic("it was just added")
}
