// The saved state, and how goats and gardens are found in it. Each kind of change has a part in
// village/, as do the rules that they all follow.
part village/accounts, village/market, village/sending, village/gate, village/hurdling
part village/rules, proofs/village

import server/saved_state
import server/store
import ./addresses { Address }
import ./breeds { Breed }
import ./firms { Firm, FirmName, KeyHash }
import ./gardens { Garden, Job, NamedGoat, Outing }
import ./goats { Goat, GoatId, Owner, Place }
import ./herd as following
import ./hurdles { Hurdle }
import ./names
import ./news { News }
import ./refusal { Refusal }

data FirmIndexes { rank: store.Index<(Int, Text)> }

FirmIndexes is store.Indexes<FirmName, Firm> {
  fn add_keys(edit self, name: FirmName, firm: Firm) { @rank.add((-firm.fees, name)) }
}

data GoatIndexes {
  name: store.Index<Text>,
  owner: store.Index<(Text, Text)>,
  garden: store.Index<Text>,
}

GoatIndexes is store.Indexes<GoatId, Goat> {
  fn add_keys(edit self, _id: GoatId, goat: Goat) {
    @name.add_unique(goat.name.lower_ascii())
    @owner.add(owner_key(goat.owner))
    if goat.place is :garden(address) { @garden.add(address.name) }
  }
}

fn owner_key(owner: Owner) -> (Text, Text) {
  match owner {
    :firm(name) => ("firm", name)
    :parish => ("parish", "")
    :dealer => ("dealer", "")
    :farm => ("farm", "")
  }
}

pub type Village {
  pub readonly firms: store.Table<FirmName, Firm, store.InMemory, FirmIndexes> = store.Table(),
  goats: store.Table<GoatId, Goat, store.InMemory, GoatIndexes> = store.Table(),
  gardens: store.Table<Text, Garden> = store.Table(),
  pub news: News = News.new(),
  pub readonly last_goat_id: GoatId = 0,
  pub bells_rung: Size = 0,
}

pub Village is store.Tables

pub const database = saved_state.Database<Village>.new()

pub fn Village.new() -> Village {
  claim result.is_valid()

  Village {}
}

// ## Goats

pub fn Village.goat_named(self, name: Str) -> Goat? {
  (_, goat) = try @goats.find(it => it.name, name.lower_ascii())
  goat
}

pub fn Village.goats_of(self, owner: Owner) -> List<Goat> {
  @goats.all_with_key(it => it.owner, owner_key(owner)).values()
}

fn Village.own_goat(self, firm: FirmName, name: Str) -> Goat {
  goat = @goat_named(name) else fail Refusal.no_such_goat
  if goat.owner != :firm(firm) { fail Refusal.not_yours(goat.name) }
  goat
}

pub fn Village.add_goat(edit self, breed: Breed, owner: Owner, place: Place) {
  @last_goat_id += 1
  id = @last_goat_id
  name = names.for_id(id)
  @goats.insert(id, Goat { id, name, owner, charms: breed.charms, tastes: breed.tastes, place })
}

fn Village.move_goat(edit self, id: GoatId, place: Place) {
  if not @goats.update(id, goat => { goat.place = place }) { panic("the goat was just found") }
}

// ## Gardens

// A garden has no row until something happens in it.
pub fn Village.garden(self, address: Address) -> Garden {
  @gardens.get(address.name) else Garden {}
}

pub fn Village.put_garden(edit self, address: Address, garden: Garden) {
  @gardens.put(address.name, garden)
}

// Returns the goats in a garden, from oldest to youngest, on both sides of any hurdle.
pub fn Village.herd_at(self, address: Address) -> List<Goat> {
  // It has all the goats in that garden and no others, once each.
  claim every id: GoatId {
    if @goat_with(id) is some(goat) and goat.place == :garden(address) { result.has(goat) }
  }

  claim if @has_sound_ids() {
    every goat in result {
      goat.place == :garden(address) and @goat_with(goat.id) == goat
    }
  }

  claim if @has_sound_ids() {
    every later in 0..result.size {
      every earlier in 0..later { result[earlier].id < result[later].id }
    }
  }

  // A proof knows the order of `to_list`, but not of `values`.
  @goats.all_with_key(it => it.garden, address.name).to_list().map(((_, goat)) => goat)
}

pub fn Village.is_in_garden(self, id: GoatId, address: Address) -> Bool {
  @goats.get(id)?.place == :garden(address)
}

// Whether the goat is in that garden, and counts for whoever its job says that it does.
pub fn Village.has_as_named(self, named: NamedGoat, address: Address) -> Bool {
  goat = @goats.get(named.id) else return false
  goat.place == :garden(address) and goat.counts_for() == named.counts_for
}
