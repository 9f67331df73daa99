// The saved state, and the changes that can be made to it.
part village/accounts, village/market, village_rules, proofs/village

import server/saved_state
import server/store
import ./addresses { Address }
import ./breeds { Breed }
import ./firms { Firm, FirmName, KeyHash }
import ./gardens { Garden, Job, NamedGoat, Outing }
import ./goats { Goat, GoatId, Owner, Place }
import ./herd as following
import ./hurdles { Hurdle }
import ./names
import ./news { News }
import ./refusal { Refusal }

const max_herd = 24  // A garden with this many goats takes no more from firms.

data FirmIndexes { rank: store.Index<(Int, Text)> }

FirmIndexes is store.Indexes<FirmName, Firm> {
  fn add_keys(edit self, name: FirmName, firm: Firm) { @rank.add((-firm.fees, name)) }
}

data GoatIndexes {
  name: store.Index<Text>,
  owner: store.Index<(Text, Text)>,
  garden: store.Index<Text>,
}

GoatIndexes is store.Indexes<GoatId, Goat> {
  fn add_keys(edit self, _id: GoatId, goat: Goat) {
    @name.add_unique(goat.name.lower_ascii())
    @owner.add(owner_key(goat.owner))
    if goat.place is :garden(address) { @garden.add(address.name) }
  }
}

fn owner_key(owner: Owner) -> (Text, Text) {
  match owner {
    :firm(name) => ("firm", name)
    :parish => ("parish", "")
    :dealer => ("dealer", "")
    :farm => ("farm", "")
  }
}

pub type Village {
  pub readonly firms: store.Table<FirmName, Firm, store.InMemory, FirmIndexes> = store.Table(),
  goats: store.Table<GoatId, Goat, store.InMemory, GoatIndexes> = store.Table(),
  gardens: store.Table<Text, Garden> = store.Table(),
  pub news: News = News.new(),
  pub readonly last_goat_id: GoatId = 0,
  pub bells_rung: Size = 0,
}

pub Village is store.Tables

pub const database = saved_state.Database<Village>.new()

pub fn Village.new() -> Village {
  claim result.is_valid()

  Village {}
}

// ## Goats

pub fn Village.goat_named(self, name: Str) -> Goat? {
  (_, goat) = try @goats.find(it => it.name, name.lower_ascii())
  goat
}

pub fn Village.goats_of(self, owner: Owner) -> List<Goat> {
  @goats.all_with_key(it => it.owner, owner_key(owner)).values()
}

fn Village.own_goat(self, firm: FirmName, name: Str) -> Goat {
  goat = @goat_named(name) else fail Refusal.no_such_goat
  if goat.owner != :firm(firm) { fail Refusal.not_yours(goat.name) }
  goat
}

fn Village.own_goat_at_home(self, firm: FirmName, name: Str) -> Goat {
  goat = @own_goat(firm, name)
  if goat.place is not :home { fail Refusal.not_at_home(goat.name) }
  goat
}

// A player may imagine sending a goat from the market, before paying for it.
fn Village.as_if_bought(self, firm: FirmName, name: Str) -> Goat {
  if @goat_named(name) is some(goat) and goat.owner is :dealer {
    return Goat { ..goat, owner: :firm(firm) }
  }

  @own_goat_at_home(firm, name)
}

pub fn Village.add_goat(edit self, breed: Breed, owner: Owner, place: Place) {
  @last_goat_id += 1
  id = @last_goat_id
  name = names.for_id(id)
  @goats.insert(id, Goat { id, name, owner, charms: breed.charms, tastes: breed.tastes, place })
}

// ## Gardens

// A garden has no row until something happens in it.
pub fn Village.garden(self, address: Address) -> Garden {
  @gardens.get(address.name) else Garden {}
}

pub fn Village.put_garden(edit self, address: Address, garden: Garden) {
  @gardens.put(address.name, garden)
}

// Returns the goats in a garden, from oldest to youngest, on both sides of any hurdle.
pub fn Village.herd_at(self, address: Address) -> List<Goat> {
  // It has all the goats in that garden and no others, once each.
  claim every id: GoatId {
    if @goat_with(id) is some(goat) and goat.place == :garden(address) { result.has(goat) }
  }

  claim if @has_sound_ids() {
    every goat in result {
      goat.place == :garden(address) and @goat_with(goat.id) == goat
    }
  }

  claim if @has_sound_ids() {
    every later in 0..result.size {
      every earlier in 0..later { result[earlier].id < result[later].id }
    }
  }

  // A proof knows the order of `to_list`, but not of `values`.
  @goats.all_with_key(it => it.garden, address.name).to_list().map(((_, goat)) => goat)
}

pub fn Village.is_in_garden(self, id: GoatId, address: Address) -> Bool {
  @goats.get(id)?.place == :garden(address)
}

// Whether the goat is in that garden, and counts for the owner that its job lists.
pub fn Village.has_as_named(self, named: NamedGoat, address: Address) -> Bool {
  goat = @goats.get(named.id) else return false
  goat.place == :garden(address) and goat.counts_for() == named.owner
}

// Returns the named goats, if the firm could send them all into the garden. Both `send` and
// `imagine` are refused here, before any goat has moved. With `may_buy`, the dealer's goats count
// as the firm's.
pub fn Village.plan_party(
  self,
  firm: FirmName,
  address: Address,
  goat_names: [Text],
  may_buy: Bool,
) -> List<Goat> {
  var party = List<Goat>()
  for done, name in goat_names {
    invariant party.size == done
    invariant every at in 0..done { @goat_named(goat_names[at])?.name == party[at].name }
    invariant if @has_sound_ids() and not may_buy {
      every goat in party {
        @goat_with(goat.id) == goat and goat.owner == :firm(firm) and goat.place is :home
      }
    }

    goat = if may_buy { @as_if_bought(firm, name) } else { @own_goat_at_home(firm, name) }
    if party.any(other => other.name == goat.name) { fail Refusal.named_twice(goat.name) }
    party.push(goat)
  }

  if @garden(address).phase is :blooming { fail Refusal.no_goats_wanted(address) }
  room = max_herd - @herd_at(address).size
  if room <= 0 { fail Refusal.garden_full }
  if room < party.size { fail Refusal.little_room(room) }
  party
}

pub fn Village.send_goats(
  edit self,
  firm: FirmName,
  goat_names: [Text],
  address: Address,
) -> List<Goat> {
  party = @plan_party(firm, address, goat_names, may_buy: false)
  for goat in party {
    invariant if (old self).has_sound_ids() { @has_sent(old self, firm, address) }

    @move_goat(goat.id, :garden(address))
  }

  party
}

// This is the only way out of a garden.
pub fn Village.open_gate(edit self, address: Address, caller: Owner) -> Outing {
  // Following a rival's goat never changes who owns an animal.
  claim @has_same_owners(old self)

  // It returns what the preview worked out, and pays nobody unless that has a fee.
  claim result == (old self).garden(address).outing((old self).herd_at(address), caller)
  claim if result.fee is none or caller is :parish { identical(@firms, old @firms) }

  // The listed goats are out of the garden, and every other goat is as it was.
  claim if (old self).has_sound_ids() {
    @has_let_out(old self, (old self).herd_at(address), result.leavers)
  }

  // In the village itself, it pays exactly when there was a job and none of its goats is left
  // there.
  claim if (old self).has_sound_ids() {
    (result.fee is not none)
      == ((old self).garden(address).phase is :removal(job)
        and every named in job.named { @goat_with(named.id)?.place != :garden(address) })
  }

  // No goat is bought or sold.
  claim @has_no_trade_since(old self)

  // A champion leads out the whole herd.
  claim if (old self).has_sound_ids()
      and (old self).has_champion_at(address)
      and caller is :parish {
    every id: GoatId {
      if (old self).goat_with(id) is some(goat) and goat.place == :garden(address) {
        @goat_with(id) == gone_home(goat)
      }
    }
  }

  // A fee ends the job, so it can't be paid again. Otherwise only the hurdle may change, by losing
  // goats or coming down. No other garden changes.
  claim every other: Address {
    garden = (old self).garden(other)
    if other != address {
      @garden(other) == garden
    } else if result.fee is not none {
      @garden(other) == Garden { ..garden, phase: :blooming }
    } else {
      @garden(other).has_same_work(garden)
        and if @garden(other).hurdle() is some(now) {
          garden.hurdle() is some(was) and now.is_part_of(was)
        }
    }
  }

  // The caller gets the whole fee, and nobody else gets anything.
  claim every name: FirmName {
    if caller == :firm(name) and result.fee is some(fee) {
      (old @firms).row(name) is some(was)
        and @firms.row(name) is some(now)
        and now.coins == was.coins + fee
        and now.fees == was.fees + fee
        and now.last_hurdle == was.last_hurdle
        and now.has_key_of(was)
    } else {
      @firms.row(name) == (old @firms).row(name)
    }
  }

  garden = @garden(address)
  herd = @herd_at(address)
  outing = garden.outing(herd, caller)
  prove if @has_sound_ids() and @has_champion_at(address) and caller is :parish {
    every at in 0..herd.size { outing.leavers.has(at) }
  } by {
    prove @goat_with(@last_goat_id) is some(champion) and herd.has(champion)
    prove herd.size > 0 and herd[herd.size - 1].id == @last_goat_id
    following.champion_empties_the_garden(herd, garden.behind_hurdle(), herd.size - 1)
  }

  for done, at in outing.leavers {
    invariant @has_same_owners(old self) and @has_no_trade_since(old self)
    invariant if (old self).has_sound_ids() { @has_let_out(old self, herd, outing.leavers[..done]) }

    @send_home(herd[at].id)
  }

  if outing.fee is some(fee) {
    @put_garden(address, Garden { ..garden, phase: :blooming })
    @pay_fee(caller, fee)
  } else if garden.hurdle() is some(hurdle) and not outing.leavers.is_empty() {
    @put_garden(address, garden.with_hurdle(hurdle.among(@herd_at(address))))
  }

  outing
}

// A firm's goat goes to its own yard, whoever it followed. The parish's wander off to the common,
// and the farm takes its own away.
fn Village.send_home(edit self, id: GoatId) {
  if @goats.get(id)?.owner is some(:parish | :farm) {
    @goats.remove(id)
  } else {
    @move_goat(id, :home)
  }
}

fn Village.move_goat(edit self, id: GoatId, place: Place) {
  if not @goats.update(id, goat => { goat.place = place }) { panic("the goat was just found") }
}

// ## Hurdles

// Returns a new hurdle with the named goats behind it, if the garden could have one with this herd.
pub fn Village.plan_hurdle(self, address: Address, herd: [Goat], goat_names: [Text]) -> Hurdle {
  claim if succeeds {
    @garden(address).phase is :removal(_) and result.bells_left == 2
  }

  if @garden(address).phase is not :removal(_) { fail Refusal.no_removal(address) }

  var behind = List<GoatId>()
  for name in goat_names {
    goat = @goat_named(name) else fail Refusal.no_such_goat
    if not herd.any(other => other.id == goat.id) { fail Refusal.not_in_garden(goat.name) }
    if behind.has(goat.id) { fail Refusal.named_twice(goat.name) }
    behind.push(goat.id)
  }

  if not 1 <= behind.size <= hurdles.max_behind { fail Refusal.wrong_number_behind }
  Hurdle { behind }.among(herd) else fail Refusal.none_in_front
}

pub fn Village.put_up_hurdle(
  edit self,
  name: FirmName,
  address: Address,
  goat_names: [Text],
) -> Hurdle {
  // It takes no goat out of a garden, and changes no owner.
  claim identical(@goats, old @goats)

  // It replaces that garden's hurdle, and changes nothing else in any garden.
  claim if succeeds {
    result.bells_left == 2 and @garden(address).hurdle() == result and every other: Address {
      if other == address {
        @garden(other).has_same_work((old self).garden(other))
      } else {
        @garden(other) == (old self).garden(other)
      }
    }
  }

  // It costs exactly 10 coins and none of the score, and a firm gets one between two bells.
  claim if succeeds {
    (old @firms).row(name) is some(was)
      and @firms.row(name) is some(now)
      and now.coins == was.coins - 10
      and now.fees == was.fees
      and was.last_hurdle != @bells_rung
      and now.last_hurdle == @bells_rung
      and now.has_key_of(was)
      and @firms.differs_only_at(old @firms, name)
  }

  hurdle = @plan_hurdle(address, @herd_at(address), goat_names)
  var firm = @firm(name)
  if firm.coins < hurdles.price { fail Refusal.too_dear(hurdles.price, firm.coins) }
  if firm.last_hurdle == @bells_rung { fail Refusal.had_hurdle }
  firm.coins -= hurdles.price
  firm.last_hurdle = @bells_rung
  @firms.put(name, firm)
  @put_garden(address, @garden(address).with_hurdle(hurdle))
  hurdle
}
