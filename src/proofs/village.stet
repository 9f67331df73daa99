// The terms that the claims about the village are written in. None of them runs, and none may be
// merged with the code that it describes, or one slip would change both.
part of village

// ## A valid village

// What's true of a new village and after every change. The proofs of the rules build on it.
pub spec fn Village.is_valid(self) -> Bool {
  @has_sound_ids()
    and (@bells_rung > 0 or @is_unopened())
    and (every address: Address { @garden(address).has_sound_deadline() })
    and every id: GoatId {
      if @goat_with(id) is some(goat) {
        not goat.tastes.is_empty() and (goat.owner is not :dealer or goat.place is :home)
      }
    }
}

// Before the first bell, no garden has work and no goat is out.
pub spec fn Village.is_unopened(self) -> Bool {
  (every address: Address { @garden(address).phase is :blooming }) and every id: GoatId {
    if @goat_with(id) is some(goat) { goat.place is :home }
  }
}

// How a claim in any module reads the private table of goats.
pub spec fn Village.goat_with(self, id: GoatId) -> Goat? { @goats.row(id) }

// Each goat is saved under its own id, and no id that's in use will be handed out again.
pub spec fn Village.has_sound_ids(self) -> Bool {
  every id: GoatId {
    if @goat_with(id) is some(goat) { goat.id == id and id <= @last_goat_id }
  }
}

// ## Money and owners

// Each firm has a wage more for each of its goats among `workers`, and is otherwise as it was.
pub spec fn Village.has_paid_wages(self, before: Village, workers: [Goat]) -> Bool {
  every name: FirmName {
    match (before.firms.row(name), @firms.row(name)) {
      (some(was), some(now)) => now.has_key_of(was)
        and now.fees == was.fees
        and now.last_hurdle == was.last_hurdle
        and now.coins == was.coins + 2 * workers.count(goat => goat.owner == :firm(name))
      (was, now) => was is none and now is none
    }
  }
}

// The two totals in which the rule on pay sees a purchase or a sale are as they were. A change that
// moves goats claims this, to show that no firm owes or is owed anything for them.
spec fn Village.has_no_trade_since(self, before: Village) -> Bool {
  @goats.sum_change(before.goats, asking_price) == 0
    and @goats.sum_change(before.goats, farm_price) == 0
}

// Each firm owns just the goats that it did before.
spec fn Village.has_same_owners(self, before: Village) -> Bool {
  every id: GoatId { @firm_that_owns(id) == before.firm_that_owns(id) }
}

// It's none if there's no such goat, or if it isn't a firm's.
spec fn Village.firm_that_owns(self, id: GoatId) -> FirmName? {
  if @goats.row(id)?.owner is some(:firm(name)) { name } else { none }
}

// ## Going in and coming out

// Some of the firm's goats have gone from home into that garden, and no other goat has changed.
pub spec fn Village.has_sent(self, before: Village, firm: FirmName, address: Address) -> Bool {
  @has_no_trade_since(before) and every id: GoatId {
    @goat_with(id) == before.goat_with(id)
      or (before.goat_with(id) is some(goat)
        and goat.owner == :firm(firm)
        and goat.place is :home
        and before.garden(address).phase is not :blooming
        and @goat_with(id) == Goat { ..goat, place: :garden(address) })
  }
}

// What becomes of a goat that leaves a garden.
pub spec fn gone_home(goat: Goat) -> Goat? {
  if goat.owner is :parish | :farm { none } else { Goat { ..goat, place: :home } }
}

// The goats at the positions `leavers` in `herd` have gone home, and no other goat has changed.
pub spec fn Village.has_let_out(self, before: Village, herd: [Goat], leavers: [Size]) -> Bool {
  (every at, goat in herd {
    @goat_with(goat.id) == if leavers.has(at) { gone_home(goat) } else { some(goat) }
  })
    and every id: GoatId {
      @goat_with(id) == before.goat_with(id) or any goat in herd { goat.id == id }
    }
}

// The youngest goat is the parish's, is in that garden, and has every charm and no tastes. All the
// others admire something, and no hurdle is in the way.
pub spec fn Village.has_champion_at(self, address: Address) -> Bool {
  @goat_with(@last_goat_id) is some(champion)
    and champion.owner is :parish
    and champion.place == :garden(address)
    and @garden(address).hurdle() is none
    and champion.tastes.is_empty()
    and (every charm: goats.Charm { champion.charms.has(charm) })
    and every id in 0..@last_goat_id {
      if @goat_with(id) is some(goat) { not goat.tastes.is_empty() }
    }
}
