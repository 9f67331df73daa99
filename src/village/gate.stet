// Opening a garden's gate.
part of village

// This is the only way out of a garden.
pub fn Village.open_gate(edit self, address: Address, caller: Owner) -> Outing {
  // Following a rival's goat never changes who owns an animal.
  claim @has_same_owners(old self)

  // It returns what the preview worked out, and pays nobody unless that has a fee.
  claim result == (old self).garden(address).outing((old self).herd_at(address), caller)
  claim if result.fee is none or caller is :parish { identical(@firms, old @firms) }

  // The listed goats are out of the garden, and every other goat is as it was.
  claim if (old self).has_sound_ids() {
    @has_let_out(old self, (old self).herd_at(address), result.leavers)
  }

  // In the village itself, it pays exactly when there was a job and none of its goats is left
  // there.
  claim if (old self).has_sound_ids() {
    (result.fee is not none)
      == ((old self).garden(address).phase is :removal(job)
        and every named in job.named { @goat_with(named.id)?.place != :garden(address) })
  }

  // No goat is bought or sold.
  claim @has_no_trade_since(old self)

  // A champion leads out the whole herd.
  claim if (old self).has_sound_ids()
      and (old self).has_champion_at(address)
      and caller is :parish {
    every id: GoatId {
      if (old self).goat_with(id) is some(goat) and goat.place == :garden(address) {
        @goat_with(id) == gone_home(goat)
      }
    }
  }

  // A fee ends the job, so it can't be paid again. Otherwise only the hurdle may change, by losing
  // goats or coming down. No other garden changes.
  claim every other: Address {
    garden = (old self).garden(other)
    if other != address {
      @garden(other) == garden
    } else if result.fee is not none {
      @garden(other) == Garden { ..garden, phase: :blooming }
    } else {
      @garden(other).has_same_work(garden)
        and if @garden(other).hurdle() is some(now) {
          garden.hurdle() is some(was) and now.is_part_of(was)
        }
    }
  }

  // The caller gets the whole fee, and nobody else gets anything.
  claim every name: FirmName {
    if caller == :firm(name) and result.fee is some(fee) {
      (old @firms).row(name) is some(was)
        and @firms.row(name) is some(now)
        and now.coins == was.coins + fee
        and now.fees == was.fees + fee
        and now.last_hurdle == was.last_hurdle
        and now.has_key_of(was)
    } else {
      @firms.row(name) == (old @firms).row(name)
    }
  }

  garden = @garden(address)
  herd = @herd_at(address)
  outing = garden.outing(herd, caller)
  prove if @has_sound_ids() and @has_champion_at(address) and caller is :parish {
    every at in 0..herd.size { outing.leavers.has(at) }
  } by {
    prove @goat_with(@last_goat_id) is some(champion) and herd.has(champion)
    prove herd.size > 0 and herd[herd.size - 1].id == @last_goat_id
    following.champion_empties_the_garden(herd, garden.behind_hurdle(), herd.size - 1)
  }

  for done, at in outing.leavers {
    invariant @has_same_owners(old self) and @has_no_trade_since(old self)
    invariant if (old self).has_sound_ids() { @has_let_out(old self, herd, outing.leavers[..done]) }

    @send_home(herd[at].id)
  }

  if outing.fee is some(fee) {
    @put_garden(address, Garden { ..garden, phase: :blooming })
    @pay_fee(caller, fee)
  } else if garden.hurdle() is some(hurdle) and not outing.leavers.is_empty() {
    @put_garden(address, garden.with_hurdle(hurdle.among(@herd_at(address))))
  }

  outing
}

// A firm's goat goes to its own yard, whoever it followed. The parish's wander off to the common,
// and the farm takes its own away.
fn Village.send_home(edit self, id: GoatId) {
  if @goats.get(id)?.owner is some(:parish | :farm) {
    @goats.remove(id)
  } else {
    @move_goat(id, :home)
  }
}
