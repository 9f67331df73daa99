part of bell

// What a bell has done to the goats and the jobs, once it has tended the gardens in `done`.
pub spec fn has_moved_on(before: Village, after: Village, done: [Address]) -> Bool {
  after.is_valid()
    and after.last_goat_id >= before.last_goat_id
    and (every id: GoatId { is_fate_at_bell(before, id, after.goat_with(id), done) })
    and every address: Address {
      if done.has(address) {
        has_job_moved_on(before, after, address) and is_nearer_home(before, after, address)
      } else {
        after.garden(address) == before.garden(address)
      }
    }
}

// A deadline sends the whole herd home, and the dealer may withdraw a goat. No other goat changes.
// A new one is the dealer's, or is hired for a garden that has no job.
spec fn is_fate_at_bell(before: Village, id: GoatId, now: Goat?, done: [Address]) -> Bool {
  match (before.goat_with(id), now) {
    (some(was), _) => if was.place is :garden(address)
        and done.has(address)
        and before.garden(address).is_out_of_time() {
      now == gone_home(was)
    } else {
      now == was or (was.owner is :dealer and now is none)
    }
    (none, some(goat)) => id > before.last_goat_id and match goat.place {
      :home => goat.owner is :dealer
      :garden(address) =>
        goat.owner is :parish and done.has(address) and before.garden(address).phase is :brambles(_)
    }
    (none, none) => true
  }
}

spec fn has_job_moved_on(before: Village, after: Village, address: Address) -> Bool {
  phase = after.garden(address).phase
  match before.garden(address).phase {
    :removal(was) if was.bells_left <= 1 => phase is :blooming
    :removal(was) => phase is :removal(now)
      and now.named == was.named
      and now.bells_left == was.bells_left - 1
      and now.hurdle == was.hurdle?.after_bell()
    else => names_goats_there(after, address) and after.garden(address).hurdle() is none
  }
}

// Each goat that was in the garden has less long to wait, unless this bell was its deadline.
spec fn is_nearer_home(before: Village, after: Village, address: Address) -> Bool {
  before.garden(address).is_out_of_time() or every id: GoatId {
    if before.is_in_garden(id, address) {
      longest_wait(after.garden(address), id) < longest_wait(before.garden(address), id)
    }
  }
}

spec fn names_goats_there(village: Village, address: Address) -> Bool {
  if village.garden(address).phase is :removal(job) {
    every named in job.named { village.has_as_named(named, address) }
  } else {
    true
  }
}

// What any number of bells do to a village that had no goats out. No firm is touched.
pub spec fn is_opening(before: Village, after: Village) -> Bool {
  after.is_valid()
    and after.last_goat_id >= before.last_goat_id
    and (every name: FirmName { after.firms.row(name) == before.firms.row(name) })
    and (every address: Address {
      names_goats_there(after, address) and after.garden(address).hurdle() is none
    })
    and every id: GoatId {
      match (before.goat_with(id), after.goat_with(id)) {
        (some(was), now) => now == was or (was.owner is :dealer and now is none)
        (none, some(goat)) => id > before.last_goat_id and goat.owner is not :firm(_)
        (none, none) => true
      }
    }
}
