// The rules that every change to the village has to follow.
part of village

pub Village is saved_state.Stored {
  // This runs after every change, and nothing is saved if a rule is broken.
  fn rules(before: Village, after: Village, edit tx: saved_state.Tx) {
    actor = actor_of(tx)

    natures_last = after.goats.all_changes(before.goats, (_, was, now) => match (was, now) {
      (some(a), some(b)) => a.id == b.id and a.charms == b.charms and a.tastes == b.tastes
      else => true
    })

    tx.guard_rule("a goat's age, charms and tastes never change", natures_last)

    owners_last = after.goats.all_changes(before.goats, (_, was, now) => match (was, now) {
      (some(a), some(b)) => a.owner == b.owner or (a.owner is :dealer and b.owner == actor)
      (some(a), none) => a.owner is not :firm(_) or (a.place is :home and a.owner == actor)
      (none, some(b)) => b.owner is not :firm(_) or is_starter(before, b)
      (none, none) => true
    })

    tx.guard_rule("a firm's goat stays its own, unless that firm sells it from home", owners_last)

    owners_send = after.goats.all_changes(before.goats, (_, was, now) => match (was, now) {
      (some(a), some(b)) if a.place != b.place and b.place is :garden(_) =>
        a.place is :home and a.owner == actor
      else => true
    })

    tx.guard_rule("only its owner sends a goat out, and only from home", owners_send)

    ended = Address.all.filter_map(address => ended_job(before, after, address))
    are_done = ended.all(((address, job)) => {
      job.named.all(named => not after.is_in_garden(named.id, address))
    })

    tx.guard_rule("a job ends only when every goat that it names has left", are_done)

    leave_fairly = Address.all.all(address => goats_leave_fairly(before, after, actor, address))
    tx.guard_rule("a goat leaves only behind its favorite, or at its owner's call", leave_fairly)

    are_earned = after.firms.all_changes(before.firms, (_, was, now) => {
      (now?.fees else 0) == (was?.fees else 0) or not ended.is_empty()
    })

    tx.guard_rule("a fee is paid only as a job ends", are_earned)
  }
}

fn ended_job(before: Village, after: Village, address: Address) -> (Address, Job)? {
  :removal(job) = before.garden(address).phase else return none
  if after.garden(address).phase is :removal(now) and now.named == job.named { return none }
  (address, job)
}

// Either no goat leaves the garden, or just those do that come out when the acting firm calls.
fn goats_leave_fairly(before: Village, after: Village, actor: Owner, address: Address) -> Bool {
  herd = before.herd_at(address)
  if herd.all(goat => after.is_in_garden(goat.id, address)) { return true }

  // The champion comes and goes within one change, so all that shows is a herd that has left.
  if actor is :parish {
    return before.garden(address).is_out_of_time()
      and herd.all(goat => not after.is_in_garden(goat.id, address))
  }

  leavers = following.procession(herd, actor)
  for at, goat in herd {
    if after.is_in_garden(goat.id, address) == leavers.has(at) { return false }
  }

  true
}

fn Village.is_in_garden(self, id: GoatId, address: Address) -> Bool {
  @goats.get(id)?.place == :garden(address)
}

// Who a change is made for. The parish rings the bell and registers new firms.
pub fn actor_of(tx: saved_state.Tx) -> Owner {
  if FirmName.of(tx.user_id) is some(name) { :firm(name) } else { :parish }
}

// Whether a new goat is one that a new firm finds in its yard.
fn is_starter(before: Village, goat: Goat) -> Bool {
  goat.place is :home and goat.owner is :firm(name) and not before.firms.has(name)
}
