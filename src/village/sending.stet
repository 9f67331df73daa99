// Sending a firm's goats into a garden.
part of village

const max_herd = 24  // A garden with this many goats takes no more from firms.

pub fn Village.send_goats(
  edit self,
  firm: FirmName,
  goat_names: [Text],
  address: Address,
) -> List<Goat> {
  party = @plan_party(firm, address, goat_names, may_buy: false)
  for goat in party {
    invariant if (old self).has_sound_ids() { @has_sent(old self, firm, address) }

    @move_goat(goat.id, :garden(address))
  }

  party
}

// Returns the named goats, if the firm could send them all into the garden. Both `send` and
// `imagine` are refused here, before any goat has moved. With `may_buy`, the dealer's goats count
// as the firm's.
pub fn Village.plan_party(
  self,
  firm: FirmName,
  address: Address,
  goat_names: [Text],
  may_buy: Bool,
) -> List<Goat> {
  var party = List<Goat>()
  for done, name in goat_names {
    invariant party.size == done
    invariant every at in 0..done { @goat_named(goat_names[at])?.name == party[at].name }
    invariant if @has_sound_ids() and not may_buy {
      every goat in party {
        @goat_with(goat.id) == goat and goat.owner == :firm(firm) and goat.place is :home
      }
    }

    goat = if may_buy { @as_if_bought(firm, name) } else { @own_goat_at_home(firm, name) }
    if party.any(other => other.name == goat.name) { fail Refusal.named_twice(goat.name) }
    party.push(goat)
  }

  if @garden(address).phase is :blooming { fail Refusal.no_goats_wanted(address) }
  room = max_herd - @herd_at(address).size
  if room <= 0 { fail Refusal.garden_full }
  if room < party.size { fail Refusal.little_room(room) }
  party
}

fn Village.own_goat_at_home(self, firm: FirmName, name: Str) -> Goat {
  goat = @own_goat(firm, name)
  if goat.place is not :home { fail Refusal.not_at_home(goat.name) }
  goat
}

// A player may imagine sending a goat from the market, before paying for it.
fn Village.as_if_bought(self, firm: FirmName, name: Str) -> Goat {
  if @goat_named(name) is some(goat) and goat.owner is :dealer {
    return Goat { ..goat, owner: :firm(firm) }
  }

  @own_goat_at_home(firm, name)
}
