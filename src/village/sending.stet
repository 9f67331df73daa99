// Sending a firm's goats into a garden. `send` and `imagine` check a party in the same steps,
// before any goat has moved, and differ only in which goats may be in it.
part of village

const max_herd = 24  // A garden with this many goats takes no more from firms.

pub fn Village.send_goats(
  edit self,
  firm: FirmName,
  goat_names: [Text],
  address: Address,
) -> List<Goat> {
  party = @party_to_send(firm, address, goat_names)
  for goat in party {
    invariant if (old self).has_sound_ids() { @has_sent(old self, firm, address) }

    @move_goat(goat.id, :garden(address))
  }

  party
}

// Returns the named goats, if the firm could send them all into the garden.
fn Village.party_to_send(self, firm: FirmName, address: Address, goat_names: [Text]) -> List<Goat> {
  var party = List<Goat>()
  for done, name in goat_names {
    invariant party.size == done
    invariant every at in 0..done { @goat_named(goat_names[at])?.name == party[at].name }
    invariant if @has_sound_ids() {
      every goat in party {
        @goat_with(goat.id) == goat and goat.owner == :firm(firm) and goat.place is :home
      }
    }

    join_party(edit party, @own_goat_at_home(firm, name))
  }

  @check_garden_takes(address, party.size)
  party
}

// Returns the named goats, if the firm could send them all once it had bought any of the dealer's.
pub fn Village.party_to_imagine(
  self,
  firm: FirmName,
  address: Address,
  goat_names: [Text],
) -> List<Goat> {
  var party = List<Goat>()
  for name in goat_names { join_party(edit party, @as_if_bought(firm, name)) }

  @check_garden_takes(address, party.size)
  party
}

fn join_party(edit party: List<Goat>, take goat: Goat) {
  if party.any(other => other.name == goat.name) { fail Refusal.named_twice(goat.name) }
  party.push(goat)
}

fn Village.check_garden_takes(self, address: Address, party_size: Size) {
  if @garden(address).phase is :blooming { fail Refusal.no_goats_wanted(address) }
  room = max_herd - @herd_at(address).size
  if room <= 0 { fail Refusal.garden_full }
  if room < party_size { fail Refusal.little_room(room) }
}

fn Village.own_goat_at_home(self, firm: FirmName, name: Str) -> Goat {
  goat = @own_goat(firm, name)
  if goat.place is not :home { fail Refusal.not_at_home(goat.name) }
  goat
}

// A player may imagine sending a goat from the market, before paying for it.
fn Village.as_if_bought(self, firm: FirmName, name: Str) -> Goat {
  if @goat_named(name) is some(goat) and goat.owner is :dealer {
    return Goat { ..goat, owner: :firm(firm) }
  }

  @own_goat_at_home(firm, name)
}
