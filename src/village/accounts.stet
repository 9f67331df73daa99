// The firms, and what they're paid.
part of village

const max_firms = 10_000

pub fn Village.found_firm(edit self, name: FirmName, key_hash: KeyHash) {
  if @firms.has(name) { fail Refusal.name_taken }
  if @firms.size() >= max_firms { fail Refusal.village_full }
  @firms.insert(name, Firm(key_hash))
  for breed in breeds.starters { @add_goat(breed, :firm(name), :home) }
}

pub fn Village.is_key_of(self, name: FirmName, key_hash: KeyHash) -> Bool {
  @firms.get(name) is some(firm) and firm.has_key(key_hash)
}

pub fn Village.firm(self, name: FirmName) -> Firm {
  @firms.get(name) else panic("a firm is never removed")
}

// Returns the firms that have earned the most from removals, with ties in the order of their names.
pub fn Village.top_firms(self, count: Size) -> List<(FirmName, Firm)> {
  @firms.all_by(it => it.rank).limit(count).to_list()
}

// ## Payments

// Only firms keep accounts, so the parish's goats and the farm's work for nothing.
pub fn Village.pay(edit self, owner: Owner, coins: Size, score: Size = 0) {
  :firm(name) = owner else return
  var firm = @firm(name)
  firm.coins += coins
  firm.fees += score
  @firms.put(name, firm)
}

// A removal's fee is the only payment that adds to a firm's score.
fn Village.pay_fee(edit self, caller: Owner, fee: Size) { @pay(caller, fee, score: fee) }

pub fn Village.pay_wages(edit self) {
  claim @has_paid_wages(old self, (old self).workers())

  workers = @workers()
  for goat in workers { @pay(goat.owner, gardens.wage) }
}

// Returns the goats that are clearing brambles.
pub fn Village.workers(self) -> List<Goat> {
  claim if @has_sound_ids() {
    every goat in result {
      @goat_with(goat.id) == goat
        and goat.place is :garden(address)
        and @garden(address).phase is :brambles(_)
    }
  }

  var found = List<Goat>()
  for address in Address.all {
    if @garden(address).phase is :brambles(_) {
      found.append(following.roaming(@herd_at(address), []))
    }
  }

  found
}
