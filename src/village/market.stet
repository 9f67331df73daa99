// Buying from the dealer, and selling to the farm.
part of village

const max_goats_per_firm = 8

pub fn Village.buy_goat(edit self, name: FirmName, goat_name: Str) -> Goat {
  goat = @goat_named(goat_name) else fail Refusal.no_such_goat
  if goat.owner is not :dealer { fail Refusal.not_for_sale(goat.name) }
  if @goats_of(:firm(name)).size >= max_goats_per_firm { fail Refusal.yard_full }

  var firm = @firm(name)
  if firm.coins < goat.price() { fail Refusal.too_dear(goat.price(), firm.coins) }
  firm.coins -= goat.price()
  @firms.put(name, firm)
  @goats.put(goat.id, Goat { ..goat, owner: :firm(name) })
  goat
}

// A goat that's sold from home leaves the village. One in a garden stays there as the farm's, since
// the gate is the only way out. A firm keeps its last, so that it can always earn.
pub fn Village.sell_goat(edit self, name: FirmName, goat_name: Str) -> Goat {
  // The goat was the seller's, and is now no firm's, so it can't be sold again. Every other goat is
  // as it was.
  claim if succeeds and (old self).has_sound_ids() {
    (old self).goat_with(result.id) == result
      and result.owner == :firm(name)
      and @goat_with(result.id)
        == if result.place is :home {
          none
        } else {
          some(Goat { ..result, owner: :farm, seller: name })
        }
      and @goats.differs_only_at(old @goats, result.id)
  }

  // The seller gets half its price and no score, and nobody else gets anything.
  claim if succeeds {
    (old @firms).row(name) is some(was)
      and @firms.row(name) is some(now)
      and now.coins == was.coins + result.price() / 2
      and now.fees == was.fees
      and @firms.differs_only_at(old @firms, name)
  }

  // It changes no job or hurdle and makes no news, and a refusal changes nothing.
  claim identical(@gardens, old @gardens) and identical(@news, old @news)
  claim if fails { identical(self, old self) }

  goat = @own_goat(name, goat_name)
  if @goats_of(:firm(name)).size == 1 { fail Refusal.last_goat }
  match goat.place {
    :home => @goats.remove(goat.id)
    :garden(_) => @goats.put(goat.id, Goat { ..goat, owner: :farm, seller: name })
  }

  @pay(goat.owner, goat.resale_price())
  goat
}

pub fn Village.withdraw_oldest_from_market(edit self) {
  if @goats_of(:dealer).first() is some(goat) { @goats.remove(goat.id) }
}
