// Putting up a hurdle.
part of village

// Returns a new hurdle with the named goats behind it, if the garden could have one with this herd.
pub fn Village.plan_hurdle(self, address: Address, herd: [Goat], goat_names: [Text]) -> Hurdle {
  claim if succeeds {
    @garden(address).phase is :removal(_) and result.bells_left == 2
  }

  if @garden(address).phase is not :removal(_) { fail Refusal.no_removal(address) }

  var behind = List<GoatId>()
  for name in goat_names {
    goat = @goat_named(name) else fail Refusal.no_such_goat
    if not herd.any(other => other.id == goat.id) { fail Refusal.not_in_garden(goat.name) }
    if behind.has(goat.id) { fail Refusal.named_twice(goat.name) }
    behind.push(goat.id)
  }

  if not 1 <= behind.size <= hurdles.max_behind { fail Refusal.wrong_number_behind }
  Hurdle { behind }.among(herd) else fail Refusal.none_in_front
}

pub fn Village.put_up_hurdle(
  edit self,
  name: FirmName,
  address: Address,
  goat_names: [Text],
) -> Hurdle {
  // It takes no goat out of a garden, and changes no owner.
  claim identical(@goats, old @goats)

  // It replaces that garden's hurdle, and changes nothing else in any garden.
  claim if succeeds {
    result.bells_left == 2 and @garden(address).hurdle() == result and every other: Address {
      if other == address {
        @garden(other).has_same_work((old self).garden(other))
      } else {
        @garden(other) == (old self).garden(other)
      }
    }
  }

  // It costs exactly 10 coins and none of the score, and a firm gets one between two bells.
  claim if succeeds {
    (old @firms).row(name) is some(was)
      and @firms.row(name) is some(now)
      and now.coins == was.coins - 10
      and now.fees == was.fees
      and was.last_hurdle != @bells_rung
      and now.last_hurdle == @bells_rung
      and now.has_key_of(was)
      and @firms.differs_only_at(old @firms, name)
  }

  hurdle = @plan_hurdle(address, @herd_at(address), goat_names)
  var firm = @firm(name)
  if firm.coins < hurdles.price { fail Refusal.too_dear(hurdles.price, firm.coins) }
  if firm.last_hurdle == @bells_rung { fail Refusal.had_hurdle }
  firm.coins -= hurdles.price
  firm.last_hurdle = @bells_rung
  @firms.put(name, firm)
  @put_garden(address, @garden(address).with_hurdle(hurdle))
  hurdle
}
