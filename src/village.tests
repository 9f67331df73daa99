import ./samples { acme, parish, rival, set_hurdle, village_of }

const nature_rule = "a goat's name, age, charms and tastes never change"
const owner_rule = "a firm's goat stays its own, unless that firm sells it"
const seller_rule = "a goat counts as its firm's own in a fee, even once it's sold"
const stock_rule = "only the parish brings in a goat, or withdraws one of the dealer's"
const send_rule = "only its owner sends a goat out, and only from home"
const job_rule = "a job ends only when every goat that it names has left"
const leave_rule = "a goat leaves only behind its favorite, or at its owner's call"
const home_rule = "a goat that's sent out is home within 60 bells"
const posting_rule = "only the parish posts a job, which is true to the garden's goats"
const firm_rule = "every firm starts alike, never closes, and keeps its key"
const pay_rule = "a firm's coins and score change by just what's due"
const hurdle_rule = "a hurdle is paid for, moves no goat, and lasts two bells at most"
const news_rule = "the news tells of 30 moves between bells, and of finished jobs"

// Returns the first rule that `actor` would break by this edit. The tests break each on purpose,
// which the commands never do.
fn Village.broken_by<E>(self, actor: Owner, make_edit: fn(edit Village) fails E) -> Text? {
  // The parish's changes are made for no user.
  user: Str = if actor is :firm(name) { name } else { "" }
  var after = copy self, tx = saved_state.fake_tx(user, Moment.epoch())
  expect actor_of(tx) == actor
  make_edit(edit after)
  saved_state.run_rules(self, after, edit tx)
  tx.broken_rule.map(failure => "{failure.text()}")
}

// ## Villages to start from

// A village with these goats in the mill garden. Goats 1 to 3 are acme's: 1 admires 2, and 2 and 3
// admire each other. Goats 4 to 6 are rival's, and are just like them.
fn starters_at_mill(ids: [GoatId]) -> Village {
  var village = village_of(["acme", "rival"])
  for id in ids { village.move_goat(id, :garden(:mill)) }
  village
}

// A village with a job at the mill, where acme's goat 2 can lead rival's goat 4 out for a fee
// of 40.
fn chain_at_mill(bells_left: Size = 30) -> Village {
  var village = starters_at_mill([2, 4])
  job = Job { ..Job.naming(village.herd_at(:mill)), bells_left }
  village.put_garden(:mill, Garden { phase: :removal(job) })
  village
}

// ## Edits that skip the commands' checks

fn Village.alter(edit self, id: GoatId, make_edit: fn(edit Goat)) {
  expect @goats.update(id, goat => make_edit(edit goat))
}

fn Village.hand_over(edit self, id: GoatId, owner: Owner) {
  @alter(id, goat => { goat.owner = owner })
}

fn Village.hand_to_farm(edit self, id: GoatId, seller: FirmName?) {
  @alter(id, goat => { goat = Goat { ..goat, owner: :farm, seller } })
}

fn Village.fetch(edit self, ids: [GoatId]) {
  for id in ids { @move_goat(id, :home) }
}

fn Village.end_job(edit self) {
  @fetch([2, 4])
  @put_garden(:mill, Garden {})
}

// Takes coins from acme, and marks its hurdle for this bell as used.
fn Village.charge_for_hurdle(edit self, coins: Size) {
  var firm = @firm("acme")
  firm.coins -= coins
  firm.last_hurdle = @bells_rung
  @firms.put("acme", firm)
}

// ## Tests

test "every goat has a name of its own, even once the plain names run out" {
  village = village_of(List.filled_by(50, i => FirmName("firm-{i}")))
  for goat in village.goats.all().values() { expect village.goat_named(goat.name) == goat }
  expect village.goats.size() == 150
}

test "the rules don't let a goat's nature change" {
  village = village_of(["acme"])
  actor = each(acme, parish)
  expect village.broken_by(actor, it => it.alter(1, goat => { goat.id = 1 })) is none
  expect village.broken_by(actor, it => it.alter(1, goat => { goat.name = "Gruff" })) == nature_rule
  expect village.broken_by(actor, it => it.alter(1, goat => { goat.tastes = [] })) == nature_rule
  expect village.broken_by(actor, it => it.alter(1, goat => { goat.charms = [] })) == nature_rule
  expect village.broken_by(actor, it => it.alter(1, goat => { goat.id = 9 })) == nature_rule
}

test "the rules don't let a firm's goat change hands, or vanish from a garden" {
  var village = village_of(["acme", "rival"])
  village.move_goat(1, :garden(:mill))
  actor = each(acme, rival, parish)
  expect village.broken_by(actor, it => it.hand_over(1, rival)) == owner_rule
  expect village.broken_by(actor, it => it.hand_over(2, :dealer)) == owner_rule
  expect village.broken_by(actor, it => it.goats.remove(1)) == owner_rule
}

test "the rules let only its owner sell a goat" {
  village = village_of(["acme", "rival"])
  actor = each(acme, rival, parish)
  broken = village.broken_by(actor, it => {
    it.goats.remove(1)
    it.pay(acme, 30)
  })

  expect broken == if actor == acme { none } else { some(owner_rule) }
}

test "the rules let only its owner sell a goat that's out, at its price, and leave it there" {
  village = starters_at_mill([1])
  actor = each(acme, rival, parish)
  place = each(Place.garden(:mill), Place.garden(:forge), Place.home)
  coins = each(0, 30, 31)
  broken = village.broken_by(actor, it => {
    it.hand_to_farm(1, "acme")
    it.move_goat(1, place)
    it.pay(acme, coins)
  })

  expect broken
    == if actor != acme or place != :garden(:mill) {
      some(owner_rule)
    } else if coins != 30 {
      some(pay_rule)
    } else {
      none
    }
}

test "the rules don't let the farm's goat be taken back, or paid for again" {
  var village = starters_at_mill([1])
  village.hand_over(1, :farm)
  owner = each(acme, Owner.dealer, parish)
  expect village.broken_by(each(acme, parish), it => it.hand_over(1, owner)) == owner_rule
  expect village.broken_by(acme, it => it.pay(acme, 30)) == pay_rule
}

test "the rules don't let a sale forget whose goat it was" {
  var village = starters_at_mill([1])
  expect village.broken_by(acme, it => { _ = it.sell_goat("acme", names.for_id(1)) }) is none

  seller: FirmName? = each(none, some(FirmName("rival")))
  expect village.broken_by(acme, it => {
    it.hand_to_farm(1, seller)
    it.pay(acme, 30)
  }) == seller_rule

  village.hand_to_farm(1, "acme")
  expect village.broken_by(each(acme, parish), it => it.hand_to_farm(1, seller)) == seller_rule
}

test "the rules let a firm get a goat only by founding or by buying it" {
  var village = village_of(["acme", "rival"])
  village.add_goat(Breed { charms: [], tastes: [:hat, :bell, :musk] }, :dealer, :home)
  expect village.broken_by(rival, it => it.hand_over(7, rival)) is none
  expect village.broken_by(acme, it => it.hand_over(7, rival)) == owner_rule
  expect village.broken_by(parish, it => it.found_firm("third", [0; 32])) is none
  expect village.broken_by(acme, it => it.add_goat(breeds.champion, acme, :home)) == owner_rule
}

test "the rules let only its owner send a goat out, and not from one garden to another" {
  var village = village_of(["acme", "rival"])
  village.move_goat(1, :garden(:forge))
  actor = each(acme, rival, parish)
  broken = village.broken_by(actor, it => it.move_goat(2, :garden(:mill)))
  expect broken == if actor == acme { none } else { some(send_rule) }
  expect village.broken_by(actor, it => it.move_goat(1, :garden(:mill))) == send_rule
}

test "the rules let a chain leave only whole, and at the call of its leader's owner" {
  village = starters_at_mill([2, 4])
  expect village.broken_by(acme, it => it.fetch([2, 4])) is none
  expect village.broken_by(acme, it => it.fetch([each(2, 4)])) == leave_rule
  expect village.broken_by(each(rival, parish), it => it.fetch([2, 4])) == leave_rule
}

test "the rules don't let a circle leave, even together" {
  village = starters_at_mill([2, 3])
  actor = each(acme, parish)
  expect village.broken_by(actor, it => it.fetch([2])) == leave_rule
  expect village.broken_by(actor, it => it.fetch([2, 3])) == leave_rule
}

test "the rules don't let a goat of the parish's or the farm's wander off" {
  var village = starters_at_mill([])
  village.add_goat(breeds.starters[0], each(parish, Owner.farm), :garden(:mill))
  expect village.broken_by(each(acme, parish), it => it.goats.remove(7)) == leave_rule
}

test "the rules let the parish clear a garden only at the deadline, and then wholly" {
  var village = starters_at_mill([2, 3])
  bells_left = each(1, 2)
  job = Job { ..Job.naming(village.herd_at(:mill)), bells_left }
  village.put_garden(:mill, Garden { phase: :removal(job) })
  broken = village.broken_by(parish, it => it.fetch([2, 3]))
  expect broken == if bells_left == 1 { none } else { some(leave_rule) }
  expect village.broken_by(parish, it => it.fetch([2])) == leave_rule
  expect village.broken_by(acme, it => it.fetch([2, 3])) == leave_rule
}

test "the rules don't let a goat follow another out from the far side of a hurdle" {
  var village = chain_at_mill()
  set_hurdle(edit village, :mill, Hurdle { behind: [4] })
  expect village.broken_by(acme, it => it.fetch([2, 4])) == leave_rule
}

test "the rules don't let a job end or pay while a named goat is in the garden" {
  village = chain_at_mill()
  expect village.broken_by(acme, it => it.pay_fee(acme, 40)) == pay_rule
  expect village.broken_by(acme, it => it.pay(acme, 40)) == pay_rule

  leavers: List<GoatId> = each([], [2], [2, 4])
  broken = village.broken_by(acme, it => {
    it.fetch(leavers)
    it.put_garden(:mill, Garden {})
    it.pay_fee(acme, 40)
  })

  expect broken == if leavers.size == 2 { none } else { some(job_rule) }
}

test "the rules want a job to pay its exact fee, in coins and score, to the remover alone" {
  fee = each(0, 39, 40, 41)
  (tipped, tip) = each((acme, 0), (acme, 1), (rival, 40))
  broken = chain_at_mill().broken_by(acme, it => {
    it.end_job()
    it.pay_fee(acme, fee)
    it.pay(tipped, tip)
  })

  expect broken == if fee == 40 and tip == 0 { none } else { some(pay_rule) }
}

test "the rules let nobody be paid at the deadline" {
  (fee, coins) = each((0, 0), (40, 0), (0, 40), (0, 2))
  broken = chain_at_mill(bells_left: 1).broken_by(parish, it => {
    it.bells_rung += 1
    it.end_job()
    it.pay_fee(acme, fee)
    it.pay(acme, coins)
  })

  expect broken == if fee + coins == 0 { none } else { some(pay_rule) }
}

test "the rules don't let a job be paid and stay open, or come back" {
  var village = chain_at_mill()
  garden = village.garden(:mill)
  expect village.broken_by(acme, it => {
    it.fetch([2, 4])
    it.pay_fee(acme, 40)
  }) == pay_rule

  village.put_garden(:mill, Garden {})
  expect village.broken_by(parish, it => it.put_garden(:mill, garden)) is none
  expect village.broken_by(acme, it => it.put_garden(:mill, garden)) == posting_rule

  village.end_job()
  expect village.broken_by(parish, it => it.put_garden(:mill, garden)) == posting_rule
}

test "the rules don't let a job list a firm's goat as anyone else's" {
  village = starters_at_mill([2])
  owner = each(acme, rival, parish, Owner.farm)
  garden = Garden { phase: :removal(Job { named: [NamedGoat { id: 2, counts_for: owner }] }) }
  expect village.broken_by(parish, it => it.put_garden(:mill, garden))
    == if owner == acme { none } else { some(posting_rule) }
}

test "the rules don't let a bell pass without bringing a goat nearer home" {
  var village = starters_at_mill([2, 3])
  job = Job.naming(village.herd_at(:mill))
  half_job = Job.naming(village.herd_at(:mill)[..1])
  (was, now, is_nearer) = each(
    (Garden { phase: :brambles(9), hired: 4 }, Garden { phase: :brambles(9), hired: 5 }, true),
    (Garden { phase: :brambles(9), hired: 4 }, Garden { phase: :brambles(8), hired: 4 }, false),
    (Garden { phase: :brambles(9), hired: 5 }, Garden { phase: :brambles(9), hired: 6 }, false),
    (Garden { phase: :brambles(9), hired: 5 }, Garden { phase: :removal(job) }, true),
    (Garden { phase: :brambles(9), hired: 5 }, Garden {}, false),
    (Garden {}, Garden { phase: :brambles(9) }, false),
    (Garden {}, Garden { phase: :removal(half_job) }, false),
    (Garden { phase: :removal(job) }, Garden { phase: :removal(job) }, false),
  )

  village.put_garden(:mill, was)
  broken = village.broken_by(parish, it => {
    it.bells_rung += 1
    it.put_garden(:mill, now)
  })

  expect broken == if is_nearer { none } else { some(home_rule) }
}

test "the rules don't let a firm put off a deadline" {
  village = chain_at_mill(bells_left: 29)
  later = chain_at_mill().garden(:mill)
  expect village.broken_by(acme, it => it.put_garden(:mill, later)) == home_rule
}

test "the rules allow a wage only at a bell, for a goat that's clearing brambles" {
  var village = starters_at_mill([1, 2, 3])
  village.put_garden(:mill, Garden { phase: :brambles(5) })
  bells = each(0, 1)
  coins = each(1, 2, 6)
  broken = village.broken_by(parish, it => {
    it.bells_rung += bells
    it.put_garden(:mill, Garden { phase: :brambles(5), hired: bells })
    it.pay(acme, coins)
  })

  expect broken == if bells == 1 and coins == 2 { none } else { some(pay_rule) }
}

test "the rules don't let a goat be bought or sold at the wrong price" {
  var village = village_of(["acme"])
  village.add_goat(Breed { charms: [:hat], tastes: [:hat, :bell, :musk] }, :dealer, :home)
  expect village.broken_by(acme, it => it.hand_over(4, acme)) == pay_rule
  expect village.broken_by(acme, it => it.goats.remove(1)) == pay_rule

  names = village.goats.all().values().map(goat => goat.name)
  tip = each(0, 1)
  is_buying = each(true, false)
  broken = village.broken_by(acme, it => {
    _ = if is_buying { it.buy_goat("acme", names[3]) } else { it.sell_goat("acme", names[0]) }
    it.pay(acme, tip)
  })

  expect broken == if tip == 0 { none } else { some(pay_rule) }
}

test "the rules let only the parish stock the market, so that no firm is paid for doing so" {
  var village = village_of(["acme"])
  village.add_goat(breeds.starters[0], :dealer, :home)
  actor = each(acme, parish)
  expected = if actor == parish { none } else { some(stock_rule) }

  // The goat costs 60 and sells for 30, and the firm's coins move by the difference.
  difference = if actor == parish { 0 } else { 30 }
  expect village.broken_by(actor, it => {
    it.add_goat(breeds.starters[0], :dealer, :home)
    it.pay(acme, difference)
  }) == expected

  expect village.broken_by(actor, it => {
    it.goats.remove(4)
    var firm = it.firm("acme")
    firm.coins -= difference
    it.firms.put("acme", firm)
  }) == expected
}

test "the rules don't let a firm close, change its key or start rich" {
  village = village_of(["acme"])
  expect village.broken_by(parish, it => it.firms.remove("acme")) == firm_rule
  expect village.broken_by(acme, it => it.firms.put("acme", Firm([7; 32]))) == firm_rule
  expect village.broken_by(parish, it => {
    it.found_firm("rich", [7; 32])
    it.pay(:firm("rich"), 1)
  }) == firm_rule
}

test "the rules want exactly 10 coins for a hurdle, and allow a firm one between two bells" {
  var village = chain_at_mill()
  hurdle = Hurdle { behind: [2] }
  expect village.broken_by(each(acme, parish), it => set_hurdle(edit it, :mill, hurdle))
    == hurdle_rule

  is_second = each(false, true)
  if is_second { village.charge_for_hurdle(0) }
  coins = each(0, 9, 10, 11)
  broken = village.broken_by(acme, it => {
    it.charge_for_hurdle(coins)
    set_hurdle(edit it, :mill, hurdle)
  })

  expect (broken is none) == (coins == 10 and not is_second)
}

test "the rules let a hurdle's 10 coins buy one hurdle, and move no goat" {
  var village = chain_at_mill()
  village.put_garden(:forge, village.garden(:mill))
  hurdled: List<Address> = each([], [:mill], [:mill, :forge])
  leavers: List<GoatId> = each([], [2, 4])
  broken = village.broken_by(acme, it => {
    it.charge_for_hurdle(10)
    for address in hurdled { set_hurdle(edit it, address, Hurdle { behind: [2] }) }
    it.fetch(leavers)
  })

  expect broken == if hurdled.size == 1 and leavers.is_empty() { none } else { some(hurdle_rule) }
}

test "the rules don't let a hurdle sit out a bell, or gain a goat" {
  var village = chain_at_mill()
  (was, now, is_fair): (Hurdle, Hurdle?, Bool) = each(
    (Hurdle { behind: [2] }, Hurdle { behind: [2], bells_left: 1 }, true),
    (Hurdle { behind: [2] }, Hurdle { behind: [4], bells_left: 1 }, false),
    (Hurdle { behind: [2] }, Hurdle { behind: [2] }, false),
    (Hurdle { behind: [2], bells_left: 1 }, Hurdle { behind: [2], bells_left: 1 }, false),
    (Hurdle { behind: [2], bells_left: 1 }, none, true),
  )

  set_hurdle(edit village, :mill, was)
  broken = village.broken_by(parish, it => {
    it.bells_rung += 1
    it.put_garden(:mill, chain_at_mill(bells_left: 29).garden(:mill).with_hurdle(now))
  })

  expect broken == if is_fair { none } else { some(hurdle_rule) }
}

test "the rules let no news slip past the count of moves, and only a bell reset it" {
  var village = village_of(["acme"])
  expect village.broken_by(acme, it => it.news.announce_move("a move", "acme")) is none
  expect village.broken_by(each(acme, parish), it => it.news.announce("a move")) == news_rule

  village.news.announce_move("a move", "acme")
  bells = each(0, 1)
  broken = village.broken_by(parish, it => {
    it.bells_rung += bells
    it.news.begin_bell()
  })

  expect broken == if bells == 1 { none } else { some(news_rule) }
}

test "the rules let a finished job have two items of news, and no more" {
  items = each(2, 3)
  broken = chain_at_mill().broken_by(acme, it => {
    _ = it.open_gate(:mill, acme)
    for _ in 0..items { it.news.announce("done", "acme") }
  })

  expect broken == if items == 2 { none } else { some(news_rule) }
}
