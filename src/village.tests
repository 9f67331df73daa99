fn village_with(firm_names: [FirmName]) -> Village {
  var village = Village.new()
  for name in firm_names { village.found_firm(name, firms.hash_key(name)) }
  village
}

// Returns whether the rules allow this edit. The tests break each rule on purpose, which the
// commands never do.
fn is_allowed(before: Village, make_edit: fn(edit Village)) -> Bool {
  var after = copy before, tx = saved_state.fake_tx("", Moment.epoch())
  make_edit(edit after)
  saved_state.run_rules(before, after, edit tx)
  tx.broken_rule is none
}

fn Village.alter(edit self, id: GoatId, make_edit: fn(edit Goat)) {
  expect @goats.update(id, goat => make_edit(edit goat))
}

test "every goat has a name of its own, even once the plain names run out" {
  village = village_with(List.filled_by(50, i => FirmName("firm-{i}")))
  for goat in village.goats.all().values() { expect village.goat_named(goat.name) == goat }
  expect village.goats.size() == 150
}

test "the rules don't let a goat's nature change" {
  village = village_with(["acme"])
  expect is_allowed(village, it => it.alter(1, goat => { goat.name = "Gruff" }))
  expect not is_allowed(village, it => it.alter(1, goat => { goat.tastes = [:spots] }))
  expect not is_allowed(village, it => it.alter(1, goat => { goat.charms = [:spots] }))
  expect not is_allowed(village, it => it.alter(1, goat => { goat.id = 9 }))
}

test "the rules don't let a firm's goat change hands, or vanish from a garden" {
  var village = village_with(["acme", "rival"])
  village.alter(1, goat => { goat.place = :garden(:mill) })
  village.add_goat(breeds.champion, :dealer, :home)
  expect not is_allowed(village, it => it.alter(1, goat => { goat.owner = :firm("rival") }))
  expect not is_allowed(village, it => it.alter(2, goat => { goat.owner = :dealer }))
  expect not is_allowed(village, it => it.goats.remove(1))
  expect is_allowed(village, it => it.goats.remove(2))
  expect is_allowed(village, it => it.alter(7, goat => { goat.owner = :firm("rival") }))
}

test "the rules don't let a job end or pay while a named goat is in the garden" {
  var village = village_with(["acme"])
  for id in [1, 2] {
    village.alter(id, goat => { goat.place = :garden(:mill) })
  }

  village.put_garden(:mill, Garden { phase: :removal(Job.naming(village.herd_at(:mill))) })
  expect not is_allowed(village, it => it.pay_fee(:firm("acme"), 5))

  leavers = each(0..=2)
  is_paid = is_allowed(village, it => {
    for id in 1..=leavers { it.move_goat(id, :home) }
    it.put_garden(:mill, Garden {})
    it.pay_fee(:firm("acme"), 5)
  })

  expect is_paid == (leavers == 2)
}
