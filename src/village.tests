fn village_with(firm_names: [FirmName]) -> Village {
  var village = Village.new()
  for name in firm_names { village.found_firm(name, firms.hash_key(name)) }
  village
}

const parish = ""  // A change that's made for no firm, as the bell's is.

const nature_rule = "a goat's age, charms and tastes never change"
const owner_rule = "a firm's goat stays its own, unless that firm sells it from home"
const send_rule = "only its owner sends a goat out, and only from home"
const job_rule = "a job ends only when every goat that it names has left"
const leave_rule = "a goat leaves only behind its favorite, or at its owner's call"
const fee_rule = "a fee is paid only as a job ends"

// Returns the first rule that `actor` would break by this edit. The tests break each on purpose,
// which the commands never do.
fn Village.broken_by(self, actor: Str, make_edit: fn(edit Village)) -> Text? {
  var after = copy self, tx = saved_state.fake_tx(actor, Moment.epoch())
  make_edit(edit after)
  saved_state.run_rules(self, after, edit tx)
  tx.broken_rule.map(failure => "{failure.text()}")
}

fn Village.alter(edit self, id: GoatId, make_edit: fn(edit Goat)) {
  expect @goats.update(id, goat => make_edit(edit goat))
}

test "every goat has a name of its own, even once the plain names run out" {
  village = village_with(List.filled_by(50, i => FirmName("firm-{i}")))
  for goat in village.goats.all().values() { expect village.goat_named(goat.name) == goat }
  expect village.goats.size() == 150
}

test "the rules don't let a goat's nature change" {
  village = village_with(["acme"])
  actor = each("acme", parish)
  expect village.broken_by(actor, it => it.alter(1, goat => { goat.name = "Gruff" })) is none
  expect village.broken_by(actor, it => it.alter(1, goat => { goat.tastes = [] })) == nature_rule
  expect village.broken_by(actor, it => it.alter(1, goat => { goat.charms = [] })) == nature_rule
  expect village.broken_by(actor, it => it.alter(1, goat => { goat.id = 9 })) == nature_rule
}

fn Village.hand_over(edit self, id: GoatId, owner: Owner) {
  @alter(id, goat => { goat.owner = owner })
}

test "the rules don't let a firm's goat change hands, or vanish from a garden" {
  var village = village_with(["acme", "rival"])
  village.move_goat(1, :garden(:mill))
  actor = each("acme", "rival", parish)
  expect village.broken_by(actor, it => it.hand_over(1, :firm("rival"))) == owner_rule
  expect village.broken_by(actor, it => it.hand_over(2, :dealer)) == owner_rule
  expect village.broken_by(actor, it => it.goats.remove(1)) == owner_rule
}

test "the rules let only its owner sell a goat" {
  village = village_with(["acme", "rival"])
  actor = each("acme", "rival", parish)
  broken = village.broken_by(actor, it => {
    it.goats.remove(1)
    it.pay(:firm("acme"), 30)
  })

  expect broken == if actor == "acme" { none } else { some(owner_rule) }
}

test "the rules let a firm get a goat only by founding or by buying it" {
  var village = village_with(["acme", "rival"])
  village.add_goat(Breed { charms: [], tastes: [:hat, :bell, :musk] }, :dealer, :home)
  expect village.broken_by("rival", it => it.hand_over(7, :firm("rival"))) is none
  expect village.broken_by("acme", it => it.hand_over(7, :firm("rival"))) == owner_rule
  expect village.broken_by(parish, it => it.found_firm("third", [0; 32])) is none
  expect village.broken_by("acme", it => it.add_goat(breeds.champion, :firm("acme"), :home))
    == owner_rule
}

test "the rules let only its owner send a goat out, and not from one garden to another" {
  var village = village_with(["acme", "rival"])
  village.move_goat(1, :garden(:forge))
  actor = each("acme", "rival", parish)
  broken = village.broken_by(actor, it => it.move_goat(2, :garden(:mill)))
  expect broken == if actor == "acme" { none } else { some(send_rule) }
  expect village.broken_by(actor, it => it.move_goat(1, :garden(:mill))) == send_rule
}

// Puts these goats in the mill garden. Goat 1 follows 2, and 2 and 3 follow each other. They're
// acme's, and 4 to 6 are rival's and are alike.
fn village_with_herd(ids: [GoatId]) -> Village {
  var village = village_with(["acme", "rival"])
  for id in ids { village.move_goat(id, :garden(:mill)) }
  village
}

fn Village.fetch(edit self, ids: [GoatId]) {
  for id in ids { @move_goat(id, :home) }
}

test "the rules let a chain leave only whole, and at the call of its leader's owner" {
  village = village_with_herd([2, 4])
  expect village.broken_by("acme", it => it.fetch([2, 4])) is none
  expect village.broken_by("acme", it => it.fetch([each(2, 4)])) == leave_rule
  expect village.broken_by(each("rival", parish), it => it.fetch([2, 4])) == leave_rule
}

test "the rules don't let a circle leave, even together" {
  village = village_with_herd([2, 3])
  actor = each("acme", parish)
  expect village.broken_by(actor, it => it.fetch([2])) == leave_rule
  expect village.broken_by(actor, it => it.fetch([2, 3])) == leave_rule
}

test "the rules don't let a parish goat wander off" {
  var village = village_with_herd([])
  village.add_goat(breeds.starters[0], :parish, :garden(:mill))
  expect village.broken_by(each("acme", parish), it => it.goats.remove(7)) == leave_rule
}

test "the rules let the parish clear a garden only at the deadline, and then wholly" {
  var village = village_with_herd([2, 3])
  bells_left = each(1, 2)
  job = Job { ..Job.naming(village.herd_at(:mill)), bells_left }
  village.put_garden(:mill, Garden { phase: :removal(job) })
  broken = village.broken_by(parish, it => it.fetch([2, 3]))
  expect broken == if bells_left == 1 { none } else { some(leave_rule) }
  expect village.broken_by(parish, it => it.fetch([2])) == leave_rule
  expect village.broken_by("acme", it => it.fetch([2, 3])) == leave_rule
}

test "the rules don't let a job end or pay while a named goat is in the garden" {
  var village = village_with(["acme"])
  for id in [1, 2] { village.move_goat(id, :garden(:mill)) }
  village.put_garden(:mill, Garden { phase: :removal(Job.naming(village.herd_at(:mill))) })
  expect village.broken_by("acme", it => it.pay_fee(:firm("acme"), 5)) == fee_rule

  leavers = each(0..=2)
  broken = village.broken_by("acme", it => {
    for id in 1..=leavers { it.move_goat(id, :home) }
    it.put_garden(:mill, Garden {})
    it.pay_fee(:firm("acme"), 5)
  })

  expect broken == if leavers == 2 { none } else { some(job_rule) }
}
