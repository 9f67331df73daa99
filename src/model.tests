// Plays long random games, and checks each gate and bell against a plain model of the rules. The
// model shares no code with the game.
import random { Rng }
import server/saved_state
import ./addresses { Address }
import ./bell
import ./commands
import ./firms { FirmName }
import ./gardens { Garden, Job, NamedGoat, Phase }
import ./goats { Goat, GoatId, Owner }
import ./hurdles { Hurdle }
import ./look
import ./protocol { Command }
import ./village { Village }

const players: List<FirmName> = ["acme", "rival", "third"]

// Who sold each goat, as the model itself saw it happen.
type Sellers = Map<GoatId, Owner>

fn model_hearts(admirer: Goat, other: Goat) -> Int {
  var hearts = 0
  for rank, charm in admirer.tastes {
    if other.charms.has(charm) { hearts += [3, 2, 1][rank] }
  }

  hearts
}

fn model_hurdle(garden: Garden) -> Hurdle? {
  :removal(job) = garden.phase else return none
  job.hurdle
}

// The model treats each side of a hurdle as a herd of its own.
fn side_of(garden: Garden, herd: [Goat], goat: Goat) -> List<Goat> {
  hurdle = model_hurdle(garden) else return copy herd
  behind = herd.filter(other => hurdle.behind.has(other.id))
  if behind.has(goat) { behind } else { herd.filter(other => not behind.has(other)) }
}

fn model_favorite(herd: [Goat], goat: Goat) -> Goat? {
  admired = herd.filter(other => other.id != goat.id and model_hearts(goat, other) > 0)
  admired.sorted_by(other => (model_hearts(goat, other), other.id)).last()
}

// A goat leaves if its chain ends at one of the firm's goats. A longer walk than this is a circle.
fn model_leaves(herd: [Goat], goat: Goat, firm: FirmName) -> Bool {
  var current = copy goat
  for _ in 0..herd.size {
    current = model_favorite(herd, current) else return current.owner == :firm(firm)
  }

  false
}

fn model_is_settled(herd: [Goat], goat: Goat) -> Bool {
  var current = copy goat
  for _ in 0..herd.size {
    current = model_favorite(herd, current) else return false
    if current == goat { return true }
  }

  false
}

// This finds goats by their owners, and not by the index of gardens that the game uses.
fn all_goats(village: Village) -> List<Goat> {
  owned = players.flat_map(name => village.goats_of(:firm(name)))
  others = [Owner.parish, Owner.dealer, Owner.farm].flat_map(owner => village.goats_of(owner))
  (owned + others).sorted_by(goat => goat.id)
}

// Makes one change as the server would, for a firm or else for the parish. It may be refused, but
// no fair move breaks a saved rule.
fn change<E>(edit village: Village, firm: FirmName?, make_edit: fn(edit Village) fails E) {
  var draft = copy village, tx = saved_state.fake_tx(firm else "", Moment.epoch())
  make_edit(edit draft)
  saved_state.run_rules(village, draft, edit tx)
  expect tx.broken_rule is none
  village = draft
}

// Runs a command, and returns its reply, or none if it's refused.
fn run(edit village: Village, firm: FirmName, command: Command) -> Text? {
  var reply = ""
  change(edit village, firm, it => { reply = commands.run(edit it, firm, command) }) catch _ {
    return none
  }

  reply
}

fn model_price(goat: Goat) -> Int { 10 * goat.charms.size + 15 * (3 - goat.tastes.size) }

fn goats_owned(village: Village, firm: FirmName) -> Int {
  all_goats(village).count(goat => goat.owner == :firm(firm))
}

// Returns whether the firm got the goat.
fn buy(edit village: Village, firm: FirmName, goat: Goat) -> Bool {
  left = village.firm(firm).coins - model_price(goat)
  is_fair = goat.owner is :dealer and left >= 0 and goats_owned(village, firm) < 8
  expect (run(edit village, firm, :buy(goat.name)) is not none) == is_fair
  if is_fair {
    expect village.firm(firm).coins == left
    expect all_goats(village).has(Goat { ..goat, owner: :firm(firm) })
  }

  is_fair
}

fn sell(edit village: Village, edit sellers: Sellers, firm: FirmName, goat: Goat) {
  before = copy village
  is_fair = goat.owner == :firm(firm) and goats_owned(village, firm) > 1
  expect (run(edit village, firm, :sell(goat.name)) is not none) == is_fair
  if not is_fair { return }

  sellers[goat.id] = :firm(firm)
  for name in players {
    price = if name == firm { model_price(goat) / 2 } else { 0 }
    expect village.firm(name).coins == before.firm(name).coins + price
    expect village.firm(name).fees == before.firm(name).fees
  }

  expect all_goats(village)
    == all_goats(before)
      .filter(other => other != goat or goat.place is not :home)
      .map(other => if other == goat { Goat { ..goat, owner: :farm, seller: firm } } else { other })
  expect Address.all.all(address => village.garden(address) == before.garden(address))
  expect village.news.latest == before.news.latest
}

// Imagines the party in the garden, buys any of them that are for sale, and sends them in.
fn send(edit village: Village, firm: FirmName, address: Address, party: [Goat]) {
  names = party.map(goat => goat.name)
  preview: Text? = look.imagine(village, address, firm, names) catch _ { none }
  for goat in party {
    if goat.owner is :dealer and not buy(edit village, firm, goat) { return }
  }

  goats = all_goats(village)
  is_fair = village.garden(address).phase is not :blooming
    and goats.count(goat => goat.place == :garden(address)) + party.size <= 24
    and goats.all(
      goat => not names.has(goat.name) or (goat.owner == :firm(firm) and goat.place is :home)
    )

  garden = village.garden(address)
  reply = run(edit village, firm, :send(address, names))
  expect village.garden(address) == garden
  expect (reply is not none) == is_fair and (preview is not none) == is_fair
  (some(sent), some(imagined)) = (reply, preview) else return

  // Apart from their headings, what was imagined is what can now be seen.
  seen = look.at_garden(village, address, firm)
  expect imagined.lines()[1..] == seen.lines()[2..] and sent.lines().last() == seen.lines().last()
  expect all_goats(village) == goats.map(goat => {
    if names.has(goat.name) { Goat { ..goat, place: :garden(address) } } else { goat }
  })
}

// Imagines a hurdle and then asks for it. `served` has the firms that have had theirs since the
// bell.
fn hurdle(
  edit village: Village,
  edit served: List<FirmName>,
  firm: FirmName,
  address: Address,
  party: [Goat],
) {
  names = party.map(goat => goat.name)
  preview: Text? = look.imagine(village, address, firm, [], names) catch _ { none }
  before = copy village
  herd = all_goats(before).filter(goat => goat.place == :garden(address))
  behind = herd.filter(goat => party.has(goat)).map(goat => goat.id)
  fits = before.garden(address).phase is :removal(_)
    and behind.size == party.size
    and party.size <= 2
    and party.size < herd.size
  is_fair = fits and before.firm(firm).coins >= 10 and not served.has(firm)

  reply = run(edit village, firm, :hurdle(address, names))
  expect (reply is not none) == is_fair and (preview is not none) == fits
  (some(done), some(imagined)) = (reply, preview) else return

  served.push(firm)
  seen = look.at_garden(village, address, firm)
  expect imagined.lines()[1..] == seen.lines()[2..] and done.lines().last() == seen.lines().last()
  expect all_goats(village) == all_goats(before)
  expect village.firm(firm).coins == before.firm(firm).coins - 10
  expect before.garden(address).phase is :removal(job)
    and village.garden(address).phase
      == :removal(Job { ..job, hurdle: Hurdle { behind, bells_left: 2 } })
}

fn expect_shown(view: Str, garden: Garden, herd: [Goat]) {
  expect view.contains("Behind the hurdle") == (model_hurdle(garden) is not none)
  for at, goat in herd {
    leader = model_favorite(side_of(garden, herd, goat), goat)
    follows = leader.map(it => "{it.name} ({model_hearts(goat, it)})") else "nobody"
    row = view.lines()[3 + at]
    expect row.starts_with("{goat.name} ") and row.ends_with(" {follows}")
  }
}

// What's left of a garden's work when only these goats stay, and its job isn't done.
fn phase_with(garden: Garden, stayers: [Goat]) -> Phase {
  :removal(job) = garden.phase else return garden.phase
  was = job.hurdle else return garden.phase
  behind = was.behind.filter(id => stayers.any(goat => goat.id == id))
  is_down = behind.is_empty() or stayers.all(goat => behind.has(goat.id))
  :removal(Job { ..job, hurdle: if is_down { none } else { Hurdle { ..was, behind } } })
}

// Looks at the garden, opens the gate, and returns the fee.
fn open(edit village: Village, firm: FirmName, address: Address) -> Int {
  preview = look.at_garden(village, address, firm)
  before = all_goats(village)
  herd = before.filter(goat => goat.place == :garden(address))
  garden = village.garden(address)
  expect_shown(preview, garden, herd)

  leavers = herd.filter(goat => model_leaves(side_of(garden, herd, goat), goat, firm))
  expected = before
    .filter(goat => not (leavers.has(goat) and goat.owner is not :firm(_)))
    .map(goat => if leavers.has(goat) { Goat { ..goat, place: :home } } else { goat })

  stayers = expected.filter(goat => goat.place == :garden(address))
  var fee = 0, is_done = false
  if garden.phase is :removal(job) {
    is_done = job.named.all(named => stayers.all(goat => goat.id != named.id))
    heads = job.named.count(named => named.counts_for != :firm(firm))
    if is_done and heads > 0 { fee = 10 * min(heads, 5) + garden.roses }
  }

  purses = players.map(name => village.firm(name).coins + if name == firm { fee } else { 0 })
  expect run(edit village, firm, :open(address)) is not none
  expect all_goats(village) == expected
  expect players.map(name => village.firm(name).coins) == purses
  expect village.garden(address).phase
    == if is_done { :blooming } else { phase_with(garden, stayers) }
  expect village.garden(address).hired == garden.hired

  forecast = preview.lines().last() else panic("a preview ends with its forecast")
  promised = forecast.replace(",", "").words().map(word => copy word)
  expect herd.filter(goat => promised.has(goat.name)) == leavers
  expect promised.has("{fee}") == is_done
  fee
}

// Checks what a bell has made of the garden's work, and that it hired a goat only for brambles.
fn expect_work(before: Village, after: Village, sellers: Sellers, address: Address, workers: Size) {
  herd = all_goats(before).filter(goat => goat.place == :garden(address))
  named =
    herd.map(goat => NamedGoat { id: goat.id, counts_for: sellers.get(goat.id) else goat.owner })
  new_job = Phase.removal(Job { named, bells_left: 30 })
  was = before.garden(address)
  now = after.garden(address)
  var hires = 0
  match was.phase {
    :blooming if herd.is_empty() =>
      expect now == was or (now.phase is :brambles(3..=9) and now.roses == 30 and now.hired == 0)
    :blooming => expect now.phase == new_job
    :brambles(_) if was.hired == 5 and herd.is_empty() => expect now.phase is :blooming
    :brambles(left) if workers >= left or was.hired == 5 => expect now.phase == new_job
    :brambles(left) => {
      expect now.phase == :brambles(left - workers) and now.hired == was.hired + 1
      hires = 1
    }
    :removal(job) if job.bells_left == 1 => expect now.phase is :blooming
    :removal(job) => {
      standing = if job.hurdle is some(Hurdle { behind, bells_left: 2 }) {
        some(Hurdle { behind, bells_left: 1 })
      } else {
        none
      }

      expect now.phase == :removal(Job { ..job, bells_left: job.bells_left - 1, hurdle: standing })
    }
  }

  news = after.news.since(before.news.latest, "acme")
  expect news.contains("The hurdle in the {address.name} garden comes down.")
    == (model_hurdle(was)?.bells_left == 1 and now.phase is :removal(_))

  newcomers = all_goats(after).filter(goat => goat.place == :garden(address) and not herd.has(goat))
  expect newcomers.size == hires and newcomers.all(goat => goat.owner is :parish)
}

// Rings the bell, and checks the wages, the roses, and that only a deadline moves a firm's goat.
fn ring(edit village: Village, sellers: Sellers, edit rng: Rng) {
  before = copy village
  change(edit village, none, it => bell.ring(edit it, edit rng))

  var purses = players.map(name => before.firm(name).coins)
  for address in Address.all {
    garden = before.garden(address)
    herd = all_goats(before).filter(goat => goat.place == :garden(address))
    workers = herd.filter(goat => not model_is_settled(side_of(garden, herd, goat), goat))
    for at, name in players {
      if garden.phase is :brambles(_) {
        purses[at] += 2 * workers.count(goat => goat.owner == :firm(name))
      }
    }

    expect_work(before, village, sellers, address, workers.size)
    if herd.is_empty() { continue }
    expect village.garden(address).roses == max(garden.roses - (herd.size - workers.size), 0)

    stayers = all_goats(village).filter(goat => goat.place == :garden(address))
    if garden.phase is :removal(job) and job.bells_left == 1 {
      expect stayers.is_empty()
    } else {
      expect stayers[..herd.size] == herd
    }
  }

  expect players.map(name => village.firm(name).coins) == purses
}

// Makes one random move, and returns the fee that it earned. Now and then it names any goat at all.
fn take_turn(
  edit village: Village,
  edit served: List<FirmName>,
  edit sellers: Sellers,
  edit rng: Rng,
) -> Int {
  firm = players[rng.below(players.size)]
  own = village.goats_of(:firm(firm))
  at_home = own.filter(goat => goat.place is :home)
  for_sale = village.goats_of(:dealer)
  is_wild = rng.below(6) == 0
  anyone = all_goats(village)
  match rng.below(20) {
    0..=5 => {
      ring(edit village, sellers, edit rng)
      served.clear()
    }
    6 | 7 => for goat in rng.sample(if is_wild { anyone } else { for_sale }, 1) {
      _ = buy(edit village, firm, goat)
    }
    8 => for goat in rng.sample(if is_wild { anyone } else { own }, 1) {
      sell(edit village, edit sellers, firm, goat)

      // Sellers that never restocked would soon have no lures, and finish no jobs.
      for other in for_sale.sorted_by(other => model_price(other)).first_items(1) {
        _ = buy(edit village, firm, other)
      }
    }
    9..=12 => {
      address = Address.all[rng.below(Address.all.size)]
      herd = anyone.filter(goat => goat.place == :garden(address))
      party_size = rng.between(1, 3)
      party = rng.sample(if is_wild { anyone + herd + herd } else { herd }, party_size)
      if party.is_empty() { return 0 }
      hurdle(edit village, edit served, firm, address, party)
      if rng.below(2) == 0 { return open(edit village, firm, address) }
    }
    else => {
      address = Address.all[rng.below(Address.all.size)]
      party_size = rng.below(3)
      party = rng.sample(if is_wild { anyone } else { at_home }, party_size)
      if not party.is_empty() { send(edit village, firm, address, party) }
      return open(edit village, firm, address)
    }
  }

  0
}

test "random games agree with the model, and no fair move breaks a saved rule" {
  set_time_limit(120s)
  var village = Village.new(), rng = random.new(each(0..12)), fees = 0, served = List<FirmName>()
  for name in players {
    change(edit village, none, it => it.found_firm(name, [0; 32]))
  }

  var has_sold_in_garden = false, sellers = Sellers()
  for _ in 0..750 {
    fees += take_turn(edit village, edit served, edit sellers, edit rng)
    if not village.goats_of(:farm).is_empty() { has_sold_in_garden = true }

    // A job never outlasts its goats, even when the champion has been.
    for address in Address.all {
      if village.garden(address).phase is :removal(job) {
        expect village.herd_at(address).any(goat => job.names(goat))
      }
    }
  }

  expect fees > 0 and fees == players.sum(name => village.firm(name).fees)
  expect players.any(name => village.firm(name).last_hurdle is not none) and has_sold_in_garden
}

// Players know a goat only by its name, and may act on one that they read any time ago.
test "a name always means the same goat, however crowded the village" {
  var village = Village.new(), rng = random.new(each(0..3)), first_bearers = Map<Text, GoatId>()
  bystanders = List.filled_by(each(0, 20, 40), i => FirmName("firm-{i}"))
  for name in players + bystanders { village.found_firm(name, [0; 32]) }

  var served = List<FirmName>(), sellers = Sellers()
  for _ in 0..500 {
    _ = take_turn(edit village, edit served, edit sellers, edit rng)
    for goat in all_goats(village) + bystanders.flat_map(name => village.goats_of(:firm(name))) {
      expect first_bearers.get_or_insert(goat.name.lower_ascii(), goat.id) == goat.id
    }
  }
}
