import ./gardens { Garden }
import ./goats { GoatId }
import ./hurdles { Hurdle }
import ./refusal { Refusal }
import ./samples {
  acme, goat, rival, set_hurdle, stock, sweethearts, village_with_hurdle, village_with_job,
}

// Runs a line as a firm's player would. A refusal leaves the village as it was.
fn say(edit village: Village, firm: FirmName, line: Str) -> Text {
  :command(command) = protocol.parse(line) else panic("{line} isn't a command")
  var draft = copy village
  reply = run(edit draft, firm, command)
  village = draft
  reply
}

// Each firm's second goat has a hat, which the sweethearts can't resist.
fn charmer_of(village: Village, firm: FirmName) -> Text { village.goats_of(:firm(firm))[1].name }

test "a lured herd pays once, and every goat goes to its own home" {
  var herd = sweethearts()
  herd[0].owner = rival
  var village = village_with_job(herd)
  [lured, stray] = village.herd_at(:mill).map(goat => goat.name) else panic("two goats")
  charmer = charmer_of(village, "acme")

  expect say(edit village, "acme", "open mill") == "You open the gate and call. Nobody stirs.\n"
  expect say(edit village, "acme", "send mill {charmer}") == """
    You let {charmer} into the mill garden.
    Opening the gate would bring out {charmer}, {lured} and {stray}, and pay 50 coins.

    """
  expect say(edit village, "acme", "open mill") == """
    You open the gate and call. Out trot {charmer}, {lured} and {stray}.
    The job is done! Old Mr Grist pays you 50 coins.

    """
  expect say(edit village, "acme", "open mill").contains("Nobody stirs")

  expect village.firm("acme").coins == 80 and village.firm("rival").coins == 30
  expect village.goat_named(lured) is some(goat) and goat.owner == rival and goat.place is :home
  expect village.goat_named(stray) is none
  expect village.garden(:mill) == Garden {}
}

// This one has no seller, like a goat that was sold before sellers were saved.
test "the farm's goat comes to nobody's call, and leaves the village once it's led out" {
  var village = village_with_job([goat(0, [], [:hat], :farm)])
  expect look.at_garden(village, :mill, "acme").contains("  (farm)  ")
  expect say(edit village, "acme", "open mill").contains("Nobody stirs")

  _ = say(edit village, "acme", "send mill {charmer_of(village, "acme")}")
  expect say(edit village, "acme", "open mill").ends_with("pays you 40 coins.\n")
  expect village.goats_of(:farm).is_empty()
}

test "a rival can finish a job that was left half done, and take the fee" {
  var village = village_with_job(sweethearts() + [goat(0, [], [:spots])])
  straggler = village.herd_at(:mill)[2].name
  _ = say(edit village, "acme", "send mill {charmer_of(village, "acme")}")
  expect say(edit village, "acme", "open mill")
    .ends_with("There's no pay until you've also shifted {straggler}.\n")

  _ = say(edit village, "rival", "send mill {village.goats_of(rival)[2].name}")
  expect say(edit village, "rival", "open mill").ends_with("pays you 60 coins.\n")
  expect village.firm("acme").coins == 30
}

test "finishing a job is told even if it pays nothing, and uses up none of a firm's six moves" {
  var village = village_with_job([goat(0, [], [], acme)])
  village.put_garden(:forge, Garden { phase: :brambles(9) })
  mine = charmer_of(village, "acme")
  moves_before = each(0, 6)
  for move in 0..=6 {
    if move == moves_before {
      expect say(edit village, "acme", "open mill").contains("won't pay")
    }

    _ = say(edit village, "acme", if move % 2 == 0 { "send forge {mine}" } else { "open forge" })
  }

  heard = village.news.since(0, "rival").lines()
  expect heard.size == 7 and heard[moves_before].ends_with("out of the mill garden.")
}

test "a hurdle comes down with no news when either side is empty, and nobody else leaves" {
  behind: List<GoatId> = each([7, 8], [9])
  var village = village_with_hurdle(sweethearts() + [goat(0, [:hat], [], acme)], behind)
  expect say(edit village, "acme", "open mill").contains("Out trots Lavinia.")
  expect village.garden(:mill).hurdle() is none and village.herd_at(:mill).size == 2
  expect village.news.since(0, "rival") == "* acme leads Lavinia out of the mill garden.\n"
}

test "a hurdle comes down with its job, even with goats left on both sides" {
  var village = village_with_job([goat(0, [], [], acme)])
  for stayer in village.goats_of(rival)[..2] {
    _ = village.send_goats("rival", [stayer.name], :mill)
  }

  set_hurdle(edit village, :mill, Hurdle { behind: [4] })
  expect say(edit village, "acme", "open mill").contains("The job is done")
  expect village.garden(:mill) == Garden {} and village.herd_at(:mill).size == 2
}

test "a goat that leaves from behind a hurdle comes back in front" {
  var village = village_with_hurdle(sweethearts() + [goat(0, [:spots], [], acme)], [7, 9])
  _ = say(edit village, "acme", "open mill")
  _ = say(edit village, "acme", "send mill lavinia")
  expect village.garden(:mill).hurdle() == Hurdle { behind: [7] }
}

test "only a goat's owner can send it, from home, to a garden that wants goats" {
  var village = village_with_job(sweethearts())
  mine = charmer_of(village, "acme")
  expect say(edit village, "rival", "send mill {mine}") fails Refusal.not_yours(_)
  expect say(edit village, "acme", "send mill gruff") fails Refusal.no_such_goat
  expect say(edit village, "acme", "send forge {mine}") fails Refusal.no_goats_wanted(:forge)
  expect say(edit village, "acme", "send mill {mine} {mine}") fails Refusal.named_twice(_)
  expect village.goats_of(acme).all(goat => goat.place is :home)
}

// All that could truly be said against acme's sending these goats to the mill.
fn true_refusals(village: Village, party: [Text]) -> List<Text> {
  var reasons = List<Text>()
  for name in party {
    goat = village.goat_named(name) else {
      reasons.push("no goat in the village answers to that name.")
      continue
    }

    if goat.owner != acme { reasons.push("{goat.name} isn't yours.") }
    if goat.place is not :home { reasons.push("{goat.name} is out in a garden.") }
    if party.count(other => other == name) > 1 { reasons.push("there's only one {goat.name}.") }
  }

  if village.garden(:mill).phase is :blooming {
    reasons.push("Old Mr Grist has no work for goats just now.")
  }

  room = 24 - village.herd_at(:mill).size
  if party.size > room {
    reasons.push(match room {
      1 => "that garden has room for only 1 more goat."
      2 => "that garden has room for only 2 more goats."
      else => "that garden has no room for more goats."
    })
  }

  reasons
}

test "any send that's refused is given a true reason, and the same one as imagine" {
  herd = [goat(0, [], [], acme)] + List.filled(each(0, 20, 21, 22, 23, 25), goat(0, [], []))
  village = samples.village_with(each(:blooming, :brambles(3)), herd)

  // Three of these are acme's and at home, one is acme's and out, one is rival's and one is no
  // goat.
  names = (village.goats_of(acme) + village.goats_of(rival)[..1]).map(goat => goat.name) + ["Gruff"]
  ones: List<List<Text>> = names.map(name => [name])
  twos = ones.flat_map(first => ones.map(next => first + next))
  threes = twos.flat_map(first => ones.map(next => first + next))
  for party in ones + twos + threes {
    var draft = copy village, sent: Text? = none, imagined: Text? = none
    _ = run(edit draft, "acme", :send(:mill, party)) catch e { sent = e.explain() }
    _ = look.imagine(village, :mill, "acme", party) catch e { imagined = e.explain() }

    reasons = true_refusals(village, party)
    expect if sent is some(reason) { reasons.has(reason) } else { reasons.is_empty() }
    expect sent == imagined
  }
}

test "a garden only holds so many goats" {
  var village = village_with_job(List.filled(23, goat(0, [], [])))
  _ = say(edit village, "acme", "send mill {charmer_of(village, "acme")}")
  expect say(
    edit village,
    "rival",
    "send mill {charmer_of(village, "rival")}",
  ) fails Refusal.garden_full
}

test "a hurdle takes a firm's last 10 coins, and none of its score" {
  var village = village_with_job(sweethearts())
  coins = each(9, 10)
  village.pay(acme, 10 + coins)
  _ = say(edit village, "acme", "buy {stock(edit village)}")
  if coins == 9 {
    expect say(edit village, "acme", "hurdle mill cecil") fails Refusal.too_dear(10, 9)
    expect look.imagine(village, :mill, "acme", [], ["cecil"]).starts_with("If you put Cecil")
  } else {
    expect say(edit village, "acme", "hurdle mill cecil") == """
      You put Cecil behind a hurdle in the mill garden, for 10 coins.
      Opening the gate would bring out nobody.

      """
    expect village.firm("acme").coins == 0 and village.firm("acme").fees == 0
  }
}

test "a goat is bought once, by a firm that can afford it" {
  var village = village_with_job(sweethearts())
  name = stock(edit village)
  expect say(edit village, "acme", "buy {name}") fails Refusal.too_dear(40, 30)

  village.pay(acme, 10)
  expect say(edit village, "acme", "buy {name}") == "You buy {name} for 40 coins.\n"
  expect village.firm("acme").coins == 0 and village.goat_named(name)?.owner == acme
  expect say(edit village, "rival", "buy {name}") fails Refusal.not_for_sale(_)
}

test "a firm has room for eight goats" {
  var village = village_with_job(sweethearts())
  village.pay(acme, 1_000)
  for _ in 3..8 { _ = say(edit village, "acme", "buy {stock(edit village)}") }
  expect say(edit village, "acme", "buy {stock(edit village)}") fails Refusal.yard_full
}

test "a firm can sell its own goats, but not its last" {
  var village = village_with_job(sweethearts())
  [first, second, third] = village.goats_of(acme).map(goat => goat.name) else panic("three goats")
  expect say(edit village, "rival", "sell {first}") fails Refusal.not_yours(_)
  expect say(edit village, "acme", "sell {first}").ends_with("for 30 coins.\n")
  expect village.firm("acme").coins == 60

  _ = say(edit village, "acme", "sell {second}")
  expect say(edit village, "acme", "sell {third}") fails Refusal.last_goat
  charmer = charmer_of(village, "rival")
  _ = say(edit village, "rival", "send mill {charmer}")
  expect say(edit village, "rival", "sell {charmer}") == """
    You sell {charmer} to a nice farm for 30 coins.
    {charmer} stays in the mill garden until led out.

    """
}

test "a sale parts no circle, and changes no job, fee or hurdle" {
  var herd = sweethearts() + [goat(0, [], [:spots], acme)]
  herd[0].owner = acme
  var village = village_with_hurdle(herd, [9])
  before = copy village
  at = each(0, 2)
  var expected = village.herd_at(:mill)
  _ = say(edit village, "acme", "sell {expected[at].name}")

  expected[at].owner = :farm
  expected[at].seller = "acme"
  expect village.herd_at(:mill) == expected and village.garden(:mill) == before.garden(:mill)
  expect look.at_garden(village, :mill, "acme").contains("Settled: {expected[0].name} -> ")
}

test "selling a job's last goat doesn't end it, and then only a rival is paid for the removal" {
  var village = village_with_job([goat(0, [], [:hat], acme)])
  _ = say(edit village, "acme", "sell {village.herd_at(:mill)[0].name}")
  expect say(edit village, "acme", "open mill").contains("Nobody stirs")
  expect village.garden(:mill).phase is :removal(_)

  (remover, fee) = each((FirmName("acme"), 0), (FirmName("rival"), 40))
  _ = say(edit village, remover, "send mill {charmer_of(village, remover)}")
  expect say(edit village, remover, "open mill").contains("The job is done")
  expect village.firm(remover).fees == fee and village.goats_of(acme).size == 3
}

test "selling a goat that's out frees its stall" {
  var village = village_with_job(List.filled(5, goat(0, [], [:hat], acme)))
  village.pay(acme, 1_000)
  name = stock(edit village)
  expect say(edit village, "acme", "buy {name}") fails Refusal.yard_full
  _ = say(edit village, "acme", "sell {village.herd_at(:mill)[0].name}")
  expect say(edit village, "acme", "buy {name}").starts_with("You buy")
}
