import ./breeds { Breed }
import ./goats { Charm, Owner }
import ./hurdles { Hurdle }
import ./samples {
  acme, rival, set_hurdle, sweethearts, village_with, village_with_hurdle, village_with_job,
}
import ./views

fn ring_times(edit village: Village, count: Size) {
  var rng = random.new(1)
  for _ in 0..count { ring(edit village, edit rng) }
}

fn loner(owner: Owner) -> Goat { samples.goat(0, [], [], owner) }

test "a working goat earns its wage, and the householder hires another" {
  var village = village_with(:brambles(5), [loner(acme)])
  ring_times(edit village, 1)
  expect village.firm("acme").coins == 32
  expect village.garden(:mill) == Garden { phase: :brambles(4), hired: 1 }
  expect village.herd_at(:mill).map(goat => goat.owner) == [acme, :parish]
}

test "settled goats eat roses and not brambles, and earn nothing" {
  var village = village_with(:brambles(5), sweethearts().map(goat => Goat { ..goat, owner: acme }))
  ring_times(edit village, 1)
  expect village.firm("acme").coins == 30
  expect village.garden(:mill) == Garden { phase: :brambles(5), roses: 28, hired: 1 }
}

test "once the brambles are gone, a job names every goat in the garden" {
  var village = village_with(each(:brambles(1), :blooming), sweethearts() + [loner(acme)])
  ring_times(edit village, 1)
  expect village.garden(:mill).phase is :removal(job)
    and job.named.map(named => named.id) == [7, 8, 9]
}

// Five times, the bell rings and acme leads the goat that it hired out of the mill. The lure has
// nothing that a firm's second and third starters admire, and with this seed nor does a hired goat.
fn lead_out_five_hires(edit village: Village) {
  charms: List<Charm> = [:beard, :bell, :bleat, :hat, :horns, :spots]
  village.add_goat(Breed { charms, tastes: [] }, acme, :home)
  lure = village.goats_of(acme)[3].name
  stayers = village.herd_at(:mill)
  var rng = random.new(33)
  for _ in 0..5 {
    ring(edit village, edit rng)
    expect village.herd_at(:mill).count(goat => goat.owner is :parish) == 1

    _ = village.send_goats("acme", [lure], :mill)
    _ = village.open_gate(:mill, acme)
    expect village.herd_at(:mill) == stayers
  }
}

test "leading out the hired goats doesn't put off the job for those that have settled" {
  var village = village_with(:brambles(9), [])
  for goat in village.goats_of(rival)[1..] { _ = village.send_goats("rival", [goat.name], :mill) }
  lead_out_five_hires(edit village)

  ring_times(edit village, 1)
  expect village.herd_at(:mill).map(goat => goat.id) == [5, 6]
  expect village.garden(:mill).roses == 18
  expect village.garden(:mill).phase is :removal(job)
    and job.named.map(named => named.id) == [5, 6]
    and job.bells_left == 30
}

test "a garden that's empty when a sixth goat is needed has no work, until brambles grow again" {
  var village = village_with(:brambles(9), [])
  lead_out_five_hires(edit village)

  ring_times(edit village, 1)
  row = views.jobs(village, none).lines().first_where(line => line.starts_with("mill "))
  expect row?.ends_with("nothing, thank you") == true and village.herd_at(:mill).is_empty()

  var rng = random.new(1)
  while village.garden(:mill).phase is :blooming { ring(edit village, edit rng) }
  ring_times(edit village, 1)
  expect village.herd_at(:mill).size == 1
}

test "where no hired goat is led out, the job names the five that were hired" {
  var village = village_with(:brambles(99), [])
  ring_times(edit village, 6)
  expect village.garden(:mill).phase is :removal(job) and job.named.size == 5
}

test "in a village that kept no count, the parish's goats that are there are the ones hired" {
  var village = village_with(:brambles(99), sweethearts() + [loner(acme)])
  count_earlier_hires(edit village)
  _ = village.send_goats("acme", [village.goats_of(acme)[1].name], :mill)
  _ = village.open_gate(:mill, acme)
  expect village.herd_at(:mill).is_empty()

  // A restart doesn't forget the two that were led out.
  if each(false, true) { count_earlier_hires(edit village) }
  ring_times(edit village, 4)
  expect village.garden(:mill).phase is :removal(job) and job.named.size == 3
}

test "a sold goat clears brambles for nothing, and a restart doesn't count it as hired" {
  var village = village_with(:brambles(5), [loner(acme)])
  _ = village.sell_goat("acme", village.herd_at(:mill)[0].name)
  coins = village.firm("acme").coins
  count_earlier_hires(edit village)
  ring_times(edit village, 1)
  expect village.firm("acme").coins == coins
  expect village.garden(:mill) == Garden { phase: :brambles(4), hired: 1 }
}

test "a goat that's sold before a job is posted is named in it, and earns its seller nothing" {
  var village = village_with(:brambles(1), [loner(acme)])
  _ = village.sell_goat("acme", village.herd_at(:mill)[0].name)
  ring_times(edit village, 1)
  expect village.garden(:mill).phase is :removal(job)
    and [acme, rival].map(caller => job.fee(caller, 30)) == [0, 40]
}

test "each firm's fee leaves out just the goat that it sold" {
  var village = village_with(:blooming, [loner(acme), loner(rival)] + sweethearts())
  herd = village.herd_at(:mill)
  _ = village.sell_goat("acme", herd[0].name)
  _ = village.sell_goat("rival", herd[1].name)
  ring_times(edit village, 1)
  expect village.garden(:mill).phase is :removal(job)
    and [acme, rival, :firm("third")].map(caller => job.fee(caller, 12)) == [42, 42, 52]
}

test "a sold goat in a circle eats roses until the champion comes, and doesn't go home" {
  var village = village_with_job(sweethearts().map(goat => Goat { ..goat, owner: acme }))
  [sold, kept] = village.herd_at(:mill) else panic("two goats")
  _ = village.sell_goat("acme", sold.name)
  ring_times(edit village, 30)
  expect village.garden(:mill) == Garden { phase: :blooming, roses: 0 }
  expect village.goat_named(sold.name) is none
  expect village.goat_named(kept.name) == Goat { ..kept, place: :home }
}

test "a circle eats the roses until there are none" {
  var village = village_with(:blooming, sweethearts())
  ring_times(edit village, 20)
  expect village.garden(:mill).roses == 0
}

test "at the deadline the champion brings everyone out, and nobody is paid" {
  var village = village_with_job(sweethearts().map(goat => Goat { ..goat, owner: acme }))
  ring_times(edit village, 29)
  expect village.herd_at(:mill).size == 2

  ring_times(edit village, 1)
  expect village.herd_at(:mill).is_empty()
  expect village.garden(:mill) == Garden { phase: :blooming, roses: 0 }
  expect village.goats_of(acme).count(goat => goat.place is :home) == 5
  expect village.firm("acme").coins == 30
}

test "a hurdle comes down at its second bell, once the roses are eaten" {
  // It either parts the sweethearts, or hides the hat that they'd follow.
  (behind, roses) = each((7, 30), (9, 26))
  var village = village_with_hurdle(sweethearts() + [samples.goat(0, [:hat], [])], [behind])
  ring_times(edit village, 1)
  expect village.garden(:mill).hurdle() == Hurdle { behind: [behind], bells_left: 1 }
  expect not village.news.since(0, "acme").contains("hurdle")

  ring_times(edit village, 1)
  expect village.garden(:mill).hurdle() is none and village.garden(:mill).roses == roses
  ring_times(edit village, 1)
  expect village.news.since(0, "acme").count("* The hurdle in the mill garden comes down.\n") == 1
}

test "at the deadline a hurdle comes down with no news, and the champion clears both sides" {
  var village = village_with_job(sweethearts() + [samples.goat(0, [:hat], [:musk], acme)])
  ring_times(edit village, 29)
  set_hurdle(edit village, :mill, Hurdle { behind: [7, 8], bells_left: each(1, 2) })

  ring_times(edit village, 1)
  expect village.herd_at(:mill).is_empty()
  expect village.garden(:mill) == Garden { phase: :blooming, roses: 28 }
  expect not village.news.since(0, "acme").contains("hurdle")
}

test "a goat that's left behind by a job finished at the last moment is home at the 60th bell" {
  var village = village_with_job([loner(rival)])
  goat = village.goats_of(acme)[0]
  _ = village.send_goats("acme", [goat.name], :mill)
  ring_times(edit village, 29)
  expect village.open_gate(:mill, rival).fee is not none

  ring_times(edit village, 30)
  expect village.is_in_garden(goat.id, :mill)
  ring_times(edit village, 1)
  expect village.goat_named(goat.name)?.place == :home
}

test "a new village opens with a removal job, and only once" {
  var village = Village.new(), rng = random.new(each(0..200))
  open_village(edit village, edit rng)
  expect Address.all.any(address => village.garden(address).phase is :removal(_))

  bells = village.bells_rung
  open_village(edit village, edit rng)
  expect village.bells_rung == bells
}

test "the market fills up, and its oldest goat makes way every third bell" {
  var village = Village.new()
  ring_times(edit village, 2)
  stock = village.goats_of(:dealer)
  ring_times(edit village, 1)
  expect stock.size == 4 and village.goats_of(:dealer).size == 4
  expect village.goats_of(:dealer)[..3] == stock[1..]
}
