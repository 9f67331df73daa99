import ./goats { Owner }
import ./samples { acme, sweethearts, village_with, village_with_job }

fn ring_times(edit village: Village, count: Size) {
  var rng = random.new(1)
  for _ in 0..count { ring(edit village, edit rng) }
}

fn loner(owner: Owner) -> Goat { samples.goat(0, [], [], owner) }

test "a working goat earns its wage, and the householder hires another" {
  var village = village_with(:brambles(5), [loner(acme)])
  ring_times(edit village, 1)
  expect village.firm("acme").coins == 32
  expect village.garden(:mill) == Garden { phase: :brambles(4) }
  expect village.herd_at(:mill).map(goat => goat.owner) == [acme, :parish]
}

test "settled goats eat roses and not brambles, and earn nothing" {
  var village = village_with(:brambles(5), sweethearts().map(goat => Goat { ..goat, owner: acme }))
  ring_times(edit village, 1)
  expect village.firm("acme").coins == 30
  expect village.garden(:mill) == Garden { phase: :brambles(5), roses: 28 }
}

test "once the brambles are gone, a job names every goat in the garden" {
  var village = village_with(each(:brambles(1), :blooming), sweethearts() + [loner(acme)])
  ring_times(edit village, 1)
  expect village.garden(:mill).phase is :removal(job)
    and job.named.map(named => named.id) == [7, 8, 9]
}

test "a circle eats the roses until there are none" {
  var village = village_with(:blooming, sweethearts())
  ring_times(edit village, 20)
  expect village.garden(:mill).roses == 0
}

test "at the deadline the champion brings everyone out, and nobody is paid" {
  var village = village_with_job(sweethearts().map(goat => Goat { ..goat, owner: acme }))
  ring_times(edit village, 29)
  expect village.herd_at(:mill).size == 2

  ring_times(edit village, 1)
  expect village.herd_at(:mill).is_empty()
  expect village.garden(:mill) == Garden { phase: :blooming, roses: 0 }
  expect village.goats_of(acme).count(goat => goat.place is :home) == 5
  expect village.firm("acme").coins == 30
}

test "a new village opens with a removal job, and only once" {
  var village = Village.new(), rng = random.new(each(0..200))
  open_village(edit village, edit rng)
  expect Address.all.any(address => village.garden(address).phase is :removal(_))

  bells = village.bells_rung
  open_village(edit village, edit rng)
  expect village.bells_rung == bells
}

test "the market fills up, and its oldest goat makes way every third bell" {
  var village = Village.new()
  ring_times(edit village, 2)
  stock = village.goats_of(:dealer)
  ring_times(edit village, 1)
  expect stock.size == 4 and village.goats_of(:dealer).size == 4
  expect village.goats_of(:dealer)[..3] == stock[1..]
}
