import ./samples { acme, goat, rival, sweethearts }

fn garden_naming(named: [Goat]) -> Garden {
  Garden { phase: :removal(Job.naming(named)), roses: 7 }
}

fn charmer() -> Goat { goat(9, [:hat], [], acme) }

test "a job pays ten coins a goat and one a rose" {
  expect garden_naming(sweethearts()).outing(sweethearts() + [charmer()], acme).fee == 27
}

test "a job doesn't pay while a named goat stays, but ignores any other" {
  herd = sweethearts() + [goat(3, [], [:musk], rival), charmer()]
  expect garden_naming(herd[..3]).outing(herd, acme) == Outing { leavers: [3, 0, 1], fee: none }
  expect garden_naming(herd[..2]).outing(herd, acme).fee == 27
}

test "whoever removes the last named goat is paid for those that left earlier" {
  last = goat(3, [], [:musk], rival)
  expect garden_naming(sweethearts() + [last]).outing([last], rival).fee == 27
}

test "a fee counts at most five goats, after leaving out the remover's own" {
  owners: List<Owner> = [:parish, :parish, :parish, acme, acme, acme, rival]
  job = Job.naming(List.filled_by(7, at => goat(at, [], [], owners[at])))
  expect [acme, rival, :firm("third")].map(caller => job.fee(caller, 12)) == [52, 62, 62]
  expect job.full_fee(12) == 62
}

test "a job doesn't pay after five goats, while a sixth that it names stays" {
  herd = List.filled_by(5, id => goat(id, [], [:hat])) + [goat(5, [], [:musk]), charmer()]
  expect garden_naming(herd[..6]).outing(herd, acme).fee is none
  expect garden_naming(herd[..5]).outing(herd, acme).fee == 57
}

test "a job that names only your own goats ends, and pays nothing" {
  expect garden_naming([charmer()]).outing([charmer()], acme).fee == 0
}

test "goats that are led off before there's a job earn no fee" {
  expect Garden { phase: :brambles(3) }.outing(sweethearts() + [charmer()], acme).fee is none
}
