// Who follows whom. A herd is the goats in one garden, and each is known here by its position in
// the list. `behind` has the ids of those that are behind a hurdle, and is empty if there's none.
part proofs/herd

import ./goats { Goat, GoatId, Owner }

// A goat sees the others on its own side of the hurdle.
fn can_see(herd: [Goat], behind: [GoatId], at: Size, other: Size) -> Bool {
  require at < herd.size and other < herd.size

  other != at and behind.has(herd[other].id) == behind.has(herd[at].id)
}

// Returns the goat that the one at `at` follows, or none if it admires nobody in sight.
pub fn favorite(herd: [Goat], behind: [GoatId], at: Size) -> Size? {
  require at < herd.size

  // No goat ever follows one on the other side of a hurdle.
  claim if result is some(leader) {
    leader < herd.size and behind.has(herd[leader].id) == behind.has(herd[at].id)
  }

  // It follows only another goat, and one that it admires.
  claim if result is some(leader) {
    leader < herd.size and leader != at and herd[at].hearts_for(herd[leader]) > 0
  }

  // There's none in sight that it likes better, and a tie goes to the younger. This is put in
  // sides, hearts and ages, so that a slip in `can_see` or `prefers` can't hide.
  claim every other in 0..herd.size {
    if other != at and behind.has(herd[other].id) == behind.has(herd[at].id) {
      hearts = herd[at].hearts_for(herd[other])
      if result is some(leader) {
        most = herd[at].hearts_for(herd[leader])
        hearts < most or (hearts == most and herd[other].id <= herd[leader].id)
      } else {
        hearts == 0
      }
    }
  }

  goat = herd[at]
  var best: Size? = none
  for candidate in 0..herd.size {
    if not can_see(herd, behind, at, candidate) { continue }
    if goat.hearts_for(herd[candidate]) == 0 { continue }
    if best is some(leader) and not goat.prefers(herd[candidate], herd[leader]) { continue }
    best = candidate
  }

  best
}

// Returns the goat at `at`, the one that it follows, the one that that one follows, and so on. It
// ends at a goat that follows nobody, or just before it would repeat one.
pub fn trail(herd: [Goat], behind: [GoatId], at: Size) -> List<Size> {
  var seen: List<Size> = [at], last = at
  while favorite(herd, behind, last) is some(next) and not seen.has(next) {
    seen.push(next)
    last = next
  }

  seen
}

// A goat is settled if it's in a circle of admirers. One that merely trails after a circle isn't.
pub fn is_settled(herd: [Goat], behind: [GoatId], at: Size) -> Bool {
  last = trail(herd, behind, at).last() else panic("a trail has its first goat")
  favorite(herd, behind, last) == at
}

// Returns the goats that aren't settled.
pub fn roaming(herd: [Goat], behind: [GoatId]) -> List<Goat> {
  claim every goat in result { herd.has(goat) }

  var found = List<Goat>()
  for at, goat in herd {
    if not is_settled(herd, behind, at) { found.push(goat) }
  }

  found
}

// ## Opening the gate

// Whether a goat goes through the gate once those in `gone` have. One that follows another goes
// after it. One that follows nobody comes only to its owner's call.
pub spec fn goes_after(
  herd: [Goat],
  behind: [GoatId],
  at: Size,
  caller: Owner,
  gone: [Size],
) -> Bool {
  require at < herd.size

  if favorite(herd, behind, at) is some(leader) {
    gone.has(leader)
  } else {
    herd[at].owner == caller
  }
}

// Each goat is in the line once, and has its reason to go among those ahead of it.
pub spec fn is_orderly(herd: [Goat], behind: [GoatId], caller: Owner, line: [Size]) -> Bool {
  every place, at in line {
    at < herd.size
      and not line[..place].has(at)
      and goes_after(herd, behind, at, caller, line[..place])
  }
}

// Returns the goats that leave when `caller` opens the gate, in the order that they go through it.
pub fn procession(herd: [Goat], behind: [GoatId], caller: Owner) -> List<Size> {
  claim is_orderly(herd, behind, caller, result)
  claim every at in 0..herd.size {
    result.has(at) == goes_after(herd, behind, at, caller, result)
  }

  var line = List<Size>()
  while next_to_go(herd, behind, caller, line) is some(at) { line.push(at) }

  line
}

fn next_to_go(herd: [Goat], behind: [GoatId], caller: Owner, gone: [Size]) -> Size? {
  for at in 0..herd.size {
    if gone.has(at) { continue }
    goes = match favorite(herd, behind, at) {
      some(leader) => gone.has(leader)
      none => herd[at].owner == caller
    }

    if goes { return at }
  }

  none
}
