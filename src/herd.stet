// Who follows whom. A herd is the goats that can see one another, and each is known here by its
// position in the list.
part proofs/herd

import ./goats { Goat, Owner }

// Returns the goat that the one at `at` follows, or none if it admires nobody in sight.
pub fn favorite(herd: [Goat], at: Size) -> Size? {
  require at < herd.size

  // It follows another goat that it admires, and there's none in sight that it likes better.
  claim if result is some(leader) {
    leader < herd.size and leader != at and herd[at].hearts_for(herd[leader]) > 0
  }

  claim every other in 0..herd.size {
    if other != at and herd[at].hearts_for(herd[other]) > 0 {
      result is some(leader) and not herd[at].prefers(herd[other], herd[leader])
    }
  }

  // The same in hearts and ages, so that a slip in `prefers` can't hide. A tie goes to the younger.
  claim every other in 0..herd.size {
    if other != at and result is some(leader) {
      hearts = herd[at].hearts_for(herd[other])
      most = herd[at].hearts_for(herd[leader])
      hearts < most or (hearts == most and herd[other].id <= herd[leader].id)
    }
  }

  goat = herd[at]
  var best: Size? = none
  for candidate in 0..herd.size {
    if candidate == at or goat.hearts_for(herd[candidate]) == 0 { continue }
    if best is some(leader) and not goat.prefers(herd[candidate], herd[leader]) { continue }
    best = candidate
  }

  best
}

// Returns the goat at `at`, the one that it follows, the one that that one follows, and so on. It
// ends at a goat that follows nobody, or just before it would repeat one.
pub fn trail(herd: [Goat], at: Size) -> List<Size> {
  var seen: List<Size> = [at], last = at
  while favorite(herd, last) is some(next) and not seen.has(next) {
    seen.push(next)
    last = next
  }

  seen
}

// A goat is settled if it's in a circle of admirers. One that merely trails after a circle isn't.
pub fn is_settled(herd: [Goat], at: Size) -> Bool {
  last = trail(herd, at).last() else panic("a trail has its first goat")
  favorite(herd, last) == at
}

// Returns the goats that aren't settled.
pub fn roaming(herd: [Goat]) -> List<Goat> {
  claim every goat in result { herd.has(goat) }

  var found = List<Goat>()
  for at, goat in herd {
    if not is_settled(herd, at) { found.push(goat) }
  }

  found
}

// ## Opening the gate

// Whether a goat goes through the gate once those in `gone` have. One that follows another goes
// after it. One that follows nobody comes only to its owner's call.
pub spec fn goes_after(herd: [Goat], at: Size, caller: Owner, gone: [Size]) -> Bool {
  require at < herd.size

  if favorite(herd, at) is some(leader) { gone.has(leader) } else { herd[at].owner == caller }
}

// Each goat is in the line once, and has its reason to go among those ahead of it.
pub spec fn is_orderly(herd: [Goat], caller: Owner, line: [Size]) -> Bool {
  every place, at in line {
    at < herd.size and not line[..place].has(at) and goes_after(herd, at, caller, line[..place])
  }
}

// Returns the goats that leave when `caller` opens the gate, in the order that they go through it.
pub fn procession(herd: [Goat], caller: Owner) -> List<Size> {
  claim is_orderly(herd, caller, result)
  claim every at in 0..herd.size { result.has(at) == goes_after(herd, at, caller, result) }

  var line = List<Size>()
  while next_to_go(herd, caller, line) is some(at) { line.push(at) }

  line
}

fn next_to_go(herd: [Goat], caller: Owner, gone: [Size]) -> Size? {
  for at in 0..herd.size {
    if gone.has(at) { continue }
    goes = match favorite(herd, at) {
      some(leader) => gone.has(leader)
      none => herd[at].owner == caller
    }

    if goes { return at }
  }

  none
}
