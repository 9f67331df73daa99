part of herd

// No gate moves a circle. If each of some goats follows another of them, then none of them leaves,
// whoever calls.
pub proof fn circles_stay(herd: [Goat], behind: [GoatId], caller: Owner, circle: [Size]) {
  require every at in circle {
    at < herd.size and favorite(herd, behind, at) is some(leader) and circle.has(leader)
  }

  claim every at in circle { not procession(herd, behind, caller).has(at) }

  line = procession(herd, behind, caller)
  none_in_line(herd, behind, caller, circle, line, line.size)
}

proof fn none_in_line(
  herd: [Goat],
  behind: [GoatId],
  caller: Owner,
  circle: [Size],
  line: [Size],
  count: Int,
) {
  require is_orderly(herd, behind, caller, line) and 0 <= count <= line.size
  require every at in circle {
    at < herd.size and favorite(herd, behind, at) is some(leader) and circle.has(leader)
  }

  claim every at in line[..count] { not circle.has(at) }

  if count > 0 { none_in_line(herd, behind, caller, circle, line, count - 1) }
}

// No herd is stuck for good. With no hurdle in the way, the youngest goat leads out all the rest,
// if it has every charm and no tastes, and each of them admires something.
pub proof fn champion_empties_the_garden(herd: [Goat], behind: [GoatId], champion: Size) {
  require behind.is_empty()
  require champion < herd.size and herd[champion].tastes.is_empty()
  require every charm: goats.Charm { herd[champion].charms.has(charm) }
  require every at, goat in herd {
    at == champion or (goat.id < herd[champion].id and not goat.tastes.is_empty())
  }

  claim every at in 0..herd.size { procession(herd, behind, herd[champion].owner).has(at) }

  // Nobody can get more hearts than the champion, and it wins every tie.
  prove every at in 0..herd.size { at == champion or favorite(herd, behind, at) == champion }
}
