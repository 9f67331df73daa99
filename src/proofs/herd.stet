part of herd

// No gate moves a circle. If each of some goats follows another of them, then none of them leaves,
// whoever calls.
pub proof fn circles_stay(herd: [Goat], caller: Owner, circle: [Size]) {
  require every at in circle {
    at < herd.size and favorite(herd, at) is some(leader) and circle.has(leader)
  }

  claim every at in circle { not procession(herd, caller).has(at) }

  line = procession(herd, caller)
  none_in_line(herd, caller, circle, line, line.size)
}

proof fn none_in_line(herd: [Goat], caller: Owner, circle: [Size], line: [Size], count: Int) {
  require is_orderly(herd, caller, line) and 0 <= count <= line.size
  require every at in circle {
    at < herd.size and favorite(herd, at) is some(leader) and circle.has(leader)
  }

  claim every at in line[..count] { not circle.has(at) }

  if count > 0 { none_in_line(herd, caller, circle, line, count - 1) }
}

// No herd is stuck for good. The youngest goat leads out all the rest, if it has every charm and no
// tastes, and each of them admires something.
pub proof fn champion_empties_the_garden(herd: [Goat], champion: Size) {
  require champion < herd.size and herd[champion].tastes.is_empty()
  require every charm: goats.Charm { herd[champion].charms.has(charm) }
  require every at, goat in herd {
    at == champion or (goat.id < herd[champion].id and not goat.tastes.is_empty())
  }

  claim every at in 0..herd.size { procession(herd, herd[champion].owner).has(at) }

  // Nobody can get more hearts than the champion, and it wins every tie.
  prove every at in 0..herd.size { at == champion or favorite(herd, at) == champion }
}
