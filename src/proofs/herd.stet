part of herd

// No gate moves a circle. If each of some goats follows another of them, then none of them leaves,
// whoever calls.
pub proof fn circles_stay(herd: [Goat], caller: Owner, circle: [Size]) {
  require every at in circle {
    at < herd.size and favorite(herd, at) is some(leader) and circle.has(leader)
  }

  claim every at in circle { not procession(herd, caller).has(at) }

  line = procession(herd, caller)
  none_in_line(herd, caller, circle, line, line.size)
}

proof fn none_in_line(herd: [Goat], caller: Owner, circle: [Size], line: [Size], count: Int) {
  require is_orderly(herd, caller, line) and 0 <= count <= line.size
  require every at in circle {
    at < herd.size and favorite(herd, at) is some(leader) and circle.has(leader)
  }

  claim every at in line[..count] { not circle.has(at) }

  if count > 0 { none_in_line(herd, caller, circle, line, count - 1) }
}
