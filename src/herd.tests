import ./samples { acme, goat, rival, sweethearts }

fn favorites(herd: [Goat], behind: [GoatId] = []) -> List<Size?> {
  List.filled_by(herd.size, at => favorite(herd, behind, at))
}

fn settled(herd: [Goat], behind: [GoatId] = []) -> List<Bool> {
  List.filled_by(herd.size, at => is_settled(herd, behind, at))
}

test "a goat doesn't follow itself, or one that it's indifferent to" {
  expect favorites([goat(1, [:hat], [:hat]), goat(2, [:bell], [])]) == [none, none]
}

test "a tie goes to the younger goat, wherever it stands" {
  admirer = goat(1, [], [:hat, :bell, :musk])
  older = goat(2, [:hat], [])
  younger = goat(3, [:bell, :musk], [])
  expect favorite([admirer, older, younger], [], 0) == 2
  expect favorite([admirer, younger, older], [], 0) == 1
}

test "a circle is settled, and a goat that trails after it isn't" {
  herd = sweethearts() + [goat(3, [], [:beard])]
  expect trail(herd, [], 2) == [2, 0, 1]
  expect settled(herd) == [true, true, false]
}

test "a goat that's liked better breaks a circle, and may make a new one" {
  expect settled(sweethearts() + [goat(3, [:hat], [:musk])]) == [false, false, false]
  expect settled(sweethearts() + [goat(3, [:hat], [:bell])]) == [false, true, true]
}

test "a charming goat leads a whole circle out, with those that trail after it" {
  herd = [goat(0, [], [:beard])] + sweethearts() + [goat(3, [:hat], [:musk], acme)]
  expect procession(herd, [], acme) == [3, 1, 0, 2]
  expect procession(herd, [], rival) == []
}

test "a goat that's following another ignores its owner's call" {
  expect procession(sweethearts() + [goat(3, [:spots], [:bell], acme)], [], acme) == []
}

test "a smitten charmer can be led out by a goat that it likes better still" {
  charmer = goat(3, [:hat], [:curls, :bell], acme)
  expect procession(sweethearts() + [charmer], [], acme) == []
  expect procession(sweethearts() + [charmer, goat(4, [:curls], [], acme)], [], acme)
    == [3, 2, 0, 1]
}

test "a rival's goat can be lured, but doesn't come when called" {
  herd = [goat(1, [], [:hat], rival), goat(2, [], [:musk], rival), goat(3, [:hat], [], acme)]
  expect procession(herd, [], acme) == [2, 0]
}

test "a hurdle parts a circle, unless the whole circle is behind it" {
  herd = sweethearts() + [goat(3, [], [:beard])]
  expect favorites(herd, behind: [2]) == [none, none, 0]
  expect favorites(herd, behind: [1, 2]) == [1, 0, none]
}

test "a hurdle makes a circle by hiding a goat that's liked better" {
  expect settled(sweethearts() + [goat(3, [:hat], [])], behind: [3]) == [true, true, false]
}

test "the gate serves both sides of a hurdle, and a parish goat that follows nobody stays" {
  herd = sweethearts() + [goat(3, [:hat], [], acme), goat(4, [:spots], [], acme)]
  expect procession(herd, [1, 3], acme) == [2, 0, 3]
}
