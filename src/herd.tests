import ./samples { goat, sweethearts }

fn favorites(herd: [Goat]) -> List<Size?> { List.filled_by(herd.size, at => favorite(herd, at)) }

fn settled(herd: [Goat]) -> List<Bool> { List.filled_by(herd.size, at => is_settled(herd, at)) }

test "a goat doesn't follow itself, or one that it's indifferent to" {
  expect favorites([goat(1, [:hat], [:hat]), goat(2, [:bell], [])]) == [none, none]
}

test "a tie goes to the younger goat, wherever it stands" {
  admirer = goat(1, [], [:hat, :bell, :musk])
  older = goat(2, [:hat], [])
  younger = goat(3, [:bell, :musk], [])
  expect favorite([admirer, older, younger], 0) == 2
  expect favorite([admirer, younger, older], 0) == 1
}

test "a circle is settled, and a goat that trails after it isn't" {
  herd = sweethearts() + [goat(3, [], [:beard])]
  expect trail(herd, 2) == [2, 0, 1]
  expect settled(herd) == [true, true, false]
}

test "a goat that's liked better breaks a circle, and may make a new one" {
  expect settled(sweethearts() + [goat(3, [:hat], [:musk])]) == [false, false, false]
  expect settled(sweethearts() + [goat(3, [:hat], [:bell])]) == [false, true, true]
}
