import ./samples { goat }

test "hearts are three, two and one for each taste in turn, and add up" {
  admirer = goat(1, [], [:hat, :bell, :musk])
  expect admirer.hearts_for(goat(2, [:hat], [])) == 3
  expect admirer.hearts_for(goat(2, [:bell, :spots], [])) == 2
  expect admirer.hearts_for(goat(2, [:musk], [])) == 1
  expect admirer.hearts_for(goat(2, [:bell, :hat, :musk], [])) == 6
  expect admirer.hearts_for(goat(2, [:spots], [])) == 0
}
