import ./samples { goat, rival, stock, sweethearts, village_with_hurdle, village_with_job }

fn village() -> Village {
  village_with_job(sweethearts() + [goat(0, [:spots], [:beard], rival)])
}

test "a garden shows its circles, its chains and what the gate would do" {
  expect at_garden(village(), :mill, "acme") == """
    Old Mr Grist's garden at the mill has 30 roses.
    Wanted: remove Pudding, Cecil and Lavinia within 30 bells, for 60 coins.
    GOAT     OWNER     HAS    ADMIRES      FOLLOWS
    Pudding  (parish)  beard  hat > bell   Cecil (2)
    Cecil    (parish)  bell   hat > beard  Pudding (2)
    Lavinia  rival     spots  beard        Pudding (3)
    Settled: Pudding -> Cecil -> Pudding
    Chain: Lavinia -> Pudding
    Opening the gate would bring out nobody.

    """
}

test "a garden and a yard show who's behind a hurdle, and go by what each goat can see" {
  admirers = [goat(0, [:spots], [:hat, :beard], rival), goat(0, [:hat], [:beard], rival)]
  parted = village_with_hurdle(sweethearts() + admirers, [7, 9])
  expect at_garden(parted, :mill, none) == """
    Old Mr Grist's garden at the mill has 30 roses.
    Wanted: remove Pudding, Cecil, Lavinia and Trevor within 30 bells, for 70 coins.
    GOAT     OWNER     HAS    ADMIRES      FOLLOWS
    Pudding  (parish)  beard  hat > bell   nobody
    Cecil    (parish)  bell   hat > beard  Trevor (3)
    Lavinia  rival     spots  hat > beard  Pudding (2)
    Trevor   rival     hat    beard        nobody
    Behind the hurdle for 2 more bells: Pudding and Lavinia.
    Chain: Cecil -> Trevor
    Chain: Lavinia -> Pudding

    """

  expect views.yard(parted, "rival").lines()[5..] == [
    "Lavinia  spots             hat > beard  mill, behind a hurdle, following Pudding",
    "Trevor   hat               beard        mill",
  ]
}

test "a visitor sees the same, without the gate" {
  expect at_garden(village(), :mill, "acme").starts_with(at_garden(village(), :mill, none))
  expect at_garden(village(), :forge, none).ends_with("There's not a goat in sight.\n")
}

test "imagining shows the garden as it would be" {
  expect imagine(village(), :mill, "acme", ["rupert"]) == """
    If you let Rupert into the mill garden:
    GOAT     OWNER     HAS              ADMIRES      FOLLOWS
    Rupert   acme      curls hat horns  musk         nobody
    Pudding  (parish)  beard            hat > bell   Rupert (3)
    Cecil    (parish)  bell             hat > beard  Rupert (3)
    Lavinia  rival     spots            beard        Pudding (3)
    Chain: Cecil -> Rupert
    Chain: Lavinia -> Pudding -> Rupert
    Opening the gate would bring out Rupert, Pudding, Cecil and Lavinia, and pay 60 coins.

    """
}

test "imagining is refused for goats that couldn't be sent" {
  expect imagine(village(), :mill, "rival", ["rupert"]) fails :not_yours(_)
  expect imagine(village(), :mill, "acme", ["rupert", "rupert"]) fails :named_twice(_)
  expect imagine(village(), :forge, "acme", ["rupert"]) fails :no_goats_wanted(_)
}

test "a goat from the market can be imagined before it's bought" {
  var stocked = village()
  name = stock(edit stocked)
  expect imagine(stocked, :mill, "acme", [name]).ends_with("and pay 60 coins.\n")
}

test "imagining allows for a hurdle that's standing, unless it imagines another" {
  parted = village_with_hurdle(sweethearts(), [7])
  view = imagine(parted, :mill, "acme", ["rupert"])
  expect view.contains("Behind the hurdle for 2 more bells: Pudding.\n")
  expect view.ends_with("would bring out Rupert and Cecil, and pay nothing.\n")
  expect imagine(parted, :mill, "acme", ["rupert"], behind: ["cecil"])
    .ends_with("would bring out Rupert and Pudding, and pay nothing.\n")
}

test "a goat from the market can be imagined behind a hurdle, but only if it's imagined in" {
  var stocked = village()
  expect stock(edit stocked) == "Trevor"
  expect imagine(stocked, :mill, "acme", ["trevor"], behind: ["trevor", "cecil"])
    .ends_with("would bring out Trevor and Cecil, and pay nothing.\n")
  expect imagine(stocked, :mill, "acme", [], behind: ["trevor"]) fails :not_in_garden("Trevor")
}

test "a hurdle can be imagined in a garden that's too full to send a goat to" {
  full = village_with_job(List.filled(each(24, 29), goat(0, [], [])))
  expect imagine(full, :mill, "acme", [], behind: ["cecil"])
    .starts_with("If you put Cecil behind a hurdle in the mill garden:\n")
  expect imagine(full, :mill, "acme", ["rupert"], behind: ["cecil"]) fails :garden_full
}

test "a half-done job lists just the goats that are left, at the whole fee" {
  var half_done = village_with_job(sweethearts() + [goat(0, [], [:spots])])
  _ = half_done.send_goats("acme", ["rupert"], :mill)
  _ = half_done.open_gate(:mill, :firm("acme"))
  wanted = "remove Lavinia within 30 bells, for 60 coins"
  expect at_garden(half_done, :mill, "rival").contains(wanted)
  expect views.jobs(half_done, none).contains(wanted)
}
