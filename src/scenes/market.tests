// Buying and selling goats.
import server/scenarios { wait }
import ../main { with_server }
import ./players {
  coins_of, first_column, found, goats_of, key_notice, league_row, places_of, receive,
  restart_as_acme, say_at_once, send, with_rivals,
}

with scenarios

// ## Buying

test "the dealer's goats can't be sent, and once they're all bought there are none until the bell" {
  with_rivals((_, _) => {
    market = send("acme", "market")
    stock = copy first_column(market)[1..]
    expect stock == ["Doris", "Mildred", "Lavinia", "Duchess"]
    expect market.lines()[1..].filter_map(row => row.words().last()) == ["45", "55", "45", "55"]
    expect send("acme", "send mill doris") == "No: Doris isn't yours.\n\n"

    for firm in ["third", "fourth"] { _ = found(firm) }
    for at, firm in ["acme", "rival", "third", "fourth"] {
      _ = send(firm, "sell {goats_of(firm)[0]}")
      expect send(firm, "buy {stock[at]}").starts_with("You buy {stock[at]} ")
    }

    expect send("acme", "market") == "The dealer is sold out until the next bell.\n\n"
    wait(10m)
    _ = receive("acme")
    expect first_column(send("acme", "market"))[1..].size == 4
  })
}

test "when rivals bid for a goat at once, one gets it and only that one pays" {
  with_server(() => {
    rivals = ["acme", "rival"]
    for firm in rivals {
      _ = found(firm)
      for goat in goats_of(firm)[1..] { _ = send(firm, "sell {goat}") }
    }

    goat = first_column(send("acme", "market"))[1]
    _ = say_at_once(rivals.map(firm => (firm, "buy {goat}")))
    outcomes = rivals.map(firm => (goats_of(firm).has(goat), coins_of(firm) < 85))
    expect outcomes.sorted() == [(false, false), (true, true)]
  })
}

test "a player who asks for a goat that the dealer has just withdrawn isn't sold another" {
  with_server(() => {
    for i in 0..30 { _ = found("firm-{i}") }
    _ = found("acme")
    for goat in goats_of("acme")[1..] { _ = send("acme", "sell {goat}") }
    oldest = first_column(send("acme", "market"))[1]

    for _ in 0..3 { wait(10m) }
    _ = receive("acme")
    expect send("acme", "buy {oldest}") == "No: no goat in the village answers to that name.\n\n"
    expect coins_of("acme") == 85
  })
}

// ## Selling

test "a goat that's out is sold at once, with no news, and stays sold through a restart" {
  with_rivals((key, rival_key) => {
    _ = send("acme", "send manor clover")
    expect send("acme", "sell clover").starts_with("You sell Clover to a nice farm for 25 coins.\n")
    expect coins_of("acme") == 55 and goats_of("acme") == ["Hazel", "Queenie"]
    expect league_row("acme", place: 1) == "acme 0 2"
    expect receive("rival") == "* acme lets Clover into the manor garden.\n"

    acme = restart_as_acme(key)
    _ = send("rival-back", "enter rival {rival_key}")
    for line in ["sell clover", "send manor clover", "imagine manor clover"] {
      expect send(acme, line) == "No: Clover isn't yours.\n\n"
    }

    for player in [acme, "rival-back"] {
      expect send(player, "buy clover") == "No: Clover isn't for sale.\n\n"
    }

    expect coins_of(acme) == 55 and goats_of(acme) == ["Hazel", "Queenie"]
  })
}

test "the coins from a goat that's out can be spent on the spot" {
  with_rivals((_, _) => {
    _ = send("acme", "send manor clover")
    expect send("acme", "buy doris") == "No: that costs 45 coins, and you have 30.\n\n"
    _ = send("acme", "sell clover")
    expect send("acme", "buy doris").starts_with("You buy Doris") and coins_of("acme") == 10
  })
}

test "a sold goat earns no wage, and the firm's other goats stay at work" {
  with_rivals((_, _) => {
    for line in ["send manor hazel clover", "sell clover"] { _ = send("acme", line) }
    expect places_of("acme") == ["Hazel: manor", "Queenie: home"]
    wait(10m)
    expect coins_of("acme") == 57
  })
}

test "a sold goat doesn't come home when its seller opens the gate" {
  with_rivals((_, _) => {
    for line in ["send manor hazel clover", "sell clover", "open manor"] { _ = send("acme", line) }
    expect places_of("acme") == ["Hazel: home", "Queenie: home"] and coins_of("acme") == 55
  })
}

test "a firm can't sell its last goat, even from a garden" {
  with_rivals((_, _) => {
    _ = send("acme", "send manor hazel clover")
    expect send("acme", "sell queenie") == "You sell Queenie to a nice farm for 30 coins.\n\n"
    expect send("acme", "sell hazel").starts_with("You sell Hazel to a nice farm for 30 coins.\n")
    expect send("acme", "sell clover") == "No: a goat rental firm needs at least one goat.\n\n"
    expect coins_of("acme") == 90 and places_of("acme") == ["Clover: manor"]
  })
}

test "a firm can't sell a goat in a garden that's a rival's or the parish's" {
  with_rivals((_, _) => {
    _ = send("rival", "send manor flossie")
    _ = receive("acme")
    for goat in ["Flossie", "Harold"] {
      expect send("acme", "sell {goat}") == "No: {goat} isn't yours.\n\n"
    }

    for firm in ["acme", "rival"] { expect coins_of(firm) == 30 and goats_of(firm).size == 3 }
  })
}

test "when a goat is sold from three connections as a rival leads it out, it's paid for once" {
  with_rivals((key, _) => {
    lure = goats_of("rival")[1]
    _ = send("acme", "send manor hazel")
    _ = send("rival", "send manor {lure}")
    for i in 0..3 { _ = send("twin-{i}", "enter acme {key}") }
    replies = say_at_once([
      ("twin-0", "sell hazel"),
      ("twin-1", "sell hazel"),
      ("twin-2", "sell hazel"),
      ("rival", "open manor"),
    ])

    expect replies.count(reply => reply.contains("You sell Hazel")) == 1
    expect replies[3].contains("Out trot {lure} and Hazel.")

    _ = receive("acme")
    expect coins_of("acme") == 60 and goats_of("acme") == ["Queenie", "Clover"]
    expect coins_of("rival") == 30 and goats_of("rival").size == 3
    expect send("acme", "look manor").contains("not a goat in sight")
  })
}

test "when a firm sells all its goats at once, it keeps one" {
  with_rivals((key, _) => {
    _ = send("acme", "send manor hazel queenie clover")
    goats = goats_of("acme")
    for goat in goats { _ = send(goat, "enter acme {key}") }
    expect receive("acme") == key_notice("acme").repeat(3)
    replies = say_at_once(goats.map(goat => (goat, "sell {goat}")))
    expect replies.count(reply => reply.contains("You sell")) == 2 and goats_of("acme").size == 1
  })
}

// ## The fee for a goat that was sold

// acme is paid for the vicarage job, and leaves Hazel behind as the farm's.
fn plant_and_sell_hazel() {
  for line in ["send vicarage queenie hazel", "hurdle vicarage hazel", "sell hazel"] {
    _ = send("acme", line)
  }

  expect send("acme", "open vicarage").ends_with("pays you 62 coins.\n\n")
}

test "a firm isn't paid for fetching a goat that it sold before the job was posted" {
  with_rivals((_, _) => {
    plant_and_sell_hazel()
    wait(10m)
    for line in ["jobs", "look vicarage"] {
      expect send("acme", line).contains("remove Hazel within 30 bells, for 0 coins")
      for other in ["rival", "visitor"] {
        expect send(other, line).contains("remove Hazel within 30 bells, for 32 coins")
      }
    }

    expect send("acme", "look vicarage").contains("\nHazel  (farm)  ")
    expect send("acme", "open vicarage").contains("Nobody stirs")
    for verb in ["imagine", "send"] {
      expect send("acme", "{verb} vicarage queenie").ends_with("and pay 0 coins.\n\n")
    }

    expect send("acme", "open vicarage") == """
      You open the gate and call. Out trot Queenie and Hazel.
      The job is done, but The Vicar won't pay you for your own goats.


      """
    expect coins_of("acme") == 112 and league_row("acme", place: 1) == "acme 62 2"
  })
}

test "a restart doesn't forget who sold a goat, and a rival is still paid for it" {
  with_rivals((key, rival_key) => {
    plant_and_sell_hazel()
    acme = restart_as_acme(key)
    wait(10m)
    expect send(acme, "jobs").contains("remove Hazel within 30 bells, for 0 coins")

    for line in ["enter rival {rival_key}", "send vicarage turnip"] { _ = send("rival-back", line) }
    expect send("rival-back", "open vicarage").ends_with("pays you 32 coins.\n\n")
  })
}
