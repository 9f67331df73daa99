// These tests run the real main on a simulated network, disk and clock.
import server/scenarios { set_disk_fault, wait }
import ./addresses { Address }
import ./gardens { Garden }
import ./scenes/players {
  coins_of, first_column, found, goats_of, key_notice, league_row, places_of, ready_to_open,
  receive, restart_as_acme, say_at_once, send, with_rivals,
}

with scenarios

const settings: List<Str> = ["--listen", "127.0.0.1:8090", "--bell", "10m", "--seed", "1"]

pub fn with_server(scenario: fn()) { scenarios.run(main, settings: settings, scenario) }

// Saves a new village as it was before hires were counted.
fn save_uncounted_village() {
  with saved_state.Store = database.open() {
    database.change(rules.no_caller(), (village, _) => {
      var rng = random.new(1)
      bell.open_village(edit village, edit rng)
      for address in Address.all {
        village.put_garden(address, Garden { ..village.garden(address), hired: 0 })
      }
    })
  }
}

fn main_on_uncounted_village() -> u8 {
  save_uncounted_village() catch e { panic("the village wasn't saved: {e}") }
  main()
}

test "a village that was saved with five hired goats in a garden hires no sixth" {
  scenarios.run(main_on_uncounted_village, settings: settings, () => {
    expect send("before", "look bakery").contains("Wanted: clear 4 brambles")
    wait(10m)
    expect send("after", "look bakery").contains("remove Harold, Trevor, Alfie, Sybil and Monty ")
  })
}

test "a goat that's out is sold at once, with no news, and stays sold through a restart" {
  with_rivals((key, rival_key) => {
    _ = send("acme", "send manor clover")
    expect send("acme", "sell clover").starts_with("You sell Clover to a nice farm for 25 coins.\n")
    expect coins_of("acme") == 55 and goats_of("acme") == ["Hazel", "Queenie"]
    expect league_row("acme", place: 1) == "acme 0 2"
    expect receive("rival") == "* acme lets Clover into the manor garden.\n"

    acme = restart_as_acme(key)
    _ = send("rival-back", "enter rival {rival_key}")
    for line in ["sell clover", "send manor clover", "imagine manor clover"] {
      expect send(acme, line) == "No: Clover isn't yours.\n\n"
    }

    for player in [acme, "rival-back"] {
      expect send(player, "buy clover") == "No: Clover isn't for sale.\n\n"
    }

    expect coins_of(acme) == 55 and goats_of(acme) == ["Hazel", "Queenie"]
  })
}

test "the coins from a goat that's out can be spent on the spot" {
  with_rivals((_, _) => {
    _ = send("acme", "send manor clover")
    expect send("acme", "buy doris") == "No: that costs 45 coins, and you have 30.\n\n"
    _ = send("acme", "sell clover")
    expect send("acme", "buy doris").starts_with("You buy Doris") and coins_of("acme") == 10
  })
}

test "a sold goat earns no wage, and the firm's other goats stay at work" {
  with_rivals((_, _) => {
    for line in ["send manor hazel clover", "sell clover"] { _ = send("acme", line) }
    expect places_of("acme") == ["Hazel: manor", "Queenie: home"]
    wait(10m)
    expect coins_of("acme") == 57
  })
}

test "a sold goat doesn't come home when its seller opens the gate" {
  with_rivals((_, _) => {
    for line in ["send manor hazel clover", "sell clover", "open manor"] { _ = send("acme", line) }
    expect places_of("acme") == ["Hazel: home", "Queenie: home"] and coins_of("acme") == 55
  })
}

test "a firm can't sell its last goat, even from a garden" {
  with_rivals((_, _) => {
    _ = send("acme", "send manor hazel clover")
    expect send("acme", "sell queenie") == "You sell Queenie to a nice farm for 30 coins.\n\n"
    expect send("acme", "sell hazel").starts_with("You sell Hazel to a nice farm for 30 coins.\n")
    expect send("acme", "sell clover") == "No: a goat rental firm needs at least one goat.\n\n"
    expect coins_of("acme") == 90 and places_of("acme") == ["Clover: manor"]
  })
}

test "a firm can't sell a goat in a garden that's a rival's or the parish's" {
  with_rivals((_, _) => {
    _ = send("rival", "send manor flossie")
    _ = receive("acme")
    for goat in ["Flossie", "Harold"] {
      expect send("acme", "sell {goat}") == "No: {goat} isn't yours.\n\n"
    }

    for firm in ["acme", "rival"] { expect coins_of(firm) == 30 and goats_of(firm).size == 3 }
  })
}

test "when a goat is sold from three connections as a rival leads it out, it's paid for once" {
  with_rivals((key, _) => {
    lure = goats_of("rival")[1]
    _ = send("acme", "send manor hazel")
    _ = send("rival", "send manor {lure}")
    for i in 0..3 { _ = send("twin-{i}", "enter acme {key}") }
    replies = say_at_once([
      ("twin-0", "sell hazel"),
      ("twin-1", "sell hazel"),
      ("twin-2", "sell hazel"),
      ("rival", "open manor"),
    ])

    expect replies.count(reply => reply.contains("You sell Hazel")) == 1
    expect replies[3].contains("Out trot {lure} and Hazel.")

    _ = receive("acme")
    expect coins_of("acme") == 60 and goats_of("acme") == ["Queenie", "Clover"]
    expect coins_of("rival") == 30 and goats_of("rival").size == 3
    expect send("acme", "look manor").contains("not a goat in sight")
  })
}

test "when a firm sells all its goats at once, it keeps one" {
  with_rivals((key, _) => {
    _ = send("acme", "send manor hazel queenie clover")
    goats = goats_of("acme")
    for goat in goats { _ = send(goat, "enter acme {key}") }
    expect receive("acme") == key_notice("acme").repeat(3)
    replies = say_at_once(goats.map(goat => (goat, "sell {goat}")))
    expect replies.count(reply => reply.contains("You sell")) == 2 and goats_of("acme").size == 1
  })
}

// acme is paid for the vicarage job, and leaves Hazel behind as the farm's.
fn plant_and_sell_hazel() {
  for line in ["send vicarage queenie hazel", "hurdle vicarage hazel", "sell hazel"] {
    _ = send("acme", line)
  }

  expect send("acme", "open vicarage").ends_with("pays you 62 coins.\n\n")
}

test "a firm isn't paid for fetching a goat that it sold before the job was posted" {
  with_rivals((_, _) => {
    plant_and_sell_hazel()
    wait(10m)
    for line in ["jobs", "look vicarage"] {
      expect send("acme", line).contains("remove Hazel within 30 bells, for 0 coins")
      for other in ["rival", "visitor"] {
        expect send(other, line).contains("remove Hazel within 30 bells, for 32 coins")
      }
    }

    expect send("acme", "look vicarage").contains("\nHazel  (farm)  ")
    expect send("acme", "open vicarage").contains("Nobody stirs")
    for verb in ["imagine", "send"] {
      expect send("acme", "{verb} vicarage queenie").ends_with("and pay 0 coins.\n\n")
    }

    expect send("acme", "open vicarage") == """
      You open the gate and call. Out trot Queenie and Hazel.
      The job is done, but The Vicar won't pay you for your own goats.


      """
    expect coins_of("acme") == 112 and league_row("acme", place: 1) == "acme 62 2"
  })
}

test "a restart doesn't forget who sold a goat, and a rival is still paid for it" {
  with_rivals((key, rival_key) => {
    plant_and_sell_hazel()
    acme = restart_as_acme(key)
    wait(10m)
    expect send(acme, "jobs").contains("remove Hazel within 30 bells, for 0 coins")

    for line in ["enter rival {rival_key}", "send vicarage turnip"] { _ = send("rival-back", line) }
    expect send("rival-back", "open vicarage").ends_with("pays you 32 coins.\n\n")
  })
}

test "when rivals bid for a goat at once, one gets it and only that one pays" {
  with_server(() => {
    rivals = ["acme", "rival"]
    for firm in rivals {
      _ = found(firm)
      for goat in goats_of(firm)[1..] { _ = send(firm, "sell {goat}") }
    }

    goat = first_column(send("acme", "market"))[1]
    _ = say_at_once(rivals.map(firm => (firm, "buy {goat}")))
    outcomes = rivals.map(firm => (goats_of(firm).has(goat), coins_of(firm) < 85))
    expect outcomes.sorted() == [(false, false), (true, true)]
  })
}

test "a player who asks for a goat that the dealer has just withdrawn isn't sold another" {
  with_server(() => {
    for i in 0..30 { _ = found("firm-{i}") }
    _ = found("acme")
    for goat in goats_of("acme")[1..] { _ = send("acme", "sell {goat}") }
    oldest = first_column(send("acme", "market"))[1]

    for _ in 0..3 { wait(10m) }
    _ = receive("acme")
    expect send("acme", "buy {oldest}") == "No: no goat in the village answers to that name.\n\n"
    expect coins_of("acme") == 85
  })
}

fn expect_whole_or_nothing(key: Str, garden: Str, fee: Int, reply: Str) {
  is_confirmed = reply.contains("The job is done!")

  // A save can outlast its connection, and would otherwise land between the reads below.
  if not is_confirmed { wait(5s) }

  _ = send("back", "enter acme {key}")
  view = send("back", "look {garden}")
  was_saved = coins_of("back") == 30 + fee and view.contains("not a goat in sight")
  was_dropped = coins_of("back") == 30 and view.contains("and pay {fee} coins")
  expect was_saved or was_dropped
  if is_confirmed { expect was_saved }
  if reply.starts_with("No:") { expect was_dropped }
}

test "whatever fails, a removal happens whole or not at all, and a confirmed one is kept" {
  with_server(() => {
    key = found("acme")
    (garden, fee) = ready_to_open()
    reply = simulate(() => send("acme", "open {garden}"))
    expect_whole_or_nothing(key, garden, fee, reply)
  })
}

test "a removal is whole when its connection is reset during a slow save" {
  with_server(() => {
    key = found("acme")
    (garden, fee) = ready_to_open()
    reply = simulate(
      replay: "random_fault(step, 1), random_fault(step, 2), random_fault(step, 6), order(3472323648), dice(331210)",
      () => send("acme", "open {garden}"),
    )

    expect_whole_or_nothing(key, garden, fee, reply)
  })
}

test "whatever fails, a founder who gets a reply is given the key, or the name is still free" {
  with_server(() => {
    _ = send("acme", "")
    reply = simulate(() => send("acme", "found acme"))
    is_taken = send("other", "found acme").contains("already a firm")
    if is_taken and not reply.is_empty() {
      enter_line = reply.lines().first_where(line => line.starts_with("enter "))
      expect enter_line is some(line) and send("back", line).contains("Welcome back")
    }
  })
}

test "while the disk is full the village waits, and afterward it carries on" {
  with_server(() => {
    _ = found("acme")
    jobs = send("acme", "jobs")
    set_disk_fault(:full)
    wait(10m)
    expect send("acme", "sell {goats_of("acme")[0]}").starts_with("No: that couldn't be saved")
    expect send("acme", "jobs") == jobs and coins_of("acme") == 30

    set_disk_fault(:ok)
    wait(10m)
    _ = receive("acme")
    expect send("acme", "jobs") != jobs
  })
}

test "a founding that isn't saved gives no hold on the firm that later takes its name" {
  with_server(() => {
    set_disk_fault(:full)
    expect send("early", "found acme").contains("No: that couldn't be saved")

    set_disk_fault(:ok)
    wait(10m)
    _ = found("acme")
    expect send("early", "sell {goats_of("acme")[0]}").starts_with("No: you need a firm")
  })
}
