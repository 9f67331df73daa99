// Putting up a hurdle, what it does, and when it comes down.
import server/scenarios { wait }
import ./players {
  coins_of, goats_of, league_row, receive, restart_as_acme, say_at_once, send, shuttle, untold_line,
  with_rivals,
}

with scenarios

// Each row of a garden's table, as "Cecil: Hazel (1)" or "Hazel: nobody".
fn following_in(view: Str) -> List<Text> {
  view.lines().filter_map(row => {
    words = row.words().list()
    if row.ends_with("  nobody") {
      some("{words[0]}: nobody")
    } else if row.ends_with(")") {
      some("{words[0]}: {words.last_items(2).join(" ")}")
    } else {
      none
    }
  })
}

// ## Putting one up

test "a hurdle frees a lure that has settled, and a firm gets one between two bells" {
  with_rivals((key, _) => {
    _ = send("acme", "send vicarage clover")
    expect send("acme", "look vicarage").contains("Settled: Cecil -> Clover -> Cecil\n")
    expect send("acme", "hurdle vicarage clover") == """
      You put Clover behind a hurdle in the vicarage garden, for 10 coins.
      Opening the gate would bring out Clover, and pay nothing.


      """

    view = send("acme", "look vicarage")
    expect following_in(view).has("Clover: nobody") and view.contains("Settled: Waffle -> Cecil ->")
    expect send("acme", "open vicarage").contains("Out trots Clover.\nThere's no pay")
    expect not send("acme", "look vicarage").contains("hurdle") and coins_of("acme") == 20

    refusal = "No: you've had your hurdle since the last bell. Wait for the next.\n\n"
    expect send("acme", "hurdle mill fig") == refusal
    expect send("acme", "imagine mill hurdle fig").starts_with("If you put Fig behind")
    acme = restart_as_acme(key)
    expect send(acme, "hurdle mill fig") == refusal
    wait(10m)
    expect send(acme, "hurdle mill fig").contains("You put Fig behind") and coins_of(acme) == 10
  })
}

test "an imagined hurdle is free, and the real one does the same" {
  with_rivals((_, _) => {
    imagined = send("acme", "imagine vicarage hazel queenie hurdle hazel cecil")
    expect imagined.starts_with(
      "If you let Hazel and Queenie into the vicarage garden, and put Cecil and Hazel behind a "
        + "hurdle there:\n"
    )

    expect following_in(imagined) == [
      "Waffle: Queenie (6)",
      "Cecil: Hazel (1)",
      "Olive: Queenie (6)",
      "Ivy: Queenie (2)",
      "Hazel: nobody",
      "Queenie: nobody",
    ]
    expect imagined.ends_with("and pay 62 coins.\n\n") and coins_of("acme") == 30

    _ = send("acme", "send vicarage hazel queenie")
    _ = receive("rival")
    _ = send("acme", "hurdle vicarage hazel cecil")
    expect send("acme", "look vicarage").lines()[2..] == imagined.lines()[1..]
    expect receive("rival")
      == "* acme puts Cecil and Hazel behind a hurdle in the vicarage garden.\n"

    expect send("acme", "open vicarage")
      .contains("Out trot Hazel, Cecil, Queenie, Waffle, Olive and Ivy.\n")
    expect coins_of("acme") == 82
    expect league_row("acme", place: 1) == "acme 62 3"
  })
}

test "a hurdle shuts out a rival's goat, which stays the rival's" {
  with_rivals((_, _) => {
    _ = send("acme", "send vicarage queenie")
    expect send("rival", "send vicarage flossie").ends_with("would bring out nobody.\n\n")
    expect send("acme", "look vicarage").contains("Settled: Queenie -> Flossie -> Queenie\n")

    _ = send("acme", "hurdle vicarage flossie")
    expect send("acme", "open vicarage") == """
      You open the gate and call. Out trot Queenie, Waffle, Cecil, Olive and Ivy.
      The job is done! The Vicar pays you 62 coins.


      """
    expect following_in(send("acme", "look vicarage")) == ["Flossie: nobody"]
    expect send("rival", "open vicarage").ends_with("Out trots Flossie.\n\n")
    expect goats_of("rival").has("Flossie")
  })
}

test "a goat is sent in front of a hurdle, and a rival's hurdle replaces the old" {
  with_rivals((_, _) => {
    _ = send("acme", "hurdle vicarage waffle")
    expect send("acme", "send vicarage queenie")
      .ends_with("would bring out Queenie, Cecil, Olive and Ivy, and pay nothing.\n\n")

    _ = send("rival", "hurdle vicarage ivy olive")
    view = send("acme", "look vicarage")
    expect view.contains("\nBehind the hurdle for 2 more bells: Olive and Ivy.\n")
    expect following_in(view).has("Olive: Ivy (2)")
    expect view.ends_with("would bring out Queenie, Waffle and Cecil, and pay nothing.\n\n")
    expect coins_of("acme") == 20 and coins_of("rival") == 20
  })
}

test "a hurdle that's a firm's seventh move isn't told, but can be seen" {
  with_rivals((_, _) => {
    shuttle("acme", "Hazel", 6)
    _ = receive("rival")
    expect send("acme", "hurdle mill fig").starts_with("You put Fig behind")
    expect receive("rival") == ""
    expect send("rival", "look mill").contains("\nBehind the hurdle for 2 more bells: Fig.\n")

    wait(10m)
    expect receive("rival").starts_with(untold_line(1))
  })
}

test "a hurdle is refused with the reason, and that changes nothing" {
  with_rivals((_, _) => {
    for (line, reason) in [
      ("hurdle bakery harold", "the bakery garden has no removal job, so it takes no hurdle."),
      ("hurdle school fig", "the school garden has no removal job, so it takes no hurdle."),
      ("hurdle mill hazel", "Hazel isn't in that garden."),
      ("hurdle mill cecil", "Cecil isn't in that garden."),
      ("hurdle mill gruff", "no goat in the village answers to that name."),
      ("hurdle mill fig fig", "there's only one Fig."),
      ("hurdle mill pudding fig", "that would leave no goat in front of the hurdle."),
      ("hurdle vicarage waffle cecil olive", "only one or two goats can go behind a hurdle."),
      ("imagine mill hurdle pudding fig", "that would leave no goat in front of the hurdle."),
      ("imagine school hurdle fig", "the school garden has no removal job, so it takes no hurdle."),
      ("hurdle mill", "write it as: hurdle GARDEN GOAT..."),
    ] {
      expect send("acme", line) == "No: {reason}\n\n"
    }

    expect send("visitor", "hurdle mill fig").contains("No: you need a firm")
    expect coins_of("acme") == 30 and receive("rival") == ""
    expect send("acme", "hurdle mill fig").starts_with("You put Fig behind")
  })
}

test "when a firm asks for hurdles from two connections at once, it gets one and pays for one" {
  with_rivals((key, _) => {
    _ = send("twin", "enter acme {key}")
    replies = say_at_once([
      ("acme", "hurdle mill fig"),
      ("twin", "hurdle vicarage ivy"),
      ("rival", "hurdle mill pudding"),
    ])

    expect replies[..2].count(reply => reply.contains("You put")) == 1
    expect replies[2].contains("You put") and coins_of("acme") == 20 and coins_of("rival") == 20
  })
}

// ## Coming down

test "a hurdle keeps its time through a restart, and its second bell tells of it" {
  with_rivals((key, rival_key) => {
    _ = send("acme", "hurdle vicarage waffle")
    expect not send("acme", "look vicarage").contains("Settled")

    wait(10m)
    acme = restart_as_acme(key)
    _ = send("rival-back", "enter rival {rival_key}")
    expect send(acme, "look vicarage").contains("\nBehind the hurdle for 1 more bell: Waffle.\n")

    wait(10m)
    for player in [acme, "rival-back"] {
      expect receive(player).contains("* The hurdle in the vicarage garden comes down.\n")
    }

    view = send(acme, "look vicarage")
    expect view.contains("has 22 roses") and view.contains("Settled: Waffle -> Cecil -> Waffle\n")
    wait(10m)
    expect send(acme, "look vicarage").contains("has 20 roses")
  })
}

test "the champion clears a garden that has a hurdle, and pays nobody" {
  with_rivals((_, _) => {
    for _ in 0..27 {
      wait(10m)
      _ = send("acme", "")
    }

    expect send("acme", "look mill").contains("within 1 bell,")
    _ = send("acme", "send mill clover")
    expect send("acme", "hurdle mill clover fig").starts_with("You put Fig and Clover behind")

    wait(10m)
    news = receive("acme")
    expect news.contains("Time's up at the mill.") and not news.contains("hurdle")
    expect send("acme", "look mill").ends_with("thank you.\nThere's not a goat in sight.\n\n")
    expect send("acme", "yard").count(" home\n") == 3 and coins_of("acme") == 20
  })
}
