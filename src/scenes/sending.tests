// Which goats can be sent into a garden, and what a refusal says.
import server/scenarios
import ../main { with_server }
import ./players { found, goats_of, places_of, receive, send, with_rivals }

with scenarios

test "a goat that's named twice is refused as such, by send and imagine alike" {
  with_rivals((_, _) => {
    for party in ["manor clover clover", "manor clover hazel Clover", "school clover clover"] {
      for verb in ["send", "imagine"] {
        expect send("acme", "{verb} {party}") == "No: there's only one Clover.\n\n"
      }
    }

    expect places_of("acme") == ["Hazel: home", "Queenie: home", "Clover: home"]
    _ = send("acme", "send manor clover")
    expect send("acme", "send manor clover") == "No: Clover is out in a garden.\n\n"
  })
}

test "a garden that's nearly full says how many more goats would fit" {
  with_server(() => {
    _ = found("acme")
    for firm in List.filled_by(10, i => "spare-{i}") {
      _ = found(firm)
      _ = send(firm, "send mill {goats_of(firm)[..2].join(" ")}")
    }

    _ = receive("acme")
    for (party, room) in [
      ("hazel queenie clover", "room for only 2 more goats"),
      ("queenie clover", "room for only 1 more goat"),
      ("clover", "no room for more goats"),
    ] {
      for verb in ["send", "imagine"] {
        expect send("acme", "{verb} mill {party}") == "No: that garden has {room}.\n\n"
      }

      (first, rest) = party.cut(' ')
      if rest is not none {
        expect send("acme", "send mill {first}").starts_with("You let ")
      }
    }
  })
}

test "a refusal is about the first goat that can't go, and only then about the garden" {
  with_rivals((_, _) => {
    for (party, reason) in [
      ("leonard gruff", "Leonard isn't yours."),
      ("hazel leonard", "Leonard isn't yours."),
      ("gruff leonard", "no goat in the village answers to that name."),
      ("hazel", "Miss Chalk has no work for goats just now."),
    ] {
      for verb in ["send", "imagine"] {
        expect send("acme", "{verb} school {party}") == "No: {reason}\n\n"
      }
    }
  })
}

test "once the plain names run out, a goat answers only to its name and number" {
  with_rivals((_, _) => {
    for i in 1..=25 { _ = found("firm-{i}") }
    expect goats_of("firm-25") == ["Iris97", "Rupert98", "Doris99"]
    expect send("firm-25", "send manor doris99")
      .starts_with("You let Doris99 into the manor garden.\n")
    expect send("firm-25", "send manor doris") == "No: Doris isn't yours.\n\n"
  })
}
