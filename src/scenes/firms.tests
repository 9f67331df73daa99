// Founding a firm, and entering it with its key.
import server/scenarios {
  count_writes_containing, power_loss, set_disk_fault, start, wait, write_bytes,
}
import ../main { with_server }
import ./players {
  find_work, found, key_notice, receive, say_at_once, send, shuttle, untold_line, with_rivals,
}

with scenarios

// ## Founding

test "a firm's name stays taken after a power failure, and its key isn't saved" {
  with_server(() => {
    key = found("acme")
    power_loss()
    start([])
    expect send("rival", "FOUND  Acme").ends_with("No: there's already a firm of that name.\n\n")
    expect count_writes_containing("acme") > 0
    expect count_writes_containing(key) == 0
  })
}

test "of those who ask for a name at once, one gets it" {
  with_server(() => {
    players = List.filled_by(3, i => "player-{i}")
    for player in players { _ = send(player, "") }
    replies = say_at_once(players.map(player => (player, "found acme")))
    expect replies.count(reply => reply.contains("open for business")) == 1
  })
}

test "one address can't found firms without end" {
  with_server(() => {
    for i in 0..60 { _ = found("firm-{i}") }
    expect send("late", "found late").contains("No: too many firms")
  })
}

// ## Keys

test "a firm's key gets its player back to its goats, and no other key does" {
  with_server(() => {
    key = found("acme")
    rival_key = found("rival")
    yard = send("acme", "yard")
    expect yard.starts_with("acme has 30 coins.\n") and yard.contains("beard bell bleat")
    expect send("acme", "yrad").starts_with("No: that isn't a command")
    expect send("acme", "yard") == yard

    power_loss()
    start([])
    expect send("back", "yard").contains("No: you need a firm")
    expect send("back", "enter acme {key}") == "Welcome back.\n{yard}"

    for attempt in ["acme {rival_key}", "nobody {key}"] {
      reply = write_bytes(attempt, "enter {attempt}\nyard\n", 1s)
      expect reply.bytes().ends_with("No: that isn't the key to such a firm.\n\n")
      expect reply.is_closed()
    }
  })
}

// Returns acme's key, and all that a rival and a visitor are sent while acme plays. Each of
// `wasted_keys` is drawn for a name that's taken, so acme gets a different one.
fn overheard(wasted_keys: Size) -> (Text, Text) {
  var key = "", heard = ""
  with_server(() => {
    rival_key = found("rival")
    for _ in 0..wasted_keys { _ = send("waster", "found rival") }
    key = found("acme")
    (garden, goat) = find_work("acme")
    _ = send("acme", "enter acme {key}\nsend {garden} {goat}")

    lines = [
      "found acme",
      "yard",
      "jobs",
      "market",
      "league",
      "look {garden}",
      "imagine {garden} {goat}",
      "send {garden} {goat}",
      "buy {goat}",
      "sell {goat}",
      "open {garden}",
      "enter acme {rival_key}",
    ]
    for line in lines { heard += send("rival", line) + send("visitor", line) }
  })

  (key, heard)
}

test "nothing that others are sent depends on a firm's key" {
  (key, heard) = overheard(0)
  (other_key, other_heard) = overheard(1)
  expect key != other_key and heard == other_heard
  expect heard.contains("* acme lets") and heard.count("that isn't the key") == 2
}

// ## Who is told of an entry

test "a player is told when another connection enters their firm, even past the limits on news" {
  with_rivals((key, rival_key) => {
    expect send("guesser", "enter acme {rival_key}").contains("isn't the key")
    expect receive("acme") == "" and receive("rival") == ""

    shuttle("acme", "Hazel", 7)
    _ = receive("rival")
    expect not send("twin", "enter acme {key}").contains("Another connection")
    expect receive("acme") == key_notice("acme")
    for player in ["acme", "twin", "rival"] { expect receive(player) == "" }
    for player in ["acme", "twin"] {
      expect send(player, "yard").starts_with("acme has 30 coins.")
    }

    wait(10m)
    for player in ["acme", "twin", "rival"] {
      news = receive(player)
      expect news.starts_with(untold_line(1)) and not news.contains("Another connection")
    }
  })
}

type Line = Int where 0 <= it < 4  // One of four connections.
type Door = Int where 0 <= it < 2  // One of the two firms.
type Call = enters(Line, Door) | guesses(Line, Door) | looks(Line) | hangs_up(Line) | fills_disk
type Calls = List<Call> where it.size <= 10

test "each entry is told to the others who are playing as that firm, and to nobody else" (
  calls: Calls,
) {
  with_rivals((key, rival_key) => {
    firms = ["acme", "rival"]
    keys = [key, rival_key]
    lines = ["acme", "rival", "third", "fourth"]
    for name in lines { _ = send(name, "") }
    var playing: List<Door?> = [0, 1, none, none]
    for call in calls {
      var heard: List<Text> = ["", "", "", ""]
      match call {
        :enters(line, door) => {
          heard[line] = send(lines[line], "enter {firms[door]} {keys[door]}")
          expect heard[line].contains("Welcome back.")
          playing[line] = door
        }
        :guesses(line, door) => {
          heard[line] = send(lines[line], "enter {firms[door]} {keys[1 - door]}")
          playing[line] = none
        }
        :looks(line) => heard[line] = send(lines[line], "jobs")
        :hangs_up(line) => {
          scenarios.close(lines[line])
          playing[line] = none
        }
        :fills_disk => {
          set_disk_fault(:full)
          expect send("spare", "found spare").contains("No: that couldn't be saved")
        }
      }

      for at, name in lines {
        news = (heard[at] + receive(name)).lines().filter(line => line.starts_with("* "))
        if call is :enters(line, door) and line != at and playing[at] == door {
          expect news == [key_notice(firms[door]).trim_end()]
        } else {
          expect news.is_empty()
        }
      }
    }
  })
}

test "when connections enter a firm at once, all but the last are told" {
  with_rivals((key, _) => {
    twins = List.filled_by(3, i => "twin-{i}")
    for twin in twins { _ = send(twin, "") }
    replies = say_at_once(twins.map(twin => (twin, "enter acme {key}")))
    heard = List.filled_by(3, i => replies[i] + receive(twins[i]))
    expect heard.count(text => text.contains(key_notice("acme"))) == 2
    expect 1 <= receive("acme").count(key_notice("acme")) <= 3 and receive("rival") == ""
  })
}

test "a connection that enters another firm acts and hears as that firm alone" {
  with_rivals((key, rival_key) => {
    _ = send("acme", "enter rival {rival_key}")
    expect send("acme", "send manor hazel") == "No: Hazel isn't yours.\n\n"
    expect send("acme", "send manor leonard").starts_with("You let Leonard into the manor garden.")
    expect receive("rival") == key_notice("rival")

    for line in ["enter acme {key}", "send manor hazel"] { _ = send("third", line) }
    for player in ["acme", "rival"] {
      expect receive(player) == "* acme lets Hazel into the manor garden.\n"
    }
  })
}

// Founding waits for the disk, so the entry comes while acme's connection is still acme's.
test "a player who is moving on to another firm is still told of an entry to the last" {
  with_rivals((key, _) => {
    set_disk_fault(:slow(2s))
    expect write_bytes("acme", "found next\n", 100ms).bytes() == ""
    _ = send("twin", "enter acme {key}")
    wait(10s)
    expect receive("acme").starts_with("{key_notice("acme")}next is open for business.")
  })
}
