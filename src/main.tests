// These tests run the real main on a simulated network, disk and clock.
import tasks
import server/scenarios {
  count_writes_containing, power_loss, start, wait, write_bytes, write_bytes_until,
}

with scenarios

fn with_server(scenario: fn()) {
  scenarios.run(
    main,
    settings: ["--listen", "127.0.0.1:8090", "--bell", "10m", "--seed", "1"],
    scenario,
  )
}

// Sends a line on the named connection, which stays open, and returns all that comes back.
fn send(connection: Str, line: Str) -> Text {
  write_bytes(connection, "{line}\n", 5s).bytes().utf8_lossy()
}

// Founds a firm on a connection of the same name, and returns its key.
fn found(name: Str) -> Text {
  reply = send(name, "found {name}")
  reply.words().first_where(word => word.size == 32) else panic("no key in {reply}")
}

test "a firm's name stays taken after a power failure, and its key isn't saved" {
  with_server(() => {
    key = found("acme")
    power_loss()
    start([])
    expect send("rival", "FOUND  Acme").ends_with("No: there's already a firm of that name.\n\n")
    expect count_writes_containing("acme") > 0
    expect count_writes_containing(key) == 0
  })
}

test "of those who ask for a name at once, one gets it" {
  with_server(() => {
    replies = simulate(only: [], () => tasks.map_index(3, i => send("player-{i}", "found acme")))
    expect replies.count(reply => reply.contains("open for business")) == 1
  })
}

test "one address can't found firms without end" {
  with_server(() => {
    for i in 0..60 { _ = found("firm-{i}") }
    expect send("late", "found late").contains("No: too many firms")
  })
}

test "a stranger's line that isn't a command closes the connection" {
  with_server(() => {
    expect send("stranger", "found").ends_with("No: write it as: found NAME\n\n")
    reply = write_bytes("stranger", "EHLO there\nfound acme\n", 1s)
    expect reply.bytes() == "No: that isn't a command. Type help for the list.\n\n"
    expect reply.is_closed()
    _ = found("acme")
  })
}

test "a firm's key gets its player back to its goats, and no other key does" {
  with_server(() => {
    key = found("acme")
    rival_key = found("rival")
    yard = send("acme", "yard")
    expect yard.starts_with("acme has 30 coins.\n") and yard.contains("beard bell bleat")
    expect send("acme", "yrad").starts_with("No: that isn't a command")
    expect send("acme", "yard") == yard

    power_loss()
    start([])
    expect send("back", "yard").contains("No: you need a firm")
    expect send("back", "enter acme {key}") == "Welcome back.\n{yard}"

    for attempt in ["acme {rival_key}", "nobody {key}"] {
      reply = write_bytes(attempt, "enter {attempt}\nyard\n", 1s)
      expect reply.bytes().ends_with("No: that isn't the key to such a firm.\n\n")
      expect reply.is_closed()
    }
  })
}

test "the village keeps issuing jobs, and remembers them" {
  with_server(() => {
    at_first = send("visitor", "jobs")
    for _ in 0..12 { wait(10m) }
    later = send("later", "jobs")
    expect later.count("remove") > at_first.count("remove") > 0

    power_loss()
    start([])
    expect send("after", "jobs") == later
  })
}

fn receive(connection: Str) -> Text { write_bytes(connection, "", 1s).bytes().utf8_lossy() }

// The first words of the rows of a table, such as the names of goats.
fn first_column(table: Str) -> List<Text> {
  table.lines().filter_map(line => line.words().first().map(word => copy word))
}

fn goats_of(firm: Str) -> List<Text> { copy first_column(send(firm, "yard"))[2..] }

// Returns a garden, and one of the firm's goats that would finish its job.
fn find_work(firm: Str) -> (Text, Text) {
  for garden in first_column(send(firm, "jobs"))[1..] {
    for goat in goats_of(firm) {
      if send(firm, "imagine {garden} {goat}").ends_with("coins.\n\n") { return (garden, goat) }
    }
  }

  panic("the tests need a seed that gives an easy job")
}

test "players hear of their rivals' doings and of new jobs, and visitors don't" {
  with_server(() => {
    _ = found("acme")
    _ = found("rival")
    _ = send("visitor", "")
    (garden, goat) = find_work("acme")
    expect send("acme", "send {garden} {goat}").starts_with("You let {goat} into the {garden}")
    expect receive("rival") == "* acme lets {goat} into the {garden} garden.\n"

    expect send("acme", "open {garden}").contains("The job is done!")
    expect receive("rival").contains("pays acme")

    for _ in 0..4 { wait(10m) }
    news = receive("rival")
    expect news.contains(" wants ") and receive("acme") == news
    expect receive("visitor") == ""
  })
}

test "the league puts the best paid firm first" {
  with_server(() => {
    for firm in ["rival", "acme", "zenith"] { _ = found(firm) }
    (garden, goat) = find_work("zenith")
    _ = send("zenith", "send {garden} {goat}\nopen {garden}")
    expect first_column(send("zenith", "league")) == ["FIRM", "zenith", "acme", "rival"]
  })
}

test "a visitor can read everything that isn't about a firm of their own" {
  with_server(() => {
    _ = send("visitor", "")
    for line in ["help", "rules", "jobs", "look mill", "market", "league", "quit"] {
      reply = send("visitor", line)
      expect not reply.starts_with("No:") and reply.count("\n\n") == 1 and reply.ends_with("\n\n")
    }
  })
}
