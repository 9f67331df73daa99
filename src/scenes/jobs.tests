// Jobs, their fees, and the league.
import server/scenarios { power_loss, start, wait }
import ../main { with_server }
import ./players {
  coins_of, find_work, first_column, found, goats_of, league_row, ready_to_open, receive,
  say_at_once, send, with_rivals,
}

with scenarios

// ## Jobs and fees

test "the village keeps issuing jobs, and remembers them" {
  with_server(() => {
    at_first = send("visitor", "jobs")
    for _ in 0..12 { wait(10m) }
    later = send("later", "jobs")
    expect later.count("remove") > at_first.count("remove") > 0

    power_loss()
    start([])
    expect send("after", "jobs") == later
  })
}

test "twenty planted goats pay 80 coins, and every view of the job says so" {
  with_server(() => {
    _ = found("acme")
    var planted = List<Text>()
    for firm in List.filled_by(20, i => "spare-{i}") {
      _ = found(firm)
      planted.push(goats_of(firm)[0])
      _ = send(firm, "send manor {planted[planted.size - 1]}")
    }

    wait(10m)
    _ = receive("acme")
    offer = "remove {planted[..19].join(", ")} and {planted[19]} within 30 bells, for 80 coins"
    expect send("acme", "jobs").contains(offer) and send("acme", "look manor").contains(offer)
    expect send("acme", "imagine manor queenie").ends_with("and pay 80 coins.\n\n")
    expect send("acme", "send manor queenie").ends_with("and pay 80 coins.\n\n")
    expect send("acme", "open manor").ends_with("pays you 80 coins.\n\n")
    expect league_row("acme", place: 1) == "acme 80 3"
    expect send("acme", "rules").contains("up to 5 goats")
  })
}

test "when a firm opens a gate from three connections at once, it's paid once" {
  with_server(() => {
    key = found("acme")
    (garden, fee) = ready_to_open()
    for i in 0..3 { _ = send("twin-{i}", "enter acme {key}") }
    replies = say_at_once(List.filled_by(3, i => ("twin-{i}", "open {garden}")))
    expect replies.count(reply => reply.contains("The job is done!")) == 1
    expect coins_of("acme") == 30 + fee
  })
}

test "when rivals race for a job, one is paid, and each keeps its goats" {
  with_server(() => {
    rivals = ["acme", "rival"]
    for firm in rivals { _ = found(firm) }
    herds = rivals.map(firm => goats_of(firm))
    _ = say_at_once(rivals.map(firm => {
      (garden, goat) = find_work(firm)
      (firm, "send {garden} {goat}\nopen {garden}")
    }))

    expect rivals.count(firm => coins_of(firm) > 30) == 1
    expect rivals.map(firm => goats_of(firm)) == herds
  })
}

// ## The league

test "the league puts the best paid firm first" {
  with_server(() => {
    for firm in ["rival", "acme", "zenith"] { _ = found(firm) }
    (garden, goat) = find_work("zenith")
    _ = send("zenith", "send {garden} {goat}\nopen {garden}")
    expect first_column(send("zenith", "league")) == ["FIRM", "zenith", "acme", "rival"]
  })
}

test "the league lists just ten firms, with ties in the order of their names" {
  with_rivals((_, _) => {
    for firm in ["kk", "jj", "ii", "hh", "gg", "ff", "ee", "dd", "cc", "zz"] { _ = found(firm) }
    _ = send("zz", "send vicarage joan")
    expect send("zz", "open vicarage").ends_with("pays you 62 coins.\n\n")
    expect first_column(send("zz", "league"))[1..]
      == ["zz", "acme", "cc", "dd", "ee", "ff", "gg", "hh", "ii", "jj"]
  })
}
