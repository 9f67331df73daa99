// Who hears the news, and how many moves it tells of.
import server/scenarios { wait }
import ../main { with_server }
import ./players {
  find_work, found, goats_of, receive, say_at_once, send, shuttle, untold_line, with_rivals,
}

with scenarios

test "players hear of their rivals' doings and of new jobs, and visitors don't" {
  with_server(() => {
    _ = found("acme")
    _ = found("rival")
    _ = send("visitor", "")
    (garden, goat) = find_work("acme")
    expect send("acme", "send {garden} {goat}").starts_with("You let {goat} into the {garden}")
    expect receive("rival") == "* acme lets {goat} into the {garden} garden.\n"

    expect send("acme", "open {garden}").contains("The job is done!")
    expect receive("rival").contains("pays acme")

    for _ in 0..4 { wait(10m) }
    news = receive("rival")
    expect news.contains(" wants ") and receive("acme") == news
    expect receive("visitor") == ""
  })
}

test "every player hears of new brambles, at the bell that they grow" {
  with_rivals((_, _) => {
    item = "* Brambles at the school! Miss Chalk wants goats.\n"
    for _ in 0..20 {
      wait(10m)
      heard = ["acme", "rival"].map(firm => send(firm, "jobs"))
      row = heard[0].lines().first_where(line => line.starts_with("school ")) else panic("no row")
      has_grown = not row.ends_with("nothing, thank you")
      expect heard.all(text => text.contains(item) == has_grown)
      if not has_grown { continue }

      expect row.words().list() is ["school", "0", "30", "clear", count, "brambles,", ..]
        and count.to_int() is some(3..=9)
      return
    }

    panic("the test needs a seed that grows brambles at the school")
  })
}

test "a rival hears six moves of a firm's flood, the job that it finishes, and how many it missed" {
  with_server(() => {
    for firm in ["acme", "rival"] { _ = found(firm) }
    shuttle("acme", "Hazel", 100)
    expect receive("rival")
      == """
        * acme lets Hazel into the manor garden.
        * acme leads Hazel out of the manor garden.

        """.repeat(3)

    _ = send("acme", "send vicarage queenie")
    expect receive("rival") == ""
    _ = send("acme", "open vicarage")
    expect receive("rival") == """
      * acme leads Queenie, Waffle, Cecil, Olive and Ivy out of the vicarage garden.
      * The Vicar pays acme 62 coins.

      """

    wait(10m)
    for firm in ["acme", "rival"] { expect receive(firm).starts_with(untold_line(95)) }
    _ = send("acme", "send manor hazel")
    expect receive("rival") == "* acme lets Hazel into the manor garden.\n"

    wait(10m)
    expect not receive("rival").contains("Moves not told")
  })
}

test "thirty moves are told between two bells, first come, first told" {
  with_server(() => {
    firms = List.filled_by(6, i => "firm-{i}")
    for firm in firms + ["listener"] { _ = found(firm) }
    for firm in firms {
      _ = receive(firm)
      shuttle(firm, goats_of(firm)[0], 7)
    }

    heard = receive("listener")
    expect firms.map(firm => heard.count("* {firm} ")) == [6, 6, 6, 6, 6, 0]
    expect heard.lines().size == 30
    wait(10m)
    expect receive("listener").starts_with(untold_line(12))
  })
}

test "when firms flood the news at once, thirty moves are told and the rest are counted" {
  with_server(() => {
    firms = List.filled_by(6, i => "firm-{i}")
    for firm in firms { _ = found(firm) }
    floods = firms.map(firm => {
      (firm, List.filled(4, "send manor {goats_of(firm)[0]}\nopen manor").join("\n"))
    })

    _ = found("listener")
    replies = say_at_once(floods)

    expect replies.all(reply => reply.count("You let ") == 4 and reply.count("Out trots") == 4)
    heard = receive("listener")
    expect heard.lines().size == 30 and firms.all(firm => heard.count("* {firm} ") <= 6)
    wait(10m)
    expect receive("listener").starts_with(untold_line(18))
  })
}
