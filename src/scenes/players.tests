// What players do and read in a scene, which is a test that runs the real main on a simulated
// network, disk and clock. A helper that only one subject needs stays with that subject's tests.
import tasks
import server/scenarios { power_loss, start, write_bytes, write_bytes_until }
import ../main { with_server }

// ## Talking

// Sends a line on the named connection, which stays open, and returns all that comes back.
pub fn send(connection: Str, line: Str) -> Text {
  write_bytes(connection, "{line}\n", 5s).bytes().utf8_lossy()
}

pub fn receive(connection: Str) -> Text { write_bytes(connection, "", 1s).bytes().utf8_lossy() }

// Sends each connection's lines at the same time, and returns all that comes back on each once
// every line has its reply. The connections have to be open already, or a greeting would count as
// one.
pub fn say_at_once(attempts: [(Text, Text)]) -> List<Text> {
  simulate(only: [], () => tasks.map(attempts, ((who, lines)) => {
    write_bytes_until(who, "{lines}\n", 5s, reply => {
      reply.bytes().utf8_lossy().count("\n\n") >= lines.lines().size
    })
      .bytes()
      .utf8_lossy()
  }))
}

// ## Playing

// Founds a firm on a connection of the same name, and returns its key.
pub fn found(name: Str) -> Text {
  reply = send(name, "found {name}")
  reply.words().first_where(word => word.size == 32) else panic("no key in {reply}")
}

// Starts a new village, founds acme and then rival, and gives the scenario their keys.
pub fn with_rivals(scenario: fn(Str, Str)) {
  with_server(() => {
    key = found("acme")
    scenario(key, found("rival"))
  })
}

// Cuts the power, and returns a new connection on which acme has come back.
pub fn restart_as_acme(key: Str) -> Text {
  power_loss()
  start([])
  expect send("back", "enter acme {key}").contains("Welcome back.")
  "back"
}

// Returns a garden, and one of the firm's goats that would finish its job.
pub fn find_work(firm: Str) -> (Text, Text) {
  for garden in first_column(send(firm, "jobs"))[1..] {
    for goat in goats_of(firm) {
      if send(firm, "imagine {garden} {goat}").ends_with("coins.\n\n") { return (garden, goat) }
    }
  }

  panic("the tests need a seed that gives an easy job")
}

// Gets one of acme's goats ready to finish a job. Returns the garden and the fee.
pub fn ready_to_open() -> (Text, Int) {
  (garden, goat) = find_work("acme")
  words = send("acme", "send {garden} {goat}").words().map(word => copy word)
  (garden, words[words.size - 2].to_int() else panic("no fee was promised"))
}

// Sends a goat into the empty manor garden and fetches it back, in turn, for this many moves.
pub fn shuttle(connection: Str, goat: Str, moves: Size) {
  for move in 0..moves {
    (line, reply) = if move % 2 == 0 {
      ("send manor {goat}", "You let {goat} into the manor garden.")
    } else {
      ("open manor", "You open the gate and call. Out trots {goat}.")
    }

    expect send(connection, line).lines().has(reply)
  }
}

// ## Reading replies

// The first words of the rows of a table, such as the names of goats.
pub fn first_column(table: Str) -> List<Text> {
  table.lines().filter_map(line => line.words().first().map(word => copy word))
}

pub fn coins_of(connection: Str) -> Int {
  line = send(connection, "yard").lines().first_where(line => line.ends_with(" coins."))
  line?.words().get(2)?.to_int() else panic("the yard has no coins")
}

pub fn goats_of(firm: Str) -> List<Text> { copy first_column(send(firm, "yard"))[2..] }

// Each row of a firm's yard, as "Hazel: manor".
pub fn places_of(firm: Str) -> List<Text> {
  send(firm, "yard")
    .lines()[2..]
    .filter_map(row => { some("{try row.words().first()}: {try row.words().last()}") })
}

// The league's row for this place, counting from 1, as "acme 62 3".
pub fn league_row(connection: Str, place: Size) -> Text {
  send(connection, "league").lines()[place].words().list().join(" ")
}

pub fn untold_line(moves: Size) -> Text {
  "* Moves not told since the last bell: {moves}. Type jobs to catch up.\n"
}

pub fn key_notice(firm: Str) -> Text { "* Another connection has entered {firm} with its key.\n" }
