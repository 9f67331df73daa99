// A scene is a test that runs the real main on a simulated network, disk and clock. This file
// starts the server for them all, and has the scenes on saving. scenes/ has a file for each other
// subject, and the helpers that they share are in scenes/players.tests.
import server/scenarios { set_disk_fault, wait }
import ./addresses { Address }
import ./gardens { Garden }
import ./scenes/players { coins_of, found, goats_of, ready_to_open, receive, send }

with scenarios

const settings: List<Str> = ["--listen", "127.0.0.1:8090", "--bell", "10m", "--seed", "1"]

pub fn with_server(scenario: fn()) { scenarios.run(main, settings: settings, scenario) }

// ## A village that an earlier build saved

// Saves a new village as it was before hires were counted.
fn save_uncounted_village() {
  with saved_state.Store = database.open() {
    database.change(rules.no_caller(), (village, _) => {
      var rng = random.new(1)
      bell.open_village(edit village, edit rng)
      for address in Address.all {
        village.put_garden(address, Garden { ..village.garden(address), hired: 0 })
      }
    })
  }
}

fn main_on_uncounted_village() -> u8 {
  save_uncounted_village() catch e { panic("the village wasn't saved: {e}") }
  main()
}

test "a village that was saved with five hired goats in a garden hires no sixth" {
  scenarios.run(main_on_uncounted_village, settings: settings, () => {
    expect send("before", "look bakery").contains("Wanted: clear 4 brambles")
    wait(10m)
    expect send("after", "look bakery").contains("remove Harold, Trevor, Alfie, Sybil and Monty ")
  })
}

// ## Faults

fn expect_whole_or_nothing(key: Str, garden: Str, fee: Int, reply: Str) {
  is_confirmed = reply.contains("The job is done!")

  // A save can outlast its connection, and would otherwise land between the reads below.
  if not is_confirmed { wait(5s) }

  _ = send("back", "enter acme {key}")
  view = send("back", "look {garden}")
  was_saved = coins_of("back") == 30 + fee and view.contains("not a goat in sight")
  was_dropped = coins_of("back") == 30 and view.contains("and pay {fee} coins")
  expect was_saved or was_dropped
  if is_confirmed { expect was_saved }
  if reply.starts_with("No:") { expect was_dropped }
}

test "whatever fails, a removal happens whole or not at all, and a confirmed one is kept" {
  with_server(() => {
    key = found("acme")
    (garden, fee) = ready_to_open()
    reply = simulate(() => send("acme", "open {garden}"))
    expect_whole_or_nothing(key, garden, fee, reply)
  })
}

test "a removal is whole when its connection is reset during a slow save" {
  with_server(() => {
    key = found("acme")
    (garden, fee) = ready_to_open()
    reply = simulate(
      replay: "random_fault(step, 1), random_fault(step, 2), random_fault(step, 6), order(3472323648), dice(331210)",
      () => send("acme", "open {garden}"),
    )

    expect_whole_or_nothing(key, garden, fee, reply)
  })
}

test "whatever fails, a founder who gets a reply is given the key, or the name is still free" {
  with_server(() => {
    _ = send("acme", "")
    reply = simulate(() => send("acme", "found acme"))
    is_taken = send("other", "found acme").contains("already a firm")
    if is_taken and not reply.is_empty() {
      enter_line = reply.lines().first_where(line => line.starts_with("enter "))
      expect enter_line is some(line) and send("back", line).contains("Welcome back")
    }
  })
}

test "while the disk is full the village waits, and afterward it carries on" {
  with_server(() => {
    _ = found("acme")
    jobs = send("acme", "jobs")
    set_disk_fault(:full)
    wait(10m)
    expect send("acme", "sell {goats_of("acme")[0]}").starts_with("No: that couldn't be saved")
    expect send("acme", "jobs") == jobs and coins_of("acme") == 30

    set_disk_fault(:ok)
    wait(10m)
    _ = receive("acme")
    expect send("acme", "jobs") != jobs
  })
}

test "a founding that isn't saved gives no hold on the firm that later takes its name" {
  with_server(() => {
    set_disk_fault(:full)
    expect send("early", "found acme").contains("No: that couldn't be saved")

    set_disk_fault(:ok)
    wait(10m)
    _ = found("acme")
    expect send("early", "sell {goats_of("acme")[0]}").starts_with("No: you need a firm")
  })
}
