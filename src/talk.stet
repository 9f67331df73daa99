// Handles one connection. Every reply ends with an empty line, and a change gets its reply only
// once it's on disk.
import codec
import error
import net
import server/auth
import server/auth_throttle
import server/listener
import server/rate
import server/rules
import server/saved_state
import ./commands
import ./entries { Entries }
import ./feed { Feed }
import ./firms { FirmName }
import ./look
import ./protocol { Command, Request }
import ./refusal { Refusal }
import ./views
import ./village { Village, actor_of, database }

const max_line_size = 256
const typos_forgiven = 2  // For each connection, until it has a firm.
const foundings = rate.Rate { name: "foundings", n: 60, per: 1h }  // For each address.

const greeting = """
  GOATS TO REMOVE GOATS
  The village hired goats to eat its brambles, and now the goats won't leave.
  Luckily, you rent out goats. Type rules to learn the trade, or help for commands.
  Start a firm with: found NAME
  Come back to one with: enter NAME KEY

  """

pub const options: listener.Options = listener.Options {
  idle_timeout: 1h,
  request_read_timeout: 5m,
  shutdown_timeout: 4s,
  files_per_connection: 0,
}

type Session {
  feed: Feed? = none,  // That of the firm that it plays as. A visitor has none.
  typos: Size = 0,     // The unknown commands that it sent as a visitor.
}

fn Session.firm(self) -> FirmName? { @feed?.firm }

fn Session.require_firm(self) -> FirmName { @firm() else fail Refusal.no_firm }

// The connection closes once a reply that `is_last` has been sent.
data Reply { text: Text, is_last: Bool }

pub fn handle_connection(edit connection: listener.Connection) {
  var session = Session {}
  connection.send("{greeting}\n")
  loop {
    line = session.next_line(edit connection) else continue
    reply = session.reply_to(connection, line)
    connection.send("{reply.text}\n")
    if reply.is_last { return }
  }
}

// Passes on any news, and waits for a line. Returns none if more news comes first.
fn Session.next_line(edit self, edit connection: listener.Connection) -> List<u8>? {
  edit feed = @feed else {
    connection.mark_idle()
    return connection.read_line(max_line_size)
  }

  connection.send(feed.take_lines())
  feed.read_line(edit connection, max_line_size)
}

// ## When a connection closes

// A line closes it only here: if it's `quit`, has a wrong key, or is a visitor's last typo.
fn Session.reply_to(edit self, connection: listener.Connection, line: [u8]) -> Reply {
  {
    request = @parse(line)
    Reply { text: @respond(connection, request), is_last: request is :quit }
  } catch e {
    match e {
      Refusal(reason) => Reply {
        text: "No: {reason.explain()}\n",
        is_last: reason is :wrong_key | :last_typo,
      }
      error.Error(failure) => Reply { text: explain_failed_save(failure), is_last: false }
    }
  }
}

// The listener closes it for these other reasons.
pub fn send_goodbye(socket: net.Conn, reason: listener.EndReason) {
  message = match reason {
    :full => "The village is crowded. Try later."
    :idle => "You seem to have dozed off. Goodbye."
    :draining => "The village is closing for now. Your firm is saved."
    :too_long => "That line is too long. Goodbye."
    :stopped(_) | :closed | :aborted => return
  }

  _ = Net.write(socket, "{message}\n\n")
}

// A visitor who goes on making no sense may be speaking another protocol, so its later lines
// mustn't run. A web request can get to its body sooner than that, and the listener only looks for
// one at the very start of a connection.
fn Session.parse(edit self, line: [u8]) -> Request {
  protocol.parse(line) catch reason {
    if reason is :unknown_command and @firm() is none {
      @typos += 1
      if @typos > typos_forgiven or protocol.is_web_request(line) { fail Refusal.last_typo }
    }

    fail reason
  }
}

// ## Requests

fn Session.respond(edit self, connection: listener.Connection, request: Request) -> Text {
  // A command runs only for the session's own firm.
  claim before run_as(firm, _) { (old self).firm() == firm }

  // A session becomes a firm's only by founding it, or by giving its key.
  claim @firm() == (old self).firm() or (@firm() is some(firm) and Session.act_for(_, firm) called)
  claim before Session.act_for(_, firm) {
    Village.found_firm(_, firm, _) returned _ or Village.is_key_of(_, firm, _) returned true
  }

  // Only a firm's own key counts as an entry to it.
  claim before Entries.record(firm) { Village.is_key_of(_, firm, _) returned true }

  match request {
    :blank => ""
    :help => protocol.help()
    :quit => "Mind the gate on your way out.\n"
    :found(name) => @found(connection, name)
    :enter(name, key) => @enter(connection, name, key)
    :market => views.market(database.state())
    :league => views.league(database.state())
    :rules => views.rules()
    :jobs => views.jobs(database.state(), @firm())
    :look(address) => look.at_garden(database.state(), address, @firm())
    :imagine(address, names, behind) =>
      look.imagine(database.state(), address, @require_firm(), names, behind)
    :command(command) => run_as(@require_firm(), command)
    :yard => views.yard(database.state(), @require_firm())
  }
}

// Makes the change in the firm's name, so that the village's rules know who is acting. The session
// has already checked the firm's key.
fn run_as(firm: FirmName, command: Command) -> Text {
  proof_of_name = auth.any_sign_in_as(firm) else panic("a firm's name is a valid user's")
  database.change(rules.verified_user(proof_of_name.with_stamp("")), (village, tx) => {
    :firm(actor) = actor_of(tx) else panic("the change is made for a firm")
    commands.run(edit village, actor, command)
  })
}

fn explain_failed_save(failure: error.Error) -> Text {
  Log.line("can't save a change: {failure}")
  if failure.had_no_effect() {
    "No: that couldn't be saved, so it didn't happen. Try later.\n"
  } else {
    "Trouble: that may or may not have been saved. Look before you try again.\n"
  }
}

// ## Taking on a firm

fn Session.found(edit self, connection: listener.Connection, name: FirmName) -> Text {
  // It takes on no firm but the one that was named.
  claim @firm() == (old self).firm() or (@firm() == name and Session.act_for(_, name) called)

  // Until the firm is saved, someone else may still take its name.
  claim before Session.act_for(_, _) { saved_state.Database.change returned _ }

  if not rate.spend(foundings, "{connection.source()}", 1) { fail Refusal.founding_too_fast }
  key = codec.hex(Random.bytes(16))
  database.change(rules.no_caller(), (village, _) => {
    village.found_firm(name, firms.hash_key(key))
  }) catch error.Error(failure) {
    if failure.had_no_effect() { fail failure }

    // Without the key, a firm that was saved after all would be lost along with its name.
    return "{explain_failed_save(failure)}If it was, this gets you in:\nenter {name} {key}\n"
  }

  notice = @take_entry_notice()
  @act_for(name)
  notice
    + "{name} is open for business. Keep this line, which gets you back in:\nenter {name} {key}\n"
    + views.yard(database.state(), name)
}

fn Session.enter(edit self, connection: listener.Connection, name: FirmName, key: Str) -> Text {
  // It takes on no firm but the one that was named.
  claim @firm() == (old self).firm() or (@firm() == name and Session.act_for(_, name) called)

  // Nobody gets in without that being counted.
  claim if succeeds { Entries.record(name) called }

  source = auth_throttle.from_conn(connection.socket).unless_long_token_text(key)
  outcome = auth_throttle.attempt(source, () => {
    if database.state().is_key_of(name, firms.hash_key(key)) { some(name) } else { none }
  })

  firm = match outcome {
    :valid(valid) => valid
    :invalid => fail Refusal.wrong_key
    :try_later => fail Refusal.try_later
  }

  // The entry is counted before the new feed starts, so this connection isn't told of its own.
  notice = @take_entry_notice()
  Entries.record(firm)
  @act_for(firm)
  "{notice}Welcome back.\n{views.yard(database.state(), name)}"
}

// A session that's about to change firm may still be owed a notice for the one that it leaves.
fn Session.take_entry_notice(edit self) -> Text {
  edit feed = @feed else return ""
  feed.take_entry_notice()
}

fn Session.act_for(edit self, firm: FirmName) { @feed = Feed(firm) }
