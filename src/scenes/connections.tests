// What a connection is told, and when it closes.
import server/scenarios { checkpoint, send_sigterm, wait, write_bytes }
import ../main { with_server }
import ./players { coins_of, found, goats_of, receive, send, with_rivals }

with scenarios

// ## Visitors

test "a visitor can read everything that isn't about a firm of their own" {
  with_server(() => {
    _ = send("visitor", "")
    for line in ["help", "rules", "jobs", "look mill", "market", "league", "quit"] {
      reply = send("visitor", line)
      expect not reply.starts_with("No:") and reply.count("\n\n") == 1 and reply.ends_with("\n\n")
    }
  })
}

test "help and rules explain hurdles" {
  with_server(() => {
    help = send("visitor", "help")
    expect help.contains("\nhurdle GARDEN GOAT...   ")
    expect help.contains("\nimagine GARDEN [GOAT...] hurdle GOAT...\n{" ".repeat(24)}see what a ")
    expect send("visitor", "rules").contains("\nHURDLES ")
  })
}

// ## Mistakes and typos

const typo_reply = "No: that isn't a command. Type help for the list.\n\n"
const last_typo_reply = "No: that isn't a command. Goodbye.\n\n"

test "a mistake is explained, and only help ignores extra words" {
  with_rivals((_, _) => {
    for (line, reason) in [
      ("look moon", "the gardens are bakery, forge, manor, mill, school, vicarage."),
      ("found a", "a firm's name is 2 to 16 letters, digits or hyphens."),
      ("quit now", "write it as: quit"),
    ] {
      expect send("acme", line) == "No: {reason}\n\n"
    }

    expect send("acme", "help me") == send("acme", "help")
  })
}

test "a newcomer is forgiven two typos, and any number once they have a firm" {
  with_server(() => {
    expect send("ann", "hello").ends_with(typo_reply)
    expect send("ann", "help").starts_with("found NAME ")
    expect send("ann", "lok mill") == typo_reply
    expect send("ann", "look mill").starts_with("Old Mr Grist's garden")
    _ = found("ann")
    for _ in 0..5 { expect send("ann", "hello") == typo_reply }
    expect send("ann", "yard").starts_with("ann has 30 coins.")
  })
}

test "a stranger's third line that isn't a command closes the connection" {
  with_server(() => {
    expect send("stranger", "found").ends_with("No: write it as: found NAME\n\n")
    reply = write_bytes("stranger", "hello\n?\nhi\nfound ann\n", 1s)
    expect reply.bytes() == typo_reply.repeat(2) + last_typo_reply
    expect reply.is_closed()
    _ = found("ann")
  })
}

type Typed = nonsense | misspelled | blank | misused | refused | question | founding
type Visit = List<Typed> where it.size <= 10

test "a connection stays open until a visitor's third typo, and then says goodbye" (visit: Visit) {
  with_server(() => {
    var typos = 0, has_firm = false
    for at, typed in visit {
      line = match typed {
        :nonsense => "?"
        :misspelled => "lok mill"
        :blank => " "
        :misused => "look"
        :refused => "sell gruff"
        :question => "help"
        :founding => "found firm-{at}"
      }

      reply = write_bytes("ann", "{line}\n", 1s)
      is_typo = typed is :nonsense | :misspelled
      if is_typo and not has_firm { typos += 1 }
      if typed is :founding { has_firm = true }

      expect reply.is_closed() == (typos == 3)
      expect reply.bytes().ends_with(last_typo_reply) == (typos == 3)
      expect reply.bytes().ends_with(typo_reply) == (is_typo and typos < 3)
      if typos == 3 { return }
    }
  })
}

test "a web request runs nothing, even with too few lines to use up a visitor's typos" {
  with_server(() => {
    for at, opening in ["POST / HTTP/1.1", "\r\nPOST / HTTP/1.1\r", "post / http/1.0"] {
      expect write_bytes("web-{at}", "{opening}\nHost: x\n\nfound ann\n", 1s).is_closed()
    }

    _ = found("ann")
  })
}

// ## Other goodbyes

test "quit closes the connection, and a line that's sent with it doesn't run" {
  with_rivals((key, _) => {
    reply = write_bytes("acme", "quit\nsell hazel\n", 1s)
    expect reply.bytes() == "Mind the gate on your way out.\n\n" and reply.is_closed()

    _ = send("back", "enter acme {key}")
    expect goats_of("back").has("Hazel") and coins_of("back") == 30
  })
}

test "a line may have 256 bytes, not counting its ending" {
  ending = each("\n", "\r\n")
  with_rivals((_, _) => {
    jobs = send("acme", "jobs")
    longest = write_bytes("acme", "jobs".pad_end(256) + ending, 1s)
    expect longest.bytes() == jobs and not longest.is_closed()

    too_long = write_bytes("acme", "jobs".pad_end(257) + ending, 1s)
    expect too_long.bytes() == "That line is too long. Goodbye.\n\n" and too_long.is_closed()
  })
}

test "a line that's too long ends the connection" {
  with_server(() => {
    _ = found("acme")
    expect send("acme", "look {"x".repeat(300)}") == "That line is too long. Goodbye.\n\n"
  })
}

test "an hour's silence closes a connection, however much news it's sent" {
  with_server(() => {
    for firm in ["quiet", "busy"] { _ = found(firm) }
    wait(50m)
    expect receive("quiet").contains(" wants ")
    expect send("busy", "yard").contains("busy has 30 coins.")

    wait(11m)
    last_words = write_bytes("quiet", "", 1s)
    expect last_words.bytes().ends_with("You seem to have dozed off. Goodbye.\n\n")
    expect last_words.is_closed()
    expect send("busy", "yard").contains("busy has 30 coins.")
  })
}

test "a shutdown says goodbye to an idle player, and doesn't wait" {
  with_server(() => {
    _ = found("acme")
    since = checkpoint()
    send_sigterm()
    expect since.exit_codes() == [0] and checkpoint().at - since.at < 3_000
    expect receive("acme") == "The village is closing for now. Your firm is saved.\n\n"
  })
}
