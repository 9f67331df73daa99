// Parses a player's line into a request. Case and extra spaces don't matter.
import ./firms { FirmName }
import ./refusal { Refusal }

pub type Request =
  | blank
  | help
  | quit
  | found(FirmName)
  | enter(name: FirmName, key: Text)
  | yard
  | jobs

table Verb | operands: Str | purpose: Str {
  found    | "NAME"        | "start a firm, and get its key"
  enter    | "NAME KEY"    | "come back to your firm"
  yard     | ""            | "see your goats and your coins"
  jobs     | ""            | "see what each garden needs"
  help     | ""            | "show this list"
  quit     | ""            | "leave"
}

fn Verb.form(self) -> Text { "{@name} {@operands}".trim_end() }

pub fn help() -> Text {
  Verb.all.map(verb => "{verb.form().pad_end(22)}{verb.purpose}\n").join("")
}

pub fn parse(line: [u8]) -> Request {
  text = line.utf8_lossy().lower_ascii()
  words = text.words().list()
  first = words.first() else return :blank
  verb = Verb.from_name(first) else fail Refusal.unknown_command
  match (verb, words[1..]) {
    (:found, [name]) => :found(parse_firm_name(name))
    (:enter, [name, key]) => :enter(parse_firm_name(name), key)
    (:yard, []) => :yard
    (:jobs, []) => :jobs
    (:help, _) => :help
    (:quit, []) => :quit
    else => fail Refusal.usage(verb.form())
  }
}

fn parse_firm_name(word: Str) -> FirmName { FirmName.of(word) else fail Refusal.bad_firm_name }
