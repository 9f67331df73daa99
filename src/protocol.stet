// Parses a player's line into a request. Case and extra spaces don't matter.
import ./addresses { Address }
import ./firms { FirmName }
import ./refusal { Refusal }

pub type Request =
  | blank
  | help
  | quit
  | found(FirmName)
  | enter(name: FirmName, key: Text)
  | yard
  | jobs
  | market
  | league
  | rules
  | look(Address)
  | imagine(address: Address, goats: List<Text>, behind: List<Text>)
  | command(Command)

pub type Command =
  | send(address: Address, goats: List<Text>)
  | hurdle(address: Address, goats: List<Text>)
  | open(Address)
  | buy(goat: Text)
  | sell(goat: Text)

// The ways to write a line, in the order that `help` lists them. A verb with several is parsed
// under its first.
table Form       | usage: Str                                | purpose: Str {
  found          | "found NAME"                              | "start a firm, and get its key"
  enter          | "enter NAME KEY"                          | "come back to your firm"
  yard           | "yard"                                    | "see your goats and your coins"
  jobs           | "jobs"                                    | "see what each garden needs"
  look           | "look GARDEN"                             | "see who follows whom"
  imagine        | "imagine GARDEN GOAT..."                  | "see who would, if you sent these goats in"
  send           | "send GARDEN GOAT..."                     | "let your goats into a garden"
  hurdle         | "hurdle GARDEN GOAT..."                   | "pay to put one or two goats behind a hurdle"
  imagine_hurdle | "imagine GARDEN [GOAT...] hurdle GOAT..." | "see what a hurdle would do, for free"
  open           | "open GARDEN"                             | "open the gate and call your goats"
  market         | "market"                                  | "see the goats for sale"
  buy            | "buy GOAT"                                | "buy one of them"
  sell           | "sell GOAT"                               | "sell one of yours, for half its price"
  league         | "league"                                  | "see which firms have earned the most"
  rules          | "rules"                                   | "learn how goats behave"
  help           | "help"                                    | "show this list"
  quit           | "quit"                                    | "leave"
}

fn Form.verb(self) -> Str { @usage.cut(' ').0 }

const purpose_column = 24

pub fn help() -> Text {
  var text = ""
  for form in Form.all { text.add(help_entry(form)) }
  text
}

// A usage that's too wide for its column gets a line to itself.
fn help_entry(form: Form) -> Text {
  if form.usage.size < purpose_column {
    "{form.usage.pad_end(purpose_column)}{form.purpose}\n"
  } else {
    "{form.usage}\n{" ".repeat(purpose_column)}{form.purpose}\n"
  }
}

pub fn parse(line: [u8]) -> Request {
  text = line.utf8_lossy().lower_ascii()
  words = text.words().list()
  first = words.first() else return :blank
  form = Form.all.first_where(it => it.verb() == first) else fail Refusal.unknown_command
  match (form, words[1..]) {
    (:found, [name]) => :found(parse_firm_name(name))
    (:enter, [name, key]) => :enter(parse_firm_name(name), key)
    (:yard, []) => :yard
    (:jobs, []) => :jobs
    (:look, [garden]) => :look(parse_address(garden))
    (:imagine, [garden, _, ..]) => parse_imagine(parse_address(garden), words[2..])
    (:send, [garden, _, ..]) => :command(:send(parse_address(garden), names(words[2..])))
    (:hurdle, [garden, _, ..]) => :command(:hurdle(parse_address(garden), names(words[2..])))
    (:open, [garden]) => :command(:open(parse_address(garden)))
    (:market, []) => :market
    (:buy, [goat]) => :command(:buy(goat))
    (:sell, [goat]) => :command(:sell(goat))
    (:league, []) => :league
    (:rules, []) => :rules
    (:help, _) => :help
    (:quit, []) => :quit
    else => fail Refusal.usage(form.usage)
  }
}

// Whether the line is like the first of an HTTP request, as in "POST / HTTP/1.1".
pub fn is_web_request(line: [u8]) -> Bool {
  line.words().list() is [_, _, version] and version.lower_ascii().starts_with("http/")
}

// No goat is named Hurdle.
fn parse_imagine(address: Address, words: [Str]) -> Request {
  at = words.find("hurdle") else return :imagine(address, names(words), [])
  if at == words.size - 1 { fail Refusal.usage(Form.imagine_hurdle.usage) }
  :imagine(address, names(words[..at]), names(words[at + 1..]))
}

fn parse_firm_name(word: Str) -> FirmName { FirmName.of(word) else fail Refusal.bad_firm_name }

fn parse_address(word: Str) -> Address { Address.from_name(word) else fail Refusal.no_such_garden }

fn names(words: [Str]) -> List<Text> { words.map(word => copy word) }
