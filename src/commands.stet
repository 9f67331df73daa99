// The commands that change the village. Each edits a draft, which is discarded if the command is
// refused, and returns its reply.
import ./addresses { Address }
import ./firms { FirmName }
import ./hurdles
import ./look
import ./news { News }
import ./protocol { Command }
import ./refusal { Refusal }
import ./village {
  Village, are_hurdles_fair, ends_only_when_done, goats_leave_fairly, goats_near_home,
  is_firm_paid_right, is_news_limited, keeps_natures,
}
import ./words

pub fn run(edit village: Village, firm: FirmName, command: Command) -> Text {
  claim if succeeds and (old village).is_valid() { village.is_valid() }

  // These claims add no rule. All thirteen in village/rules.stet are proved where a change is
  // saved, but the search for them all at once runs out. These seven have been the hardest to prove
  // there, so each gets a search of its own here. The other six need no help. If a change leaves
  // one of those unproved, claim it here too.
  claim if succeeds and (old village).is_valid() {
    every at: Address {
      if ends_only_when_done(old village, village, at) returns ok { ok }
    }
  }

  claim if succeeds and (old village).is_valid() {
    if is_news_limited(old village, village) returns ok { ok }
  }

  claim if succeeds and (old village).is_valid() {
    every at: Address {
      if goats_leave_fairly(old village, village, :firm(firm), at) returns ok { ok }
    }
  }

  claim if succeeds and (old village).is_valid() {
    every at: Address {
      if goats_near_home(old village, village, at) returns ok { ok }
    }
  }

  claim if succeeds and (old village).is_valid() {
    if is_firm_paid_right(old village, village, firm) returns ok { ok }
  }

  claim if succeeds and (old village).is_valid() {
    if are_hurdles_fair(old village, village, :firm(firm)) returns ok { ok }
  }

  claim if succeeds and (old village).is_valid() {
    if keeps_natures(old village, village) returns ok { ok }
  }

  match command {
    :send(address, names) => send(edit village, firm, address, names)
    :hurdle(address, names) => hurdle(edit village, firm, address, names)
    :open(address) => open(edit village, firm, address)
    :buy(name) => {
      goat = village.buy_goat(firm, name)
      "You buy {goat.name} for {words.coins(goat.price())}.\n"
    }
    :sell(name) => sell(edit village, firm, name)
  }
}

fn send(edit village: Village, firm: FirmName, address: Address, names: [Text]) -> Text {
  claim if (old village).has_sound_ids() { village.has_sent(old village, firm, address) }
  claim if succeeds { village.news.has_counted_move(old village.news) }

  // A refusal gives a true reason, and changes nothing.
  claim if fails Refusal(reason) { is_true_of_send(reason, old village, firm, address, names) }
  claim if fails { identical(village, old village) }

  sent = words.listing(village.send_goats(firm, names, address).map(goat => goat.name))
  village.news.announce_move("{firm} lets {sent} into the {address.name} garden.", firm)
  "You let {sent} into the {address.name} garden.\n"
    + look.forecast(village.garden(address), village.herd_at(address), firm)
}

spec fn is_true_of_send(
  reason: Refusal,
  village: Village,
  firm: FirmName,
  address: Address,
  names: [Text],
) -> Bool {
  match reason {
    :no_such_goat => any name in names { village.goat_named(name) is none }
    :not_yours(said) => any name in names {
      village.goat_named(name) is some(goat) and goat.name == said and goat.owner != :firm(firm)
    }
    :not_at_home(said) => any name in names {
      village.goat_named(name) is some(goat) and goat.name == said and goat.place is :garden(_)
    }
    :named_twice(said) => any later in 0..names.size {
      village.goat_named(names[later])?.name == said
        and any earlier in 0..later { village.goat_named(names[earlier])?.name == said }
    }
    :no_goats_wanted(said) => said == address and village.garden(address).phase is :blooming
    :garden_full => village.herd_at(address).size >= 24
    :little_room(room) => 0 < room < names.size and village.herd_at(address).size + room == 24
    else => false
  }
}

fn hurdle(edit village: Village, firm: FirmName, address: Address, names: [Text]) -> Text {
  claim if succeeds { village.news.has_counted_move(old village.news) }

  herd = village.herd_at(address)
  behind = words.listing(village.put_up_hurdle(firm, address, names).names(herd))
  deed = "{behind} behind a hurdle in the {address.name} garden"
  village.news.announce_move("{firm} puts {deed}.", firm)
  "You put {deed}, for {words.coins(hurdles.price)}.\n"
    + look.forecast(village.garden(address), herd, firm)
}

fn open(edit village: Village, firm: FirmName, address: Address) -> Text {
  herd = village.herd_at(address)
  outing = village.open_gate(address, :firm(firm))
  if outing.leavers.is_empty() { return "You open the gate and call. Nobody stirs.\n" }

  leavers = words.listing(outing.leavers.map(at => herd[at].name))
  announce_outing(edit village.news, firm, address, leavers, outing.fee)

  verb = if outing.leavers.size == 1 { "trots" } else { "trot" }
  payment = match outing.fee {
    some(0) => "The job is done, but {address.householder} won't pay you for your own goats.\n"
    some(fee) => "The job is done! {address.householder} pays you {words.coins(fee)}.\n"
    none => still_wanted(village, address)
  }

  "You open the gate and call. Out {verb} {leavers}.\n{payment}"
}

fn sell(edit village: Village, firm: FirmName, name: Str) -> Text {
  goat = village.sell_goat(firm, name)
  sale = "You sell {goat.name} to a nice farm for {words.coins(goat.resale_price())}.\n"
  :garden(address) = goat.place else return sale
  "{sale}{goat.name} stays in the {address.name} garden until led out.\n"
}

// A move that finishes a job has a `fee`, and is always told.
fn announce_outing(edit news: News, firm: FirmName, address: Address, leavers: Str, fee: Size?) {
  move = "{firm} leads {leavers} out of the {address.name} garden."
  coins = fee else return news.announce_move(move, firm)
  news.announce(move, firm)
  if coins > 0 {
    news.announce("{address.householder} pays {firm} {words.coins(coins)}.", firm)
  }
}

fn still_wanted(village: Village, address: Address) -> Text {
  :removal(job) = village.garden(address).phase else return ""
  names = job.outstanding(village.herd_at(address))
  "There's no pay until you've also shifted {words.listing(names)}.\n"
}
