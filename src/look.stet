// Shows who follows whom in a garden, and what opening its gate would do.
import ./addresses { Address }
import ./firms { FirmName }
import ./gardens { Garden }
import ./goats { Goat, GoatId, Owner }
import ./herd as following
import ./views
import ./village { Village }
import ./words

pub fn at_garden(village: Village, address: Address, firm: FirmName?) -> Text {
  garden = village.garden(address)
  herd = village.herd_at(address)
  roses = garden.roses.with_noun("rose", "roses")
  heading = """
    {address.householder}'s garden at the {address.name} has {roses}.
    Wanted: {views.need(garden, herd, firm)}.

    """
  if herd.is_empty() { return "{heading}There's not a goat in sight.\n" }

  heading
    + who_follows_whom(garden, herd)
    + (firm.map(name => forecast(garden, herd, name)) else "")
}

// Shows the garden as it would be if the firm sent in the goats in `to_send`, and then put those in
// `behind` behind a new hurdle. Either list may be empty, but not both.
pub fn imagine(
  village: Village,
  address: Address,
  firm: FirmName,
  to_send: [Text],
  behind: [Text] = [],
) -> Text {
  var garden = village.garden(address), herd = village.herd_at(address), deeds = List<Text>()
  if not to_send.is_empty() {
    party = village.party_to_imagine(firm, address, to_send)
    herd.extend(party)
    herd.sort_by(goat => goat.id)
    deeds.push("let {words.listing(party.map(goat => goat.name))} into the {address.name} garden")
  }

  if not behind.is_empty() {
    hurdle = village.plan_hurdle(address, herd, behind)
    garden = garden.with_hurdle(hurdle)
    place = if to_send.is_empty() { "in the {address.name} garden" } else { "there" }
    deeds.push("put {words.listing(hurdle.names(herd))} behind a hurdle {place}")
  }

  "If you {deeds.join(", and ")}:\n" + who_follows_whom(garden, herd) + forecast(garden, herd, firm)
}

fn who_follows_whom(garden: Garden, herd: [Goat]) -> Text {
  behind = garden.behind_hurdle()
  var rows: List<List<Text>> = [["GOAT", "OWNER", "HAS", "ADMIRES", "FOLLOWS"]]
  for at, goat in herd {
    follows = match following.favorite(herd, behind, at) {
      some(leader) => "{herd[leader].name} ({goat.hearts_for(herd[leader])})"
      none => "nobody"
    }

    rows.push([goat.name, owner_name(goat.owner), views.charms(goat), views.tastes(goat), follows])
  }

  views.table(rows) + hurdle_line(garden, herd) + circles(herd, behind) + chains(herd, behind)
}

fn hurdle_line(garden: Garden, herd: [Goat]) -> Text {
  hurdle = garden.hurdle() else return ""
  time = hurdle.bells_left.with_noun("more bell", "more bells")
  "Behind the hurdle for {time}: {words.listing(hurdle.names(herd))}.\n"
}

// The brackets keep a firm from passing for the parish.
fn owner_name(owner: Owner) -> Text {
  match owner {
    :firm(name) => name
    :parish => "(parish)"
    :dealer => "(dealer)"
    :farm => "(farm)"
  }
}

fn arrows(herd: [Goat], path: [Size]) -> Text { path.map(at => herd[at].name).join(" -> ") }

// Each circle is drawn once, from its oldest goat.
fn circles(herd: [Goat], behind: [GoatId]) -> Text {
  var text = ""
  for at in 0..herd.size {
    trail = following.trail(herd, behind, at)
    if following.is_settled(herd, behind, at) and trail.min() == at {
      text.add("Settled: {arrows(herd, trail + [at])}\n")
    }
  }

  text
}

// Each chain is drawn from a goat that nobody follows, as far as a circle or its leader.
fn chains(herd: [Goat], behind: [GoatId]) -> Text {
  leaders = List.filled_by(herd.size, at => following.favorite(herd, behind, at))
  var text = ""
  for at in 0..herd.size {
    if leaders[at] is none or leaders.has(at) { continue }
    var chain = following.trail(herd, behind, at)
    if chain.find_where(link => following.is_settled(herd, behind, link)) is some(first_settled) {
      chain.truncate(first_settled + 1)
    }

    text.add("Chain: {arrows(herd, chain)}\n")
  }

  text
}

pub fn forecast(garden: Garden, herd: [Goat], firm: FirmName) -> Text {
  outing = garden.outing(herd, :firm(firm))
  if outing.leavers.is_empty() { return "Opening the gate would bring out nobody.\n" }

  leavers = words.listing(outing.leavers.map(at => herd[at].name))
  pay = if outing.fee is some(fee) { words.coins(fee) } else { "nothing" }
  "Opening the gate would bring out {leavers}, and pay {pay}.\n"
}
