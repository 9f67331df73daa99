// What players are shown. Each function returns whole lines.
import unicode
import ./addresses { Address }
import ./firms { FirmName }
import ./gardens { Garden }
import ./goats { Goat }
import ./herd as following
import ./hurdles
import ./words
import ./village { Village }

pub fn table(rows: [List<Text>]) -> Text { unicode.format_table(rows, []) }

pub fn charms(goat: Goat) -> Text { goat.charms.map(charm => charm.name).join(" ") }

pub fn tastes(goat: Goat) -> Text { goat.tastes.map(charm => charm.name).join(" > ") }

fn whereabouts(village: Village, goat: Goat) -> Text {
  :garden(address) = goat.place else return "home"
  herd = village.herd_at(address)
  at = herd.find_where(other => other.id == goat.id) else panic("a goat is in its own herd")
  behind = village.garden(address).behind_hurdle()
  place = address.name + if behind.has(goat.id) { ", behind a hurdle" } else { "" }
  leader = following.favorite(herd, behind, at) else return place
  state = if following.is_settled(herd, behind, at) { "settled with" } else { "following" }
  "{place}, {state} {herd[leader].name}"
}

pub fn yard(village: Village, name: FirmName) -> Text {
  var rows: List<List<Text>> = [["GOAT", "HAS", "ADMIRES", "WHERE"]]
  for goat in village.goats_of(:firm(name)) {
    rows.push([goat.name, charms(goat), tastes(goat), whereabouts(village, goat)])
  }

  "{name} has {words.coins(village.firm(name).coins)}.\n{table(rows)}"
}

// A firm is shown the fee that it would get, and a visitor the full fee.
pub fn need(garden: Garden, herd: [Goat], firm: FirmName?) -> Text {
  match garden.phase {
    :blooming => "nothing, thank you"
    :brambles(left) => "clear {left.with_noun("bramble", "brambles")}, for {words.coins(gardens.wage)} a goat each bell"
    :removal(job) => {
      named = words.listing(job.outstanding(herd))
      time = job.bells_left.with_noun("bell", "bells")
      fee = match firm {
        some(name) => job.fee(:firm(name), garden.roses)
        none => job.full_fee(garden.roses)
      }

      "remove {named} within {time}, for {words.coins(fee)}"
    }
  }
}

pub fn jobs(village: Village, firm: FirmName?) -> Text {
  var rows: List<List<Text>> = [["GARDEN", "GOATS", "ROSES", "WANTED"]]
  for address in Address.all {
    garden = village.garden(address)
    herd = village.herd_at(address)
    rows.push([address.name, "{herd.size}", "{garden.roses}", need(garden, herd, firm)])
  }

  table(rows)
}

pub fn market(village: Village) -> Text {
  stock = village.goats_of(:dealer)
  if stock.is_empty() { return "The dealer is sold out until the next bell.\n" }

  var rows: List<List<Text>> = [["GOAT", "HAS", "ADMIRES", "PRICE"]]
  for goat in stock {
    rows.push([goat.name, charms(goat), tastes(goat), "{goat.price()}"])
  }

  table(rows)
}

pub fn league(village: Village) -> Text {
  var rows: List<List<Text>> = [["FIRM", "REMOVAL FEES", "GOATS"]]
  for (name, firm) in village.top_firms(10) {
    rows.push([name, "{firm.fees}", "{village.goats_of(:firm(name)).size}"])
  }

  table(rows)
}

pub fn rules() -> Text {
  """
    FOLLOWING  Every goat has some charms, and admires others. It gives another goat
               3 hearts for having its first taste, 2 for its second and 1 for its
               third, and follows the one in sight that gets the most. Ties go
               to the younger. If none gets a heart, it follows nobody.
    SETTLING   Goats that follow each other in a circle settle down and eat roses.
               To break a circle, send in a goat that one of them likes better,
               or part them with a hurdle.
    HURDLES    A goat sees all the others in its garden, unless there's a hurdle.
               Then it sees just its own side. Where there's a removal job, {hurdles.price} coins
               puts one or two goats, anyone's, behind one. You get one hurdle
               between two bells, and it replaces any that the garden has. Goats
               that are sent in go in front, and the gate serves both sides. It
               comes down after {hurdles.bells_per_hurdle} bells, or when a side is empty or the job ends.
    THE GATE   When you open it, those of your goats that follow nobody come out,
               each with its chain of followers. All go home to their own owners.
               A goat that's following another won't come, even if it's yours.
    REMOVALS   Whoever leads out the last goat named in a job gets {gardens.fee_per_goat} coins for each
               named goat but their own, up to {gardens.max_goats_in_fee} goats, and 1 for each rose that's
               left. After {gardens.bells_per_job} bells the parish champion clears the garden, and nobody
               is paid. A goat that you sold still counts as your own.
    BRAMBLES   A goat that clears them earns {gardens.wage} coins each bell, unless it settles.
               But the householder hires up to {gardens.max_hired} more goats, and yours may like them.

    """
}
