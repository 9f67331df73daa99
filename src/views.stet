// What players are shown. Each function returns whole lines.
import unicode
import ./addresses { Address }
import ./bell
import ./firms { FirmName }
import ./gardens { Garden }
import ./goats { Goat, Owner }
import ./herd as following
import ./words
import ./village { Village }

fn table(rows: [List<Text>]) -> Text { unicode.format_table(rows, []) }

fn charms(goat: Goat) -> Text { goat.charms.map(charm => charm.name).join(" ") }

fn tastes(goat: Goat) -> Text { goat.tastes.map(charm => charm.name).join(" > ") }

fn whereabouts(village: Village, goat: Goat) -> Text {
  :garden(address) = goat.place else return "home"
  herd = village.herd_at(address)
  at = herd.find_where(other => other.id == goat.id) else panic("a goat is in its own herd")
  leader = following.favorite(herd, at) else return address.name
  state = if following.is_settled(herd, at) { "settled with" } else { "following" }
  "{address.name}, {state} {herd[leader].name}"
}

pub fn yard(village: Village, name: FirmName) -> Text {
  var rows: List<List<Text>> = [["GOAT", "HAS", "ADMIRES", "WHERE"]]
  for goat in village.goats_of(:firm(name)) {
    rows.push([goat.name, charms(goat), tastes(goat), whereabouts(village, goat)])
  }

  "{name} has {words.coins(village.firm(name).coins)}.\n{table(rows)}"
}

fn need(garden: Garden, viewer: Owner) -> Text {
  match garden.phase {
    :blooming => "nothing, thank you"
    :brambles(left) =>
      "clear {left.with_noun("bramble", "brambles")}, for {words.coins(bell.wage)} a goat each bell"
    :removal(job) => {
      named = words.listing(job.named.map(goat => goat.name))
      "remove {named}, for {words.coins(job.fee(viewer, garden.roses))}"
    }
  }
}

pub fn jobs(village: Village, viewer: Owner) -> Text {
  var rows: List<List<Text>> = [["GARDEN", "GOATS", "ROSES", "WANTED"]]
  for address in Address.all {
    garden = village.garden(address)
    herd = village.herd_at(address)
    rows.push([address.name, "{herd.size}", "{garden.roses}", need(garden, viewer)])
  }

  table(rows)
}
