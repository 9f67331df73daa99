// What players are shown. Each function returns whole lines.
import unicode
import ./firms { FirmName }
import ./goats { Goat }
import ./village { Village }

fn table(rows: [List<Text>]) -> Text { unicode.format_table(rows, []) }

fn charms(goat: Goat) -> Text { goat.charms.map(charm => charm.name).join(" ") }

fn tastes(goat: Goat) -> Text { goat.tastes.map(charm => charm.name).join(" > ") }

pub fn yard(village: Village, name: FirmName) -> Text {
  var rows: List<List<Text>> = [["GOAT", "HAS", "ADMIRES"]]
  for goat in village.goats_of(:firm(name)) { rows.push([goat.name, charms(goat), tastes(goat)]) }
  "{name} has {village.firm(name).coins.with_noun("coin", "coins")}.\n{table(rows)}"
}
