// The village's latest goings-on, which are pushed to the players who are connected.
import server/store
import ./firms { FirmName }

const items_kept = 100  // A player who falls further behind than this misses the oldest.

// `by` is the firm that did it, which needn't be told.
data Item { text: Text, by: FirmName? }

// The items are numbered from 1.
pub type News { items: store.Table<Size, Item> = store.Table(), pub readonly latest: Size = 0 }

pub News is store.Tables

pub fn News.new() -> News { News {} }

pub fn News.announce(edit self, text: Str, by: FirmName? = none) {
  @latest += 1
  @items.insert(@latest, Item { text, by })
  if @latest > items_kept { @items.remove(@latest - items_kept) }
}

// Returns a line for each item after the one numbered `heard`, apart from the listener's own.
pub fn News.since(self, heard: Size, listener: FirmName) -> Text {
  items = @items.all().after(heard).values()
  items.filter(item => item.by != listener).map(item => "* {item.text}\n").join("")
}
