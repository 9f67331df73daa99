// The village's latest goings-on, which are pushed to the players who are connected.
import server/store
import ./firms { FirmName }

const items_kept = 100  // A player who falls further behind than this misses the oldest.

// How many moves the news tells of between two bells.
const max_told_per_firm = 6
const max_told = 30

// `by` is the firm that did it, which needn't be told.
data Item { text: Text, by: FirmName? }

// The items are numbered from 1.
pub type News {
  items: store.Table<Size, Item> = store.Table(),
  pub readonly latest: Size = 0,
  pub readonly told_moves: List<FirmName> = [],  // Who made each that was told since the last bell.
  untold_moves: Size = 0,
}

pub News is store.Tables

pub fn News.new() -> News { News {} }

pub fn News.announce(edit self, text: Str, by: FirmName? = none) {
  @latest += 1
  @items.insert(@latest, Item { text, by })
  if @latest > items_kept { @items.remove(@latest - items_kept) }
}

// Tells of a move that finishes no job, unless too many have been told since the last bell.
pub fn News.announce_move(edit self, text: Str, by: FirmName) {
  if @has_room_for_move(by) {
    @told_moves.push(by)
    @announce(text, by)
  } else {
    @untold_moves += 1
  }
}

fn News.has_room_for_move(self, by: FirmName) -> Bool {
  claim result == (@told_moves.size < 30 and @told_moves.count(firm => firm == by) < 6)

  @told_moves.size < max_told and @told_moves.count(firm => firm == by) < max_told_per_firm
}

// One more move has been told and there are still no more than 30, or else nothing has been told.
pub spec fn News.has_counted_move(self, before: News) -> Bool {
  told = @latest - before.latest
  @told_moves.size == before.told_moves.size + told
    and (told == 0 or (told == 1 and @told_moves.size <= 30))
}

// Owns up to any moves that went untold, and starts the counts afresh.
pub fn News.begin_bell(edit self) {
  claim @told_moves.is_empty() and @untold_moves == 0

  if @untold_moves > 0 {
    @announce("Moves not told since the last bell: {@untold_moves}. Type jobs to catch up.")
  }

  @told_moves = []
  @untold_moves = 0
}

// Returns a line for each item after the one numbered `heard`, apart from the listener's own.
pub fn News.since(self, heard: Size, listener: FirmName) -> Text {
  items = @items.all().after(heard).values()
  items.filter(item => item.by != listener).map(item => "* {item.text}\n").join("")
}
