// What a player is told without asking: the village's news, and entries to their own firm.
import server/listener
import ./entries { Entries }
import ./firms { FirmName }
import ./village { database }

pub type Feed {
  pub readonly firm: FirmName,
  news_heard: Size,     // The number of the latest news item that the player needn't be sent.
  entries_heard: Size,  // The entries to the firm that the player needn't be told of.
}

// A new feed tells of nothing that has already happened.
pub fn Feed.new(firm: FirmName) -> Feed {
  Feed { firm, news_heard: database.state().news.latest, entries_heard: Entries.count(firm) }
}

// Returns all the lines that the player has yet to be sent.
pub fn Feed.take_lines(edit self) -> Text { @take_news() + @take_entry_notice() }

fn Feed.take_news(edit self) -> Text {
  village = database.state()
  heard = replace(edit @news_heard, village.news.latest)
  village.news.since(heard, @firm)
}

// Returns one line for all the entries that the player has yet to be told of.
pub fn Feed.take_entry_notice(edit self) -> Text {
  heard = replace(edit @entries_heard, Entries.count(@firm))
  if @entries_heard == heard { return "" }
  "* Another connection has entered {@firm} with its key.\n"
}

// Waits for the player's next line. Returns none if there's something to tell them first.
pub fn Feed.read_line(self, edit connection: listener.Connection, max_size: Size) -> List<u8>? {
  news = database.watch(village => village.news.latest > @news_heard) catch _ {
    fail listener.EndReason.aborted
  }

  _waiter = entries.wake_on_entry(@firm, news.key)
  connection.mark_idle()
  connection.read_line_or(
    max_size,
    news.key,
    () => news.is_due() or Entries.count(@firm) > @entries_heard,
  )
}
