// Counts the connections that enter each firm with its key, so that its other players can be told.
// Only those who are connected are told, so nothing here is saved, and entering needs no disk.
import tasks { Notify }
import ./firms { FirmName }

pub shared port Entries = Register { count, record, add_waiter, remove_waiter }

type Ticket = Size

pub type Register {
  counts: Map<FirmName, Size> = Map(),
  waiters: Map<FirmName, Map<Ticket, Notify>> = Map(),
  last_ticket: Ticket = 0,
}

pub fn new() -> Register { Register {} }

fn Register.count(self, firm: FirmName) -> Size { @counts.get(firm) else 0 }

// Counts an entry, and wakes the firm's waiters.
fn Register.record(edit self, firm: FirmName) {
  @counts.get_or_insert(firm, 0) += 1
  if @waiters.get(firm) is some(keys) {
    for _, key in keys { key.wake_all() }
  }
}

// A connection can wait on only one key, and the news has chosen that. So an entry to the firm
// wakes the same key, for as long as this is held.
pub unique type Waiter { firm: FirmName, ticket: Ticket }
  cleanup Entries.remove_waiter(firm, ticket)

pub fn wake_on_entry(firm: FirmName, key: Notify) -> Waiter {
  Waiter { firm, ticket: Entries.add_waiter(firm, key) }
}

fn Register.add_waiter(edit self, firm: FirmName, key: Notify) -> Ticket {
  @last_ticket += 1
  @waiters.get_or_insert(firm, Map()).put(@last_ticket, key)
  @last_ticket
}

fn Register.remove_waiter(edit self, firm: FirmName, ticket: Ticket) {
  if edit @waiters.get(firm) is some(keys) { keys.swap_remove(ticket) }
}
