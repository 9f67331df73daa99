// The saved state, and the rules that every change to it has to follow.
import server/saved_state
import server/store
import ./firms { Firm, FirmName, KeyHash }
import ./refusal { Refusal }

const max_firms = 10_000

pub type Village { pub readonly firms: store.Table<FirmName, Firm> = store.Table() }

pub Village is store.Tables

pub const database = saved_state.Database<Village>.new()

pub fn Village.new() -> Village { Village {} }

pub Village is saved_state.Stored {
  fn rules(_before: Village, _after: Village, edit _tx: saved_state.Tx) {}
}

// ## Firms

pub fn Village.found_firm(edit self, name: FirmName, key_hash: KeyHash) {
  if @firms.has(name) { fail Refusal.name_taken }
  if @firms.size() >= max_firms { fail Refusal.village_full }
  @firms.insert(name, Firm { key_hash })
}
