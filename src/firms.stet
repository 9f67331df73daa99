// A firm is a player's goat rental business.
import sha256
import server/store

pub const starting_coins = 30

pub type FirmName = Text where is_firm_name(it)

fn is_firm_name(text: Str) -> Bool {
  2 <= text.size <= 16 and text.bytes.all(c => c is 'a'..='z' | '0'..='9' | '-')
}

// A key is 16 random bytes, so a fast hash is enough to keep it off the disk.
pub type KeyHash = [u8; 32]

pub fn hash_key(key: Str) -> KeyHash { sha256.sha256(key) }

// The key's hash is private, so that no other module can show it.
pub type Firm {
  key_hash: KeyHash,
  pub coins: Size = starting_coins,
  pub fees: Size = 0,  // All that it has ever been paid for removals, which is its score.
  pub last_hurdle: Size? = none,  // How many bells had rung when it last put up a hurdle.
}

pub Firm is store.Row

pub fn Firm.new(key_hash: KeyHash) -> Firm { Firm { key_hash } }

pub fn Firm.has_key(self, key_hash: KeyHash) -> Bool { @key_hash == key_hash }

pub fn Firm.has_key_of(self, other: Firm) -> Bool { @key_hash == other.key_hash }
