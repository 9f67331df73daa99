// A firm is a player's goat rental business.
import sha256

pub const starting_coins = 30

pub type FirmName = Text where is_firm_name(it)

fn is_firm_name(text: Str) -> Bool {
  2 <= text.size <= 16 and text.bytes.all(c => c is 'a'..='z' | '0'..='9' | '-')
}

// A key is 16 random bytes, so a fast hash is enough to keep it off the disk.
pub type KeyHash = [u8; 32]

pub fn hash_key(key: Str) -> KeyHash { sha256.sha256(key) }

pub data Firm {
  key_hash: KeyHash,
  coins: Size = starting_coins,
  fees: Size = 0,  // All that it has ever been paid for removals, which is its score.
}
