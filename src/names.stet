// Players' names.

const name_bytes = ascii_set("abcdefghijklmnopqrstuvwxyz0123456789._-")

pub const name_rule = "1 to 32 lower-case letters, digits, dots, dashes or underscores"

// A name has just one spelling, so a block can't miss its player by a capital letter.
pub type Name = Text where 1 <= it.size <= 32 and it.bytes.all(byte => name_bytes.has(byte))

// No name comes twice, either.
pub spec fn is_in_name_order<T: Exact>(entries: [(Name, T)]) -> Bool {
  every later in 0..entries.size {
    every earlier in 0..later { entries[earlier].0 < entries[later].0 }
  }
}

expect Name.of("ann_1.b-c") is not none
expect Name.of(each("", "Ann", "a b", "a,b", "é", "a".repeat(33))) is none
