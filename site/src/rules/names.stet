// Telling whether two names may be one person's.
import ./spelling

// Each word sets one of the `word_bits`. An import compares each row with everyone, and the bits
// rule out most pairs without a look at their words.
pub type Name { pub readonly key: Text, words: List<Text>, word_bits: u32 }

pub fn Name.new(written: Str) -> Name {
  key = spelling.key(written)
  words = key.words().map(word => Text(word))
  var word_bits: u32 = 0
  for word in words {
    word_bits |= u32(1) << (word.bytes.sum(byte => Int(byte)) % 30)
  }

  Name { key, words, word_bits }
}

// They're the same, or one has every word of the other and the shorter has at least two.
pub fn Name.is_like(self, other: Name) -> Bool {
  (@has_every_word_of(other) or other.has_every_word_of(self))
    and (min(@words.size, other.words.size) >= 2 or @key == other.key)
}

fn Name.has_every_word_of(self, other: Name) -> Bool {
  (@word_bits & other.word_bits) == other.word_bits and other.words.all(word => @words.has(word))
}
