// Telling whether two names may be one person's.
import ./spelling

// Each word sets one of the `word_bits`. An import compares each row with everyone, and the bits
// rule out most pairs without a look at their words.
pub type Name { pub readonly key: Text, words: List<Text>, word_bits: u32 }
  claim @words == words_in(@key) and @word_bits == bits_of(@words)

pub fn Name.new(written: Str) -> Name {
  key = spelling.key(written)
  words = words_in(key)
  Name { key, words, word_bits: bits_of(words) }
}

fn words_in(key: Str) -> List<Text> { key.words().map(word => Text(word)) }

fn bit_of(word: Str) -> u32 { u32(1) << (word.bytes.sum(byte => Int(byte)) % 30) }

spec fn has_bits(mask: u32, bits: u32) -> Bool { (mask & bits) == bits }

fn bits_of(words: [Text]) -> u32 {
  claim every mask: u32 {
    has_bits(mask, result) == every word in words { has_bits(mask, bit_of(word)) }
  }

  var bits: u32 = 0
  for at, word in words {
    invariant every mask: u32 {
      has_bits(mask, bits) == every done in words[..at] { has_bits(mask, bit_of(done)) }
    }

    bits |= bit_of(word)
  }

  bits
}

// They're the same, or one has every word of the other and the shorter has at least two.
pub fn Name.is_like(self, other: Name) -> Bool {
  claim result
    == (@key == other.key or is_within(@words, other.words) or is_within(other.words, @words))

  (@has_every_word_of(other) or other.has_every_word_of(self))
    and (min(@words.size, other.words.size) >= 2 or @key == other.key)
}

spec fn is_within(short: [Text], long: [Text]) -> Bool {
  short.size >= 2 and long.size >= 2 and every word in short { long.has(word) }
}

fn Name.has_every_word_of(self, other: Name) -> Bool {
  // The bits never rule out a pair that the words would let through.
  claim result == every word in other.words { @words.has(word) }

  prove has_bits(@word_bits, @word_bits)
  (@word_bits & other.word_bits) == other.word_bits and other.words.all(word => @words.has(word))
}
