// A set of the totals that some lengths can add up to, with a bit for each. A length is added to 64
// of them at a time, which is why this isn't a BitSet.

pub type Totals { words: List<u64> }

pub spec fn holds(totals: Totals, total: Int) -> Bool {
  opaque

  claim if result { 0 <= total < Int.max_value() }

  0 <= total < 64 * totals.words.size and has_bit(totals.words[total / 64], total % 64)
}

spec fn has_bit(word: u64, bit: Int) -> Bool { 0 <= bit < 64 and (word >> bit) & 1 == 1 }

pub fn Totals.new() -> Totals {
  claim every total: Int { not holds(result, total) }

  Totals { words: [] }
}

pub fn Totals.just_zero() -> Totals {
  claim every total: Int { holds(result, total) == (total == 0) }

  Totals { words: [1] }
}

pub fn Totals.has(self, total: Int) -> Bool {
  claim result == holds(self, total)

  total >= 0 and (@word(total / 64) >> (total % 64)) & 1 == 1
}

// With no limit, it's the greatest of all.
pub fn Totals.greatest_within(self, limit: Size?) -> Size? {
  claim if result is some(found) { holds(self, found) and found <= (limit else found) }
  claim every total: Int {
    if holds(self, total) and total <= (limit else total) {
      result is some(found) and total <= found
    }
  }

  for total in reverse 0..64 * @words.size {
    if total <= (limit else total) and @has(total) { return total }
  }

  none
}

// Adds each of the other's totals, with `plus` added to it.
pub fn Totals.add_all(edit self, other: Totals, plus: Size) {
  claim every total: Int {
    holds(self, total) == (holds(old self, total) or holds(other, total - plus))
  }

  (skipped, end) = (plus / 64, other.words.size + plus.ceil_div(64))
  @words.grow_to(end, 0)
  for at in skipped..end {
    @words[at] |= shifted(other.word(at - skipped), other.word(at - skipped - 1), plus % 64)
  }
}

// Outside the list, no bit is set.
fn Totals.word(self, at: Int) -> u64 { @words.get(at) else 0 }

// A word's bits moved up, with the top ones of the word below moved in.
fn shifted(word: u64, below: u64, bits: Size) -> u64 {
  require bits < 64

  if bits == 0 { word } else { (word <<% bits) | (below >> (64 - bits)) }
}
