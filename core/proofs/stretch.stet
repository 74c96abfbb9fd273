// The arithmetic behind the claims in stretch.stet.

part of stretch

proof fn remainder_is_direct(address: Int, banks: Int, reciprocal: Int) {
  spec word = 1 << 64

  require 0 <= address < 1 << 47, 1 < banks <= 65_536, reciprocal == (word - 1) / banks + 1

  claim reciprocal * address % word * banks / word == address % banks

  (quotient, remainder) = (address / banks, address % banks)
  excess = reciprocal * banks - word

  // The reciprocal was rounded up by less than 1.
  prove 0 <= excess < banks
  fraction = quotient * excess + reciprocal * remainder

  // The product wraps to a fraction of a word, which is the remainder's share and a small error.
  prove reciprocal * address == quotient * word + fraction
  prove fraction * banks == remainder * word + excess * address
  prove 0 <= excess * address < word
  prove 0 <= fraction < word
  prove reciprocal * address % word == fraction
}

proof fn appending_adds_note(notes: u64, width: Int, bits: u64) {
  require 0 <= width <= 16, has_room(notes, width), bits < 1 << width
  claim adds_note(notes, (notes <<% width) | bits, width, bits)

  after = (notes <<% width) | bits
  prove size_of(after) == size_of(notes) + width by bits
  prove after >> width == notes by bits
  prove after & ((u64(1) << width) - 1) == bits by bits
  prove every from in 0..64 {
    every size in 0..17 {
      if from + size <= size_of(notes) { note_at(after, from, size) == note_at(notes, from, size) }
    }
  } by {
    shifts_add_up(after, width, size_of(notes) - from - size)
  }
}

proof fn shifts_add_up(word: u64, first: Int, second: Int) {
  require first >= 0, second >= 0, first + second < 64
  claim (word >> first) >> second == word >> (first + second) by bits
}
