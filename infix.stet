// Puts letters inside a stem, and takes them out again.

import ./sounds { Sounds }

// Where an infix goes. The two differ on a stem that starts with several consonants, as in
// tr-um-abaho and t-um-rabaho. Both put it in front of a stem that starts with a vowel.
pub type Place = before_first_vowel | after_first_consonant

internal data Infix { text: List<Char>, place: Place }

// Returns none if the infix goes before a vowel, and the stem has none.
internal fn Infix.insert(self, stem: [Char], sounds: Sounds) -> List<Char>? {
  at = match @place {
    :before_first_vowel => sounds.onset_size(stem)
    :after_first_consonant => sounds.consonant_size(stem)
  }

  if @place is :before_first_vowel and at == stem.size { return none }
  stem[..at] + @text + stem[at..]
}

// Returns the word without the infix, for each place where it may have been put.
internal fn Infix.guesses(self, word: [Char], sounds: Sounds) -> List<List<Char>> {
  places: List<Int> = match @place {
    // The word's first vowel is the infix's own, or else the one that follows the infix.
    :before_first_vowel => [sounds.onset_size(word) - sounds.onset_size(@text)]
    :after_first_consonant => sounds.with_consonant(0)
  }

  places.filter_map(at => @remove_at(word, at))
}

fn Infix.remove_at(self, word: [Char], at: Int) -> List<Char>? {
  before = try word.slice(0, at)
  before + try word[at..].strip_prefix(@text)
}
