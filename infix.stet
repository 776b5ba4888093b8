// Puts letters inside a stem, and takes them out again.

import ./sounds { Sounds }

// Where an infix goes. The two differ on a stem that starts with several consonants, as in
// tr-um-abaho and t-um-rabaho. Both put it in front of a stem that starts with a vowel.
pub type Place = before_first_vowel | after_first_consonant

internal data Infix { text: List<Char>, place: Place }

// Returns none if the infix goes before a vowel, and the stem has none.
internal fn Infix.insert(self, stem: [Char], sounds: Sounds) -> List<Char>? {
  claim result == @word_from(stem, sounds)

  // No letter of the stem is lost or moved, and the infix stays in one piece.
  claim if result is some(word) {
    any at in 0..=stem.size { word == stem[..at] + @text + stem[at..] }
  }

  at = try @place_in(stem, sounds)
  stem[..at] + @text + stem[at..]
}

// Returns the word without the infix, for each place where it may have been put.
internal fn Infix.guesses(self, word: [Char], sounds: Sounds) -> List<List<Char>> {
  claim every stem: List<Char> {
    if @insert(stem, sounds) == word { result.has(stem) }
  }

  @places_in(word, sounds).filter_map(at => @remove_at(word, at))
}

fn Infix.place_in(self, stem: [Char], sounds: Sounds) -> Size? {
  claim if result is some(at) { at <= stem.size }

  match @place {
    :before_first_vowel => {
      at = sounds.onset_size(stem)
      if at < stem.size { at } else { none }
    }
    :after_first_consonant => sounds.consonant_size(stem)
  }
}

// Returns the places that the infix may be at, in a word that has it.
fn Infix.places_in(self, word: [Char], sounds: Sounds) -> List<Int> {
  claim every stem: List<Char> {
    if @place_in(stem, sounds) is some(at) and word == stem[..at] + @text + stem[at..] {
      result.has(at)
    }
  }

  match @place {
    // The word's first vowel is the infix's own, or else the one that follows the infix.
    :before_first_vowel => [sounds.onset_size(word) - sounds.onset_size(@text)]
    :after_first_consonant => sounds.with_consonant(0)
  }
}

fn Infix.remove_at(self, word: [Char], at: Int) -> List<Char>? {
  before = try word.slice(0, at)
  before + try word[at..].strip_prefix(@text)
}

// What the infix makes of a stem, for claims to use.
internal spec fn Infix.word_from(self, stem: [Char], sounds: Sounds) -> [Char]? {
  match @place {
    :before_first_vowel => {
      at = (try sounds.up_to_vowel(stem, 1)).size - 1
      stem[..at] + @text + stem[at..]
    }
    :after_first_consonant => {
      consonant = sounds.first_consonant(stem)
      consonant + @text + stem[consonant.size..]
    }
  }
}
