// Puts a copy of a stem, or of its beginning, in front of it, and takes that copy off again.

import ./sounds { Sounds }

// What's copied. A stem that has no such part can't be repeated.
pub type Part =
  | whole                // anak-anak
  | first_consonant      // l-e-laki, where "e" is the joiner
  | consonant_and_vowel  // su-sulat, ta-trabaho, a-aral: the first of each, or a leading vowel
  | through_vowel(Size)  // tra-trabaho for 1, and bali-baligtad for 2
  | closed_syllable      // kal-kalding: through the first vowel, and any consonant right after it

// The joiner goes between the copy and the stem.
internal data Repetition { part: Part, joiner: List<Char> }

internal fn Repetition.repeat(self, stem: [Char], sounds: Sounds) -> List<Char>? {
  claim result == @word_from(stem, sounds)

  // The stem is left whole, and the copy has no letter that the stem lacks.
  claim if result is some(word) {
    word.size >= stem.size + @joiner.size
      and word[word.size - stem.size..] == stem
      and every letter in word[..word.size - stem.size - @joiner.size] { stem.has(letter) }
  }

  (try @part.copy_of(stem, sounds)) + @joiner + stem
}

// Returns what follows the copy and the joiner, for each size that the copy may have.
internal fn Repetition.guesses(self, word: [Char], sounds: Sounds) -> List<List<Char>> {
  claim every stem: List<Char> {
    if @repeat(stem, sounds) == word { result.has(stem) }
  }

  @copy_sizes(word, sounds).filter_map(size => @stem_after(word, size))
}

fn Part.copy_of(self, stem: [Char], sounds: Sounds) -> List<Char>? {
  claim result == @letters_in(stem, sounds)

  match self {
    :whole => stem
    :first_consonant => {
      size = sounds.consonant_size(stem)
      if size == 0 { none } else { stem[..size] }
    }
    :consonant_and_vowel => {
      vowel = try stem.get(sounds.onset_size(stem))
      stem[..sounds.consonant_size(stem)] + [vowel]
    }
    :through_vowel(count) => stem[..try sounds.through_vowel(stem, count)]
    :closed_syllable => {
      size = try sounds.through_vowel(stem, 1)
      stem[..size + sounds.consonant_size(stem[size..])]
    }
  }
}

// There are only a few sizes to try, however long the word is.
fn Repetition.copy_sizes(self, word: [Char], sounds: Sounds) -> List<Int> {
  claim every stem: List<Char> {
    if @part.letters_in(stem, sounds) is some(copied) and word == copied + @joiner + stem {
      result.has(copied.size)
    }
  }

  match @part {
    :whole => [(word.size - @joiner.size) / 2]
    :first_consonant => sounds.with_consonant(0)
    :consonant_and_vowel => sounds.with_consonant(1)
    :through_vowel(count) => [sounds.through_vowel(word, count) else return []]
    :closed_syllable => sounds.with_consonant(sounds.through_vowel(word, 1) else return [])
  }
}

fn Repetition.stem_after(self, word: [Char], copy_size: Int) -> List<Char>? {
  rest = try word.slice(copy_size, word.size)
  try rest.strip_prefix(@joiner)
}

// The claims are written in terms of these definitions.

internal spec fn Repetition.word_from(self, stem: [Char], sounds: Sounds) -> [Char]? {
  (try @part.letters_in(stem, sounds)) + @joiner + stem
}

// The letters that make up this part of a stem, if it has one.
spec fn Part.letters_in(self, stem: [Char], sounds: Sounds) -> [Char]? {
  consonant = sounds.first_consonant(stem)
  match self {
    :whole => stem
    :first_consonant => if consonant.is_empty() { none } else { consonant }
    :consonant_and_vowel => consonant + [try (try sounds.up_to_vowel(stem, 1)).last()]
    :through_vowel(count) => sounds.up_to_vowel(stem, count)
    :closed_syllable => {
      open = try sounds.up_to_vowel(stem, 1)
      open + sounds.first_consonant(stem[open.size..])
    }
  }
}
