// An affix is a name for some changes that are always made together.

import ./change { Change }
import ./form { Form }
import ./infix { Infix, Place }
import ./repetition { Part, Repetition }
import ./sounds { Sounds }

// Start with `Affix(name)`, and add its changes in the order in which they're made. A paired affix
// is one with two changes, as in `Affix("ke-an").prefix("ke").suffix("an")`.
pub type Affix { pub readonly name: Text, changes: List<Change> }

// The name is only a label, for `build`, analyses and forbidden combinations to use.
pub fn Affix.new(name: Str) -> Affix {
  claim result.name == name and result.changes.is_empty()

  Affix { name, changes: [] }
}

// Puts `text` before the stem.
pub fn Affix.prefix(take self, text: Str) -> Affix {
  claim result.change_since(old self) is some(change) and every stem: List<Char> {
    every sounds: Sounds { change.word_from(stem, sounds) == text.char_list() + stem }
  }

  @prefix_forms([Form(text)])
}

// Puts the first of `forms` that fits before the stem. If none does, the affix doesn't fit.
pub fn Affix.prefix_forms(take self, take forms: List<Form>) -> Affix {
  claim result.change_since(old self) == :attach(:start, old forms)

  @then(:attach(:start, forms))
}

// Puts `text` after the stem.
pub fn Affix.suffix(take self, text: Str) -> Affix {
  claim result.change_since(old self) is some(change) and every stem: List<Char> {
    every sounds: Sounds { change.word_from(stem, sounds) == stem + text.char_list() }
  }

  @suffix_forms([Form(text)])
}

// Puts the first of `forms` that fits after the stem. If none does, the affix doesn't fit.
pub fn Affix.suffix_forms(take self, take forms: List<Form>) -> Affix {
  claim result.change_since(old self) == :attach(:end, old forms)

  @then(:attach(:end, forms))
}

// Puts `text` inside the stem. If it goes before the first vowel, the stem has to have one.
pub fn Affix.infix(take self, text: Str, place: Place = :before_first_vowel) -> Affix {
  claim result.change_since(old self) is some(:insert(added))
    and added.text == text.char_list()
    and added.place == place

  @then(:insert(Infix { text: text.char_list(), place }))
}

// Puts a copy of part of the stem in front of it, with `joiner` between the two.
pub fn Affix.repeat(take self, part: Part, joiner: Str = "") -> Affix {
  claim result.change_since(old self) is some(:repeat(added))
    and added.part == part
    and added.joiner == joiner.char_list()

  @then(:repeat(Repetition { part, joiner: joiner.char_list() }))
}

fn Affix.then(take self, take change: Change) -> Affix {
  @changes.push(change)
  self
}

// Makes all of the changes, or returns none if any of them doesn't fit.
internal fn Affix.apply(self, stem: [Char], sounds: Sounds) -> List<Char>? {
  claim result == @word_from(stem, sounds)

  var word = copy stem
  for at, change in @changes {
    invariant after_all(@changes[at..], word, sounds) == after_all(@changes, stem, sounds)

    word = try change.apply(word, sounds)
  }

  word
}

// Returns every stem that the affix turns into `word`.
internal fn Affix.undo(self, word: [Char], sounds: Sounds) -> List<List<Char>> {
  claim every stem in result { @word_from(stem, sounds) == word }
  claim every stem: List<Char> {
    if @word_from(stem, sounds) == word { result.has(stem) }
  }

  var stems: List<List<Char>> = [word]
  for at, change in reverse @changes {
    invariant every stem in stems { after_all(@changes[at..], stem, sounds) == word }
    invariant every stem: List<Char> {
      if after_all(@changes[at..], stem, sounds) == word { stems.has(stem) }
    }

    stems = stems.flat_map(stem => change.undo(stem, sounds))
  }

  stems
}

// The last change, if this is `earlier` with just that change added.
spec fn Affix.change_since(self, earlier: Affix) -> Change? {
  added = try @changes.last()
  if @name == earlier.name and identical(@changes, earlier.changes + [added]) {
    added
  } else {
    none
  }
}

internal spec fn Affix.word_from(self, stem: [Char], sounds: Sounds) -> [Char]? {
  after_all(@changes, stem, sounds)
}

// What a stem is after each of the changes in turn.
spec fn after_all(changes: [Change], stem: [Char], sounds: Sounds) -> [Char]? {
  claim if result is some(word) { word.size <= max(stem.size, Size.max_items()) }

  first = changes.first() else return stem
  after_all(changes[1..], try first.apply(stem, sounds), sounds)
}

// A paired affix always adds both of its halves, and is never removed from a word that lacks one.
pub proof fn pair_is_never_split(
  name: Str,
  before: Str,
  after: Str,
  stem: List<Char>,
  word: List<Char>,
  sounds: Sounds,
) {
  claim if Affix(name).prefix(before).suffix(after) returns pair {
    (pair.apply(stem, sounds) == word) == (word == before.char_list() + stem + after.char_list())
      and pair.undo(word, sounds).has(stem)
        == (word == before.char_list() + stem + after.char_list())
  }
}
