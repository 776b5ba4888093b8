// The single operations that affixes are made of. They work on letters and not on bytes, so none
// can cut a character in two.

import ./form { Edge, Form, with_first_form }
import ./infix { Infix }
import ./repetition { Repetition }
import ./sounds { Sounds }

internal type Change = attach(Edge, List<Form>) | insert(Infix) | repeat(Repetition)

// Returns what a stem becomes, or none if the change doesn't fit it.
internal fn Change.apply(self, stem: [Char], sounds: Sounds) -> List<Char>? {
  claim result == @word_from(stem, sounds)

  match self {
    :attach(edge, forms) => {
      form = try forms.first_where(each => each.fits(edge, stem, sounds))
      form.attach(edge, stem)
    }
    :insert(infix) => infix.insert(stem, sounds)
    :repeat(repetition) => repetition.repeat(stem, sounds)
  }
}

// Returns every stem that the change turns into `word`.
internal fn Change.undo(self, word: [Char], sounds: Sounds) -> List<List<Char>> {
  claim every stem in result { @apply(stem, sounds) == word }
  claim every stem: List<Char> {
    if @apply(stem, sounds) == word { result.has(stem) }
  }

  // Forms with the same text guess the same stem, and each repeat would multiply the search.
  claim every stem in result { result.count_of(stem) == 1 }

  // Checking a guess may go through all of the forms, so the repeats are dropped first.
  var stems = List<List<Char>>()
  for stem in take @guesses(word, sounds) { stems.push_unique(stem) }
  stems.retain(stem => @apply(stem, sounds) == word)
  stems
}

// Returns the stems that `word` may have come from. `undo` drops a wrong guess, so all that matters
// here is that none is missed.
fn Change.guesses(self, word: [Char], sounds: Sounds) -> List<List<Char>> {
  claim every stem: List<Char> {
    if @apply(stem, sounds) == word { result.has(stem) }
  }

  match self {
    :attach(edge, forms) => forms.filter_map(form => form.detach(edge, word, sounds))
    :insert(infix) => infix.guesses(word, sounds)
    :repeat(repetition) => repetition.guesses(word, sounds)
  }
}

// What the change means. It's written without any of the code that makes the change, so that a slip
// in that code can't change the meaning too.
internal spec fn Change.word_from(self, stem: [Char], sounds: Sounds) -> [Char]? {
  match self {
    :attach(edge, forms) => with_first_form(forms, edge, stem, sounds)
    :insert(infix) => infix.word_from(stem, sounds)
    :repeat(repetition) => repetition.word_from(stem, sounds)
  }
}
