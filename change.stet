// The single operations that affixes are made of. They work on letters and not on bytes, so none
// can cut a character in two.

internal type Change = prefix(List<Char>) | suffix(List<Char>)

// Returns what a stem becomes, or none if the change doesn't fit it.
internal fn Change.apply(self, stem: [Char]) -> List<Char>? {
  match self {
    :prefix(text) => text + stem
    :suffix(text) => stem + text
  }
}

// Returns every stem that the change turns into `word`. One may be listed more than once.
internal fn Change.undo(self, word: [Char]) -> List<List<Char>> {
  var stems = @guesses(word)
  stems.retain(stem => @apply(stem) == word)
  stems
}

// Returns the stems that `word` may have come from. `undo` drops a wrong guess, so all that matters
// here is that none is missed.
fn Change.guesses(self, word: [Char]) -> List<List<Char>> {
  match self {
    :prefix(text) => if word.strip_prefix(text) is some(rest) { [rest] } else { [] }
    :suffix(text) => if word.strip_suffix(text) is some(rest) { [rest] } else { [] }
  }
}
