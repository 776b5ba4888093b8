// Builds and takes apart words with a dictionary. The grammar does the regular work in both,
// from a stem that's either a root or an irregular spelling.

part of affixes

// Adds the named affixes to a root, if its entry allows them. The irregular form that has the most
// of the innermost ones stands for those, and the grammar adds the rest.
pub fn Dictionary.build(self, root: Str, affixes: [Text]) -> Text fails BuildError | RootError {
  if root.is_empty() { fail BuildError.empty_root }

  listing = @listings.get(root) else fail RootError.unknown_root(root)
  names = @grammar.in_layer_order(affixes)
  listing.entry.check_choice(names)
  (stem, covered) = listing.stem_for(names)
  @grammar.build(stem, names[covered..])
}

// Returns the spelling to start from, and how many of the innermost affixes it already has.
fn Listing.stem_for(self, names: [Text]) -> (Str, Size) {
  from self

  for covered in reverse 1..names.size + 1 {
    if @spellings.get(names[..covered]) is some(spelling) { return (spelling, covered) }
  }

  (@entry.root, 0)
}

// Returns every way to build `word` with this dictionary, in the order of `Grammar.analyze`.
pub fn Dictionary.analyze(self, word: Str) -> List<Analysis> {
  guesses = @grammar.analyze(word, @stems).flat_map(outer => @guesses(outer))
  in_fixed_order(guesses.filter(guess => @confirms(guess, word)))
}

// Returns the words to index or search for in place of `word`, as `Grammar.roots_of` does.
pub fn Dictionary.roots_of(self, word: Str) -> List<Text> { roots_or_word(@analyze(word), word) }

// Reads the stem that the grammar found as a root, and as each irregular form that's spelled so.
fn Dictionary.guesses(self, outer: Analysis) -> List<Analysis> {
  origins = @origins.get(outer.root) else return [outer]
  [outer] + origins.map(inner => Analysis { ..inner, affixes: inner.affixes + outer.affixes })
}

// Whether the guess is in layer order and builds the word. Asking `build` keeps an entry's rules in
// one place, and drops a regular spelling that an irregular one replaces.
fn Dictionary.confirms(self, guess: Analysis, word: Str) -> Bool {
  names = @grammar.in_layer_order(guess.affixes) catch _ { return false }
  built = @build(guess.root, names) catch _ { return false }
  names == guess.affixes and built == word
}
