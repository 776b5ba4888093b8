// Builds and takes apart words with a dictionary. The grammar does the regular work in both,
// from a stem that's either a root or an irregular spelling.

part of affixes

// Adds the named affixes to a root, if its entry allows them. The irregular form that has the most
// of the innermost ones stands for those, and the grammar adds the rest.
pub fn Dictionary.build(self, root: Str, affixes: [Text]) -> Text fails BuildError | RootError {
  claim terminates

  // A word never has an affix that its root doesn't take, or a forbidden combination.
  claim if succeeds {
    @entry_for(root) is some(entry) and entry.allows(affixes) and not @grammar.is_forbidden(affixes)
  }

  // Just the words that the entry describes are built, in whatever order the affixes are named.
  claim if succeeds {
    any names: List<Text> {
      is_permutation(names, affixes) and @makes_in_layer_order(root, names, result)
    }
  }

  claim every names: List<Text> {
    every text: Text {
      if is_permutation(names, affixes) and @makes_in_layer_order(root, names, text) {
        succeeds and result == text
      }
    }
  }

  // A refusal names a fault that's really there.
  claim if fails RootError(error) {
    if @entry_for(root) is some(entry) {
      entry.is_bad_choice(error, affixes)
    } else {
      error == :unknown_root(root)
    }
  }

  claim if fails BuildError(error) {
    match error {
      :empty_root => root == ""
      :does_not_fit(name) => @entry_for(root) is some(entry)
        and @grammar.in_layer_order(affixes) returns names
        and @grammar.choose(names[entry.covered_in(names)..]) returns rest
        and @grammar.is_misfit(name, rest, entry.stem_in(names).char_list())
      else => @grammar.is_bad_choice(error, affixes)
    }
  }

  if root.is_empty() { fail BuildError.empty_root }

  listing = @listings.get(root) else fail RootError.unknown_root(root)
  names = @grammar.in_layer_order(affixes)
  listing.entry.check_choice(names)
  (stem, covered) = listing.stem_for(names)
  proof stem_is_found(@grammar, listing, names, stem, covered)
  word = @grammar.build(stem, names[covered..])
  prove not @grammar.is_forbidden(names)
  prove @makes_in_layer_order(root, names, word)
  word
}

// Returns the spelling to start from, and how many of the innermost affixes it already has.
fn Listing.stem_for(self, names: [Text]) -> (Str, Size) {
  from self
  claim result.1 <= names.size
  claim if result.1 == 0 {
    result.0 == @entry.root
  } else {
    @spellings.get(names[..result.1]) == result.0
  }

  claim every more in result.1 + 1..=names.size { not @spellings.has(names[..more]) }

  for covered in reverse 1..names.size + 1 {
    if @spellings.get(names[..covered]) is some(spelling) { return (spelling, covered) }
  }

  (@entry.root, 0)
}

// Returns every way to build `word` with this dictionary, in the order of `Grammar.analyze`.
pub fn Dictionary.analyze(self, word: Str) -> List<Analysis> {
  claim terminates

  // Every analysis rebuilds the word exactly, and no way to build the word is missed.
  claim every analysis in result { @build(analysis.root, analysis.affixes) == word }
  claim every root: Text {
    every affixes: List<Text> {
      if @build(root, affixes) returns built and built == word {
        any analysis in result {
          analysis.root == root and is_permutation(analysis.affixes, affixes)
        }
      }
    }
  }

  // None has an affix that its root doesn't take, a forbidden combination, or affixes out of order.
  claim every analysis in result {
    @entry_for(analysis.root) is some(entry)
      and entry.allows(analysis.affixes)
      and not @grammar.is_forbidden(analysis.affixes)
      and @grammar.is_layer_order(analysis.affixes)
  }

  // The entries and the grammar alone decide what's returned, and in what order.
  claim every analysis: Analysis {
    result.has(analysis) == @makes_in_layer_order(analysis.root, analysis.affixes, word)
  }

  claim every i in 1..result.size { comes_before(result[i - 1], result[i]) }

  confirmed = @guesses(word).filter(guess => @confirms(guess, word))
  prove every analysis: Analysis {
    confirmed.has(analysis) == @makes_in_layer_order(analysis.root, analysis.affixes, word)
  }

  prove every root: Text {
    every names: List<Text> {
      if @makes_in_layer_order(root, names, word) {
        confirmed.has(Analysis { root, affixes: names })
      }
    }
  }

  in_fixed_order(confirmed)
}

// Returns the words to index or search for in place of `word`, as `Grammar.roots_of` does.
pub fn Dictionary.roots_of(self, word: Str) -> List<Text> {
  spec readings = Readings {
    lowered: @analyze(unicode.lower_simple(word)),
    written: @analyze(word),
    first_lowered: @analyze(lower_first(word)),
  }

  claim terminates

  // These let a proof that calls `roots_of` use the claims of `analyze`.
  claim @analyze(word) returns _
  claim @analyze(unicode.lower_simple(word)) returns _
  claim @analyze(lower_first(word)) returns _

  // An unknown word stays whole, and a known one gives just the roots that fit, in their order.
  claim readings.are_roots_or_word(result, word)
  claim if unicode.lower_simple(word) == word {
    is_ranked(result, readings.written)
  } else {
    readings.is_ranked_with_capitals(result, word)
  }

  roots_of_spellings(word, spelling => @analyze(spelling))
}

// Returns the analyses that `word` may have. `confirms` drops a wrong guess, so all that matters
// here is that none is missed.
fn Dictionary.guesses(self, word: Str) -> List<Analysis> {
  claim every analysis: Analysis {
    if @makes_in_layer_order(analysis.root, analysis.affixes, word) { result.has(analysis) }
  }

  // The grammar takes every stem for a root, so it only splits the word into a stem and the rest.
  splits = @grammar.analyze(word, @stems)
  guesses = splits.flat_map(split => @guesses_from(stem: split.root, outer: split.affixes))

  prove every split in splits {
    every analysis: Analysis {
      if @is_read_from(analysis, split.root, split.affixes) { guesses.has(analysis) }
    }
  }

  prove every analysis: Analysis {
    if @makes_in_layer_order(analysis.root, analysis.affixes, word) { guesses.has(analysis) }
  } by {
    analysis_has_stem(self, analysis, word)
  }

  guesses
}

// Reads a stem as a root if it's one, and as each irregular form that's spelled so. `outer` has the
// affixes that were removed from around it.
fn Dictionary.guesses_from(self, stem: Str, outer: [Text]) -> List<Analysis> {
  claim every analysis: Analysis {
    if @is_read_from(analysis, stem, outer) { result.has(analysis) }
  }

  // A stem that isn't an irregular spelling can only be a root.
  origins = @origins.get(stem) else return [Analysis { root: stem, affixes: outer }]

  var guesses = origins.map(origin => Analysis { ..origin, affixes: origin.affixes + outer })
  if @listings.has(stem) { guesses.push(Analysis { root: stem, affixes: outer }) }
  guesses
}

// Whether the guess is in layer order and builds the word. Asking `build` keeps an entry's rules in
// one place, and drops a regular spelling that an irregular one replaces.
fn Dictionary.confirms(self, guess: Analysis, word: Str) -> Bool {
  claim result == @makes_in_layer_order(guess.root, guess.affixes, word)

  names = @grammar.in_layer_order(guess.affixes) catch _ { return false }
  built = @build(guess.root, names) catch _ { return false }
  names == guess.affixes and built == word
}

// The claims are written in terms of these definitions.

// Whether the affixes are named in layer order, may go together on the root, and make `word` of it.
spec fn Dictionary.makes_in_layer_order(self, root: Str, names: [Text], word: Str) -> Bool {
  @entry_for(root) is some(entry)
    and @grammar.is_layer_order(names)
    and not @grammar.is_forbidden(names)
    and entry.allows(names)
    and @grammar.makes_in_any_order(entry.stem_in(names), names[entry.covered_in(names)..], word)
}

// The most of the innermost affixes that an irregular form has, which is 0 if no form applies.
spec fn DictionaryEntry.covered_in(self, names: [Text]) -> Int {
  claim 0 <= result <= names.size
  claim result == 0 or spelling_in(@irregular, names[..result]) is not none
  claim every more in result + 1..=names.size { spelling_in(@irregular, names[..more]) is none }

  if names.is_empty() or spelling_in(@irregular, names) is not none { return names.size }
  @covered_in(names[..names.size - 1])
}

// The spelling of that form, or else the root.
spec fn DictionaryEntry.stem_in(self, names: [Text]) -> Text {
  spelling_in(@irregular, names[..@covered_in(names)]) else @root
}
