// Says what each root takes, and builds and takes apart words that obey it.

part of affixes

// What a dictionary knows about one root.
// - `takes`: the affixes that it takes. If that's left out it takes all, and if it's empty, none.
// - `forbidden`: combinations that it may not have, on top of the grammar's.
pub data DictionaryEntry { root: Text, takes: List<Text>? = none, forbidden: List<List<Text>> = [] }

// A grammar, and an entry for each of its language's roots.
pub type Dictionary {
  grammar: Grammar,
  listings: Map<Text, DictionaryEntry>,
  // The spellings that the grammar adds affixes to, and looks for when it removes them.
  stems: Set<Text>,
}

pub data DictionaryError { root: Text, fault: EntryFault }

DictionaryError is Shown {
  fn text(self) -> Text { "the entry for \"{@root}\" {@fault}" }
}

pub type EntryFault = empty_root | duplicate_root | unknown_affix(Text) | empty_combination

EntryFault is Shown {
  fn text(self) -> Text {
    match self {
      :empty_root => "has an empty root"
      :duplicate_root => "isn't the only one for that root"
      :unknown_affix(name) => "has {name}, but no affix is named that"
      :empty_combination => "has an empty forbidden combination, which would forbid every word"
    }
  }
}

// Why a dictionary refuses to build a word that its grammar may allow.
pub type RootError = unknown_root(Text) | not_taken(Text) | forbidden_for_root(List<Text>)

RootError is Shown {
  fn text(self) -> Text {
    match self {
      :unknown_root(root) => "the dictionary has no entry for {root}"
      :not_taken(name) => "the root doesn't take {name}"
      :forbidden_for_root(names) => "the root's entry forbids {names.join(" with ")}"
    }
  }
}

// Checks the entries against the grammar. Their order makes no difference to any answer.
pub fn Dictionary.new(take grammar: Grammar, entries: [DictionaryEntry]) -> Dictionary
    fails DictionaryError {
  var listings = Map<Text, DictionaryEntry>()
  for entry in entries {
    root = entry.root
    if listings.has(root) { fail DictionaryError { root, fault: :duplicate_root } }
    grammar.check_entry(entry) catch fault { fail DictionaryError { root, fault } }
    listings[root] = entry
  }

  Dictionary { grammar, stems: Set.of(listings.keys()), listings }
}

fn Grammar.check_entry(self, entry: DictionaryEntry) fails EntryFault {
  if entry.root.is_empty() { fail :empty_root }
  if entry.takes is some(taken) { @check_names(taken) }
  for combination in entry.forbidden {
    if combination.is_empty() { fail :empty_combination }
    @check_names(combination)
  }
}

fn Grammar.check_names(self, names: [Text]) fails EntryFault {
  for name in names {
    if position_of(@entries, name) is none { fail :unknown_affix(name) }
  }
}

// Adds the named affixes to a root as the grammar does, if the root's entry allows them.
pub fn Dictionary.build(self, root: Str, affixes: [Text]) -> Text fails BuildError | RootError {
  if root.is_empty() { fail BuildError.empty_root }

  entry = @listings.get(root) else fail RootError.unknown_root(root)
  names = @grammar.in_layer_order(affixes)
  entry.check_choice(names)
  @grammar.build(root, names)
}

// Returns every way to build `word` with this dictionary, in the order of `Grammar.analyze`.
pub fn Dictionary.analyze(self, word: Str) -> List<Analysis> {
  @grammar.analyze(word, @stems).filter(guess => @confirms(guess, word))
}

// Returns the words to index or search for in place of `word`, as `Grammar.roots_of` does.
pub fn Dictionary.roots_of(self, word: Str) -> List<Text> { roots_or_word(@analyze(word), word) }

// Whether the guess builds the word. Asking `build` keeps an entry's rules in one place.
fn Dictionary.confirms(self, guess: Analysis, word: Str) -> Bool {
  (@build(guess.root, guess.affixes) == word) catch _ { false }
}

// Returns the names from the root outward, if the grammar lets them go together.
fn Grammar.in_layer_order(self, names: [Text]) -> List<Text> fails BuildError {
  @choose(names).map(position => @entries[position].affix.name)
}

fn DictionaryEntry.check_choice(self, names: [Text]) fails RootError {
  if @takes is some(taken) and names.first_where(name => not taken.has(name)) is some(extra) {
    fail :not_taken(extra)
  }

  for combination in @forbidden {
    if combination.all(name => names.has(name)) { fail :forbidden_for_root(combination) }
  }
}
