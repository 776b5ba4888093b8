// Says what each root takes and where it's irregular, and builds and takes apart words that obey
// it.

part of affixes

// What a dictionary knows about one root.
// - `takes`: the affixes that it takes. If that's left out it takes all, and if it's empty, none.
// - `forbidden`: combinations that it may not have, on top of the grammar's.
// - `irregular`: the forms that don't follow the rules.
pub data DictionaryEntry {
  root: Text,
  takes: List<Text>? = none,
  forbidden: List<List<Text>> = [],
  irregular: List<IrregularForm> = [],
}

// The spelling of a root with just these affixes, which may be named in any order. It's used where
// they're a word's innermost affixes, and the others are added to it by rule.
pub data IrregularForm { affixes: List<Text>, spelling: Text }

// A grammar, and an entry for each of its language's roots.
pub type Dictionary {
  grammar: Grammar,
  listings: Map<Text, Listing>,
  // The roots and irregular spellings, which the grammar looks for when it removes affixes.
  stems: Set<Text>,
  // What each irregular spelling stands for, so that a search needn't go through the entries.
  origins: Map<Text, List<Analysis>>,
}

// An entry that has been checked, and its irregular spellings by their affixes in layer order.
type Listing { entry: DictionaryEntry, spellings: Map<List<Text>, Text> }

pub data DictionaryError { root: Text, fault: EntryFault }

DictionaryError is Shown {
  fn text(self) -> Text { "the entry for \"{@root}\" {@fault}" }
}

pub type EntryFault =
  | empty_root
  | duplicate_root
  | unknown_affix(Text)
  | empty_combination
  | no_affixes
  | empty_spelling
  | duplicate_form(List<Text>)
  | form_against_grammar(BuildError)
  | form_against_entry(RootError)

EntryFault is Shown {
  fn text(self) -> Text {
    match self {
      :empty_root => "has an empty root"
      :duplicate_root => "isn't the only one for that root"
      :unknown_affix(name) => "has {name}, but no affix is named that"
      :empty_combination => "has an empty forbidden combination, which would forbid every word"
      :no_affixes => "has an irregular form with no affixes"
      :empty_spelling => "has an irregular form with an empty spelling"
      :duplicate_form(names) => "has two irregular forms for {names.join(" and ")}"
      :form_against_grammar(reason) => "has an impossible irregular form, as {reason}"
      :form_against_entry(reason) => "has an impossible irregular form, as {reason}"
    }
  }
}

// Why a dictionary refuses to build a word that its grammar may allow.
pub type RootError = unknown_root(Text) | not_taken(Text) | forbidden_for_root(List<Text>)

RootError is Shown {
  fn text(self) -> Text {
    match self {
      :unknown_root(root) => "the dictionary has no entry for {root}"
      :not_taken(name) => "the root doesn't take {name}"
      :forbidden_for_root(names) => "the root's entry forbids {names.join(" with ")}"
    }
  }
}

// Checks the entries against the grammar. Their order makes no difference to any answer.
pub fn Dictionary.new(take grammar: Grammar, entries: [DictionaryEntry]) -> Dictionary
    fails DictionaryError {
  var listings = Map<Text, Listing>()
  for entry in entries {
    root = entry.root
    if listings.has(root) { fail DictionaryError { root, fault: :duplicate_root } }
    listings[root] = grammar.listing_for(entry) catch fault { fail DictionaryError { root, fault } }
  }

  origins = origins_in(listings)
  Dictionary { grammar, stems: Set.of(listings.keys() + origins.keys()), listings, origins }
}

fn Grammar.listing_for(self, entry: DictionaryEntry) -> Listing fails EntryFault {
  if entry.root.is_empty() { fail :empty_root }
  if entry.takes is some(taken) { @check_names(taken) }
  for combination in entry.forbidden {
    if combination.is_empty() { fail :empty_combination }
    @check_names(combination)
  }

  var spellings = Map<List<Text>, Text>()
  for form in entry.irregular {
    names = @check_form(form, entry)
    if spellings.has(names) { fail :duplicate_form(names) }
    spellings[names] = form.spelling
  }

  Listing { entry, spellings }
}

// Returns the form's affixes in layer order.
fn Grammar.check_form(self, form: IrregularForm, entry: DictionaryEntry) -> List<Text>
    fails EntryFault {
  if form.affixes.is_empty() { fail :no_affixes }
  if form.spelling.is_empty() { fail :empty_spelling }

  @check_names(form.affixes)
  names = @in_layer_order(form.affixes) catch reason { fail :form_against_grammar(reason) }
  entry.check_choice(names) catch reason { fail :form_against_entry(reason) }
  names
}

fn Grammar.check_names(self, names: [Text]) fails EntryFault {
  for name in names {
    if position_of(@entries, name) is none { fail :unknown_affix(name) }
  }
}

fn origins_in(listings: Map<Text, Listing>) -> Map<Text, List<Analysis>> {
  var origins = Map<Text, List<Analysis>>()
  for root, listing in listings {
    for affixes, spelling in listing.spellings {
      origins.get_or_insert(spelling, []).push(Analysis { root, affixes })
    }
  }

  origins
}

// Adds the named affixes to a root, if its entry allows them. The irregular form that has the most
// of the innermost ones stands for those, and the grammar adds the rest.
pub fn Dictionary.build(self, root: Str, affixes: [Text]) -> Text fails BuildError | RootError {
  if root.is_empty() { fail BuildError.empty_root }

  listing = @listings.get(root) else fail RootError.unknown_root(root)
  names = @grammar.in_layer_order(affixes)
  listing.entry.check_choice(names)
  (stem, covered) = listing.stem_for(names)
  @grammar.build(stem, names[covered..])
}

// Returns the spelling to start from, and how many of the innermost affixes it already has.
fn Listing.stem_for(self, names: [Text]) -> (Str, Size) {
  from self

  for covered in reverse 1..names.size + 1 {
    if @spellings.get(names[..covered]) is some(spelling) { return (spelling, covered) }
  }

  (@entry.root, 0)
}

// Returns every way to build `word` with this dictionary, in the order of `Grammar.analyze`.
pub fn Dictionary.analyze(self, word: Str) -> List<Analysis> {
  guesses = @grammar.analyze(word, @stems).flat_map(outer => @guesses(outer))
  in_fixed_order(guesses.filter(guess => @confirms(guess, word)))
}

// Returns the words to index or search for in place of `word`, as `Grammar.roots_of` does.
pub fn Dictionary.roots_of(self, word: Str) -> List<Text> { roots_or_word(@analyze(word), word) }

// Reads the stem that the grammar found as a root, and as each irregular form that's spelled so.
fn Dictionary.guesses(self, outer: Analysis) -> List<Analysis> {
  origins = @origins.get(outer.root) else return [outer]
  [outer] + origins.map(inner => Analysis { ..inner, affixes: inner.affixes + outer.affixes })
}

// Whether the guess is in layer order and builds the word. Asking `build` keeps an entry's rules in
// one place, and drops a regular spelling that an irregular one replaces.
fn Dictionary.confirms(self, guess: Analysis, word: Str) -> Bool {
  names = @grammar.in_layer_order(guess.affixes) catch _ { return false }
  built = @build(guess.root, names) catch _ { return false }
  names == guess.affixes and built == word
}

// Returns the names from the root outward, if the grammar lets them go together.
fn Grammar.in_layer_order(self, names: [Text]) -> List<Text> fails BuildError {
  @choose(names).map(position => @entries[position].affix.name)
}

fn DictionaryEntry.check_choice(self, names: [Text]) fails RootError {
  if @takes is some(taken) and names.first_where(name => not taken.has(name)) is some(extra) {
    fail :not_taken(extra)
  }

  for combination in @forbidden {
    if combination.all(name => names.has(name)) { fail :forbidden_for_root(combination) }
  }
}
