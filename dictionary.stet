// Says what each root takes and where it's irregular, and checks that against a grammar.

part of affixes

// What a dictionary knows about one root.
// - `takes`: the affixes that it takes. If that's left out it takes all, and if it's empty, none.
// - `forbidden`: combinations that it may not have, on top of the grammar's.
// - `irregular`: the forms that don't follow the rules.
pub data DictionaryEntry {
  root: Text,
  takes: List<Text>? = none,
  forbidden: List<List<Text>> = [],
  irregular: List<IrregularForm> = [],
}

// The spelling of a root with just these affixes, which may be named in any order. It's used where
// they're a word's innermost affixes, and the others are added to it by rule.
pub data IrregularForm { affixes: List<Text>, spelling: Text }

// A grammar, and an entry for each of its language's roots.
pub type Dictionary {
  grammar: Grammar,
  listings: Map<Text, Listing>,
  // The roots and irregular spellings, which the grammar looks for when it removes affixes.
  stems: Set<Text>,
  // What each irregular spelling stands for, so that a search needn't go through the entries.
  origins: Map<Text, List<Analysis>>,
}
  claim every root, listing in @listings {
    listing.entry.root == root and @grammar.is_listing(listing)
  }

  // A search can find every root and irregular form.
  claim every root, listing in @listings {
    @stems.has(root) and every affixes, spelling in listing.spellings {
      @stems.has(spelling) and has_origin(@origins, spelling, Analysis { root, affixes })
    }
  }

// An entry that has been checked, and its irregular spellings by their affixes in layer order.
type Listing { entry: DictionaryEntry, spellings: Map<List<Text>, Text> }

pub data DictionaryError { root: Text, fault: EntryFault }

DictionaryError is Shown {
  fn text(self) -> Text { "the entry for \"{@root}\" {@fault}" }
}

pub type EntryFault =
  | empty_root
  | duplicate_root
  | unknown_affix(Text)
  | empty_combination
  | no_affixes
  | empty_spelling
  | duplicate_form(List<Text>)
  | form_against_grammar(BuildError)
  | form_against_entry(RootError)

EntryFault is Shown {
  fn text(self) -> Text {
    match self {
      :empty_root => "has an empty root"
      :duplicate_root => "isn't the only one for that root"
      :unknown_affix(name) => "has {name}, but no affix is named that"
      :empty_combination => "has an empty forbidden combination, which would forbid every word"
      :no_affixes => "has an irregular form with no affixes"
      :empty_spelling => "has an irregular form with an empty spelling"
      :duplicate_form(names) => "has two irregular forms for {names.join(" and ")}"
      :form_against_grammar(reason) => "has an impossible irregular form, as {reason}"
      :form_against_entry(reason) => "has an impossible irregular form, as {reason}"
    }
  }
}

// Why a dictionary refuses to build a word that its grammar may allow.
pub type RootError = unknown_root(Text) | not_taken(Text) | forbidden_for_root(List<Text>)

RootError is Shown {
  fn text(self) -> Text {
    match self {
      :unknown_root(root) => "the dictionary has no entry for {root}"
      :not_taken(name) => "the root doesn't take {name}"
      :forbidden_for_root(names) => "the root's entry forbids {names.join(" with ")}"
    }
  }
}

// Checks the entries against the grammar. Their order makes no difference to any answer.
pub fn Dictionary.new(take grammar: Grammar, entries: [DictionaryEntry]) -> Dictionary
    fails DictionaryError {
  spec language = old grammar

  claim terminates

  // A valid dictionary is always accepted, and no other is.
  claim succeeds
    == ((every entry in entries { language.is_valid(entry) }) and not has_root_twice(entries))

  // A refusal names a root, and a fault that its entry really has.
  claim if fails error {
    any at, entry in entries {
      entry.root == error.root
        and if error.fault is :duplicate_root {
          any earlier in entries[..at] { earlier.root == entry.root }
        } else {
          language.is_fault(error.fault, entry)
        }
    }
  }

  // The dictionary has its grammar, and just the entries that it was given.
  claim if succeeds { identical(result.grammar, language) }
  claim if succeeds {
    every entry in entries { result.entry_for(entry.root) == entry }
  }

  claim if succeeds {
    every _, listing in result.listings { entries.has(listing.entry) }
  }

  var listings = Map<Text, Listing>()
  for at, entry in entries {
    // The listings are those of the entries so far, which are all valid.
    invariant every root, listing in listings {
      listing.entry.root == root
        and grammar.is_listing(listing)
        and entries[..at].has(listing.entry)
    }

    invariant every done in entries[..at] {
      grammar.is_valid(done) and listings.get(done.root)?.entry == done
    }

    invariant not has_root_twice(entries[..at])

    root = entry.root
    if listings.has(root) { fail DictionaryError { root, fault: :duplicate_root } }
    listings[root] = grammar.listing_for(entry) catch fault { fail DictionaryError { root, fault } }
  }

  origins = origins_in(listings)
  Dictionary { grammar, stems: Set.of(listings.keys() + origins.keys()), listings, origins }
}

fn Grammar.listing_for(self, entry: DictionaryEntry) -> Listing fails EntryFault {
  claim succeeds == @is_valid(entry)
  claim if succeeds { result.entry == entry and @is_listing(result) }
  claim if fails fault { @is_fault(fault, entry) }

  if entry.root.is_empty() { fail :empty_root }
  if entry.takes is some(taken) { @check_names(taken) }
  for combination in entry.forbidden {
    if combination.is_empty() { fail :empty_combination }
    @check_names(combination)
  }

  var spellings = Map<List<Text>, Text>()
  for at, form in entry.irregular {
    // The forms so far are valid and distinct, and `spellings` has just theirs.
    invariant every done in entry.irregular[..at] { @is_valid_form(done, entry) }
    invariant not has_form_twice(entry.irregular[..at])
    invariant @are_spellings_of(spellings, entry.irregular[..at])

    names = @check_form(form, entry)
    proof spelling_is_added(self, spellings, entry.irregular, at, names)
    if spellings.has(names) { fail :duplicate_form(names) }
    spellings[names] = form.spelling
  }

  Listing { entry, spellings }
}

// Returns the form's affixes in layer order.
fn Grammar.check_form(self, form: IrregularForm, entry: DictionaryEntry) -> List<Text>
    fails EntryFault {
  claim succeeds == @is_valid_form(form, entry)
  claim if succeeds {
    @is_layer_order(result) and is_permutation(result, form.affixes)
  }

  claim if fails fault { @is_form_fault(fault, form, entry) }

  if form.affixes.is_empty() { fail :no_affixes }
  if form.spelling.is_empty() { fail :empty_spelling }

  @check_names(form.affixes)
  names = @in_layer_order(form.affixes) catch reason { fail :form_against_grammar(reason) }
  entry.check_choice(names) catch reason { fail :form_against_entry(reason) }
  names
}

fn Grammar.check_names(self, names: [Text]) fails EntryFault {
  claim succeeds == @has_all(names)
  claim if fails fault {
    fault is :unknown_affix(name) and names.has(name) and @layer_of(name) is none
  }

  for name in names {
    if position_of(@layered_affixes, name) is none { fail :unknown_affix(name) }
  }
}

fn origins_in(listings: Map<Text, Listing>) -> Map<Text, List<Analysis>> {
  claim every root, listing in listings {
    every affixes, spelling in listing.spellings {
      has_origin(result, spelling, Analysis { root, affixes })
    }
  }

  var origins = Map<Text, List<Analysis>>()
  for root, listing in listings {
    for affixes, spelling in listing.spellings {
      origins.get_or_insert(spelling, []).push(Analysis { root, affixes })
    }
  }

  origins
}

// Returns the names from the root outward, if the grammar lets them go together.
fn Grammar.in_layer_order(self, names: [Text]) -> List<Text> fails BuildError {
  claim if succeeds {
    @is_layer_order(result) and is_permutation(result, names) and not @is_forbidden(names)
  }

  claim every ordered: List<Text> {
    if @is_layer_order(ordered) and is_permutation(ordered, names) and not @is_forbidden(names) {
      succeeds and result == ordered
    }
  }

  claim if fails error { @is_bad_choice(error, names) }

  @choose(names).map(position => @layered_affixes[position].affix.name)
}

fn DictionaryEntry.check_choice(self, names: [Text]) fails RootError {
  claim succeeds == @allows(names)
  claim if fails error { @is_bad_choice(error, names) }

  if @takes is some(taken) and names.first_where(name => not taken.has(name)) is some(extra) {
    fail :not_taken(extra)
  }

  for combination in @forbidden {
    if combination.all(name => names.has(name)) { fail :forbidden_for_root(combination) }
  }
}

// The claims are written in terms of these definitions.

spec fn Dictionary.entry_for(self, root: Str) -> DictionaryEntry? { @listings.get(root)?.entry }

// Whether the root takes each of the affixes, and they have no combination that its entry forbids.
spec fn DictionaryEntry.allows(self, names: [Text]) -> Bool {
  (if @takes is some(taken) {
    every name in names { taken.has(name) }
  })
    and not any combination in @forbidden {
      every name in combination { names.has(name) }
    }
}

// Whether the error truly says why the entry doesn't allow these affixes.
spec fn DictionaryEntry.is_bad_choice(self, error: RootError, names: [Text]) -> Bool {
  match error {
    :not_taken(name) => names.has(name) and @takes is some(taken) and not taken.has(name)
    :forbidden_for_root(combination) => @forbidden.has(combination)
      and every name in combination { names.has(name) }
    :unknown_root(_) => false
  }
}

// The spelling of the irregular form that has just these affixes, if there is one.
spec fn spelling_in(forms: [IrregularForm], names: [Text]) -> Text? {
  forms[try forms.find_where(form => is_permutation(names, form.affixes))].spelling
}

// Whether each name is that of an affix, in a later layer than the one before it.
spec fn Grammar.is_layer_order(self, names: [Text]) -> Bool {
  opaque

  any positions: List<Int> { @is_in_order(positions) and @names_at(positions) == names }
}

spec fn Grammar.has_all(self, names: [Text]) -> Bool {
  every name in names { @layer_of(name) is not none }
}

spec fn Grammar.is_valid(self, entry: DictionaryEntry) -> Bool {
  entry.root != ""
    and (if entry.takes is some(taken) { @has_all(taken) })
    and (every combination in entry.forbidden { combination.size > 0 and @has_all(combination) })
    and (every form in entry.irregular { @is_valid_form(form, entry) })
    and not has_form_twice(entry.irregular)
}

spec fn Grammar.is_valid_form(self, form: IrregularForm, entry: DictionaryEntry) -> Bool {
  form.affixes.size > 0
    and form.spelling != ""
    and @has_all(form.affixes)
    and not @is_forbidden(form.affixes)
    and entry.allows(form.affixes)
    and any names: List<Text> {
      @is_layer_order(names) and is_permutation(names, form.affixes)
    }
}

spec fn has_root_twice(entries: [DictionaryEntry]) -> Bool {
  any j in 0..entries.size {
    any i in 0..j { entries[i].root == entries[j].root }
  }
}

spec fn has_form_twice(forms: [IrregularForm]) -> Bool {
  any j in 0..forms.size {
    any i in 0..j { is_permutation(forms[i].affixes, forms[j].affixes) }
  }
}

// Whether the entry, taken by itself, has this fault.
spec fn Grammar.is_fault(self, fault: EntryFault, entry: DictionaryEntry) -> Bool {
  (any form in entry.irregular { @is_form_fault(fault, form, entry) }) or match fault {
    :empty_root => entry.root == ""
    :unknown_affix(name) => @layer_of(name) is none
      and ((entry.takes is some(taken) and taken.has(name))
        or any combination in entry.forbidden { combination.has(name) })
    :empty_combination => any combination in entry.forbidden { combination.is_empty() }
    :duplicate_form(names) => any j in 0..entry.irregular.size {
      any i in 0..j {
        is_permutation(names, entry.irregular[i].affixes)
          and is_permutation(names, entry.irregular[j].affixes)
      }
    }
    else => false
  }
}

spec fn Grammar.is_form_fault(
  self,
  fault: EntryFault,
  form: IrregularForm,
  entry: DictionaryEntry,
) -> Bool {
  match fault {
    :no_affixes => form.affixes.is_empty()
    :empty_spelling => form.spelling == ""
    :unknown_affix(name) => form.affixes.has(name) and @layer_of(name) is none
    :form_against_grammar(reason) => @is_bad_choice(reason, form.affixes)
    :form_against_entry(reason) => entry.is_bad_choice(reason, form.affixes)
    else => false
  }
}
