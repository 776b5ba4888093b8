// The definitions and lemmas behind the claims about dictionaries.

part of affixes

spec fn Grammar.is_listing(self, listing: Listing) -> Bool {
  opaque

  @is_valid(listing.entry) and @are_spellings_of(listing.spellings, listing.entry.irregular)
}

// Whether looking up some affixes in layer order gives the spelling of the form that has them.
spec fn Grammar.are_spellings_of(
  self,
  spellings: Map<List<Text>, Text>,
  forms: [IrregularForm],
) -> Bool {
  every names: List<Text> {
    if @is_layer_order(names) { spellings.get(names) == spelling_in(forms, names) }
  }
}

// Some affixes can be put in layer order in only one way.
proof fn layer_order_is_unique(grammar: Grammar, a: [Text], b: [Text]) {
  require grammar.is_layer_order(a), grammar.is_layer_order(b), is_permutation(a, b)
  claim a == b

  prove every first: List<Int> {
    every second: List<Int> {
      if grammar.is_in_order(first)
          and grammar.names_at(first) == a
          and grammar.is_in_order(second)
          and grammar.names_at(second) == b {
        first == second
      }
    }
  } by {
    sorting_finds_the_order(grammar, first, second, second)
  }
}

// The next form changes the spelling of its own affixes, if they have none yet, and of no others.
proof fn spelling_is_added(
  grammar: Grammar,
  spellings: Map<List<Text>, Text>,
  forms: [IrregularForm],
  at: Int,
  names: List<Text>,
) {
  require 0 <= at < forms.size, grammar.are_spellings_of(spellings, forms[..at])
  require grammar.is_layer_order(names), is_permutation(names, forms[at].affixes)
  claim spellings.has(names)
    == any i in 0..at { is_permutation(forms[i].affixes, forms[at].affixes) }
  claim if not spellings.has(names) { spelling_in(forms[..at + 1], names) == forms[at].spelling }
  claim every other: List<Text> {
    if grammar.is_layer_order(other) and other != names {
      spelling_in(forms[..at + 1], other) == spelling_in(forms[..at], other)
    }
  }

  prove every other: List<Text> {
    if grammar.is_layer_order(other) and is_permutation(other, forms[at].affixes) { other == names }
  } by {
    layer_order_is_unique(grammar, other, names)
  }
}

// Affixes that are in layer order can be parted anywhere, and both parts still are.
proof fn parts_are_in_layer_order(grammar: Grammar, names: [Text], at: Int) {
  require grammar.is_layer_order(names), 0 <= at <= names.size
  claim grammar.is_layer_order(names[..at]) and grammar.is_layer_order(names[at..])

  prove every positions: List<Int> {
    if grammar.is_in_order(positions) and grammar.names_at(positions) == names {
      grammar.is_layer_order(names[..at]) and grammar.is_layer_order(names[at..])
    }
  } by {
    prove grammar.is_in_order(positions[..at]) and grammar.names_at(positions[..at]) == names[..at]
    prove grammar.is_in_order(positions[at..]) and grammar.names_at(positions[at..]) == names[at..]
  }
}

// The longest key of a listing's spellings that begins the affixes is that of the form that wins.
proof fn stem_is_found(grammar: Grammar, listing: Listing, names: [Text], stem: Str, covered: Int) {
  require grammar.is_listing(listing), grammar.is_layer_order(names), 0 <= covered <= names.size
  require if covered == 0 {
    stem == listing.entry.root
  } else {
    listing.spellings.get(names[..covered]) == stem
  }

  require every more in covered + 1..=names.size { not listing.spellings.has(names[..more]) }
  claim covered == listing.entry.covered_in(names)
  claim stem == listing.entry.stem_in(names) and stem != ""

  prove every size in 0..=names.size {
    listing.spellings.get(names[..size]) == spelling_in(listing.entry.irregular, names[..size])
  } by {
    parts_are_in_layer_order(grammar, names, size)
  }
}

spec fn has_origin(origins: Map<Text, List<Analysis>>, spelling: Text, origin: Analysis) -> Bool {
  origins.get(spelling) is some(listed) and listed.has(origin)
}

// Whether the analysis is a root or an irregular form that's spelled `stem`, with `outer` added.
spec fn Dictionary.is_read_from(self, analysis: Analysis, stem: Str, outer: [Text]) -> Bool {
  opaque

  (@listings.has(stem) and analysis.root == stem and analysis.affixes == outer)
    or (@origins.get(stem) is some(origins) and any origin in origins {
      analysis.root == origin.root and analysis.affixes == origin.affixes + outer
    })
}

// The analyses that a grammar allows are those that make the word, with their affixes in order.
proof fn possible_is_made(grammar: Grammar, analysis: Analysis, word: Str) {
  claim grammar.is_possible(analysis, word.char_list())
    == (grammar.is_layer_order(analysis.affixes)
      and grammar.makes_in_any_order(analysis.root, analysis.affixes, word))

  letters = word.char_list()

  prove every candidate: Candidate {
    if grammar.is_layer_order(analysis.affixes)
        and grammar.is_in_order(candidate.removed)
        and is_permutation(grammar.names_at(candidate.removed), analysis.affixes)
        and grammar.derive(candidate.removed, candidate.stem) is some(derived)
        and spells(derived, word) {
      grammar.leads_to(candidate, letters)
        and analysis.affixes == grammar.names_at(candidate.removed)
    }
  } by {
    layer_order_is_unique(grammar, grammar.names_at(candidate.removed), analysis.affixes)
  }
}

// Each way to build a word with a dictionary is read from a stem that its grammar finds.
proof fn analysis_has_stem(dictionary: Dictionary, analysis: Analysis, word: Str) {
  require dictionary.makes_in_layer_order(analysis.root, analysis.affixes, word)
  claim any split: Analysis {
    dictionary.stems.has(split.root)
      and dictionary.grammar.is_possible(split, word.char_list())
      and dictionary.is_read_from(analysis, split.root, split.affixes)
  }

  if dictionary.listings.get(analysis.root) is some(listing) {
    covered = listing.entry.covered_in(analysis.affixes)
    split = Analysis {
      root: listing.entry.stem_in(analysis.affixes),
      affixes: analysis.affixes[covered..],
    }

    parts_are_in_layer_order(dictionary.grammar, analysis.affixes, covered)
    possible_is_made(dictionary.grammar, split, word)
    prove dictionary.grammar.is_listing(listing)
    prove if covered == 0 {
      split == analysis
    } else {
      listing.spellings.get(analysis.affixes[..covered]) == split.root
    }

    prove dictionary.is_read_from(analysis, split.root, split.affixes)
  }
}

// If no two forms have the same affixes, a form's affixes in any order give its own spelling.
proof fn form_has_its_spelling(forms: [IrregularForm], form: IrregularForm, names: [Text]) {
  require not has_form_twice(forms), forms.has(form), is_permutation(names, form.affixes)
  claim spelling_in(forms, names) == form.spelling
}

proof fn same_entries_analyze_alike(first: Dictionary, second: Dictionary, word: Text) {
  require identical(first.grammar, second.grammar)
  require every root: Text { first.entry_for(root) == second.entry_for(root) }
  claim if first.analyze(word) returns analyses and second.analyze(word) returns others {
    analyses == others
  }

  if first.analyze(word) returns analyses and second.analyze(word) returns others {
    prove every analysis: Analysis {
      first.makes_in_layer_order(analysis.root, analysis.affixes, word)
        == second.makes_in_layer_order(analysis.root, analysis.affixes, word)
    }

    analyses_have_one_order(analyses, others)
  }
}

proof fn plain_entries_analyze_as_a_list(dictionary: Dictionary, roots: Set<Text>, word: Text) {
  require every root: Text {
    dictionary.entry_for(root) == if roots.has(root) { DictionaryEntry { root } } else { none }
  }

  claim if dictionary.analyze(word) returns analyses
      and dictionary.grammar.analyze(word, roots) returns others {
    analyses == others
  }

  if dictionary.analyze(word) returns analyses
      and dictionary.grammar.analyze(word, roots) returns others {
    prove every analysis: Analysis { analyses.has(analysis) == others.has(analysis) } by {
      possible_is_made(dictionary.grammar, analysis, word)
    }

    analyses_have_one_order(analyses, others)
  }
}

proof fn bare_root_is_made(dictionary: Dictionary, root: Text) {
  require dictionary.entry_for(root) is not none
  claim dictionary.makes_in_layer_order(root, [], root)

  if dictionary.listings.get(root) is some(listing) {
    prove dictionary.grammar.is_listing(listing)
    bare_root_is_possible(dictionary.grammar, root)
    possible_is_made(dictionary.grammar, Analysis { root, affixes: [] }, root)
    prove listing.entry.stem_in([]) == root
  }
}
