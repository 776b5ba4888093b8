// The definitions and lemmas behind the claims about dictionaries.

part of affixes

spec fn Grammar.is_listing(self, listing: Listing) -> Bool {
  opaque

  @is_valid(listing.entry) and @are_spellings_of(listing.spellings, listing.entry.irregular)
}

// Whether looking up some affixes in layer order gives the spelling of the form that has them.
spec fn Grammar.are_spellings_of(
  self,
  spellings: Map<List<Text>, Text>,
  forms: [IrregularForm],
) -> Bool {
  every names: List<Text> {
    if @is_layer_order(names) { spellings.get(names) == spelling_in(forms, names) }
  }
}

// Some affixes can be put in layer order in only one way.
proof fn layer_order_is_unique(grammar: Grammar, a: [Text], b: [Text]) {
  require grammar.is_layer_order(a), grammar.is_layer_order(b), is_permutation(a, b)
  claim a == b

  prove every first: List<Int> {
    every second: List<Int> {
      if grammar.is_in_order(first)
          and grammar.names_at(first) == a
          and grammar.is_in_order(second)
          and grammar.names_at(second) == b {
        first == second
      }
    }
  } by {
    sorting_finds_the_order(grammar, first, second, second)
  }
}

// The next form changes the spelling of its own affixes, if they have none yet, and of no others.
proof fn spelling_is_added(
  grammar: Grammar,
  spellings: Map<List<Text>, Text>,
  forms: [IrregularForm],
  at: Int,
  names: List<Text>,
) {
  require 0 <= at < forms.size, grammar.are_spellings_of(spellings, forms[..at])
  require grammar.is_layer_order(names), is_permutation(names, forms[at].affixes)
  claim spellings.has(names)
    == any i in 0..at { is_permutation(forms[i].affixes, forms[at].affixes) }
  claim if not spellings.has(names) { spelling_in(forms[..at + 1], names) == forms[at].spelling }
  claim every other: List<Text> {
    if grammar.is_layer_order(other) and other != names {
      spelling_in(forms[..at + 1], other) == spelling_in(forms[..at], other)
    }
  }

  prove every other: List<Text> {
    if grammar.is_layer_order(other) and is_permutation(other, forms[at].affixes) { other == names }
  } by {
    layer_order_is_unique(grammar, other, names)
  }
}
