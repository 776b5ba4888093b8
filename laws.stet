// Rules about several calls, as someone who searches with the package sees them. A rule that holds
// both for a list of roots and for a dictionary has two laws, side by side, whose names differ only
// in starting with `list_` or `dictionary_`. The rules that only a dictionary has come last.

part of affixes

// A search finds the root of every word that's built from it, as it's spelled or with capitals.
pub proof fn list_finds_built_words(
  grammar: Grammar,
  root: Text,
  affixes: List<Text>,
  roots: Set<Text>,
  word: Text,
) {
  claim if roots.has(root)
      and grammar.build(root, affixes) returns built
      and (built == word or built == unicode.lower_simple(word))
      and grammar.roots_of(word, roots) returns found {
    found.has(root)
  }
}

// The same holds with a dictionary.
pub proof fn dictionary_finds_built_words(
  dictionary: Dictionary,
  root: Text,
  affixes: List<Text>,
  word: Text,
) {
  claim if dictionary.build(root, affixes) returns built
      and (built == word or built == unicode.lower_simple(word))
      and dictionary.roots_of(word) returns found {
    found.has(root)
  }
}

// A listed root is always its own first root, even if it can also be taken apart.
pub proof fn list_puts_bare_root_first(grammar: Grammar, root: Text, roots: Set<Text>) {
  require roots.has(root), root != ""
  claim if grammar.roots_of(root, roots) returns found { found.first() == root }

  if grammar.roots_of(root, roots) returns found and grammar.analyze(root, roots) returns analyses {
    bare_root_is_possible(grammar, root)
    prove every analysis in analyses {
      if analysis.affixes.is_empty() { analysis.root == root }
    } by {
      bare_root_is_the_word(grammar, analysis, root)
    }

    prove found.has(root)
  }
}

// The same holds with a dictionary.
pub proof fn dictionary_puts_bare_root_first(dictionary: Dictionary, root: Text) {
  require dictionary.entry_for(root) is not none
  claim if dictionary.roots_of(root) returns found { found.first() == root }

  if dictionary.roots_of(root) returns found and dictionary.analyze(root) returns analyses {
    bare_root_is_made(dictionary, root)
    prove every analysis in analyses {
      if analysis.affixes.is_empty() { analysis.root == root }
    } by {
      dictionary_builds_bare_root(dictionary, analysis.root)
    }

    prove found.has(root)
  }
}

// The same word gives the same answers in the same order, however the roots were listed.
pub proof fn list_ignores_listing_order(
  grammar: Grammar,
  word: Text,
  roots: Set<Text>,
  relisted: Set<Text>,
) {
  require every root: Text { roots.has(root) == relisted.has(root) }
  claim if grammar.analyze(word, roots) returns analyses
      and grammar.analyze(word, relisted) returns others {
    analyses == others
  }

  claim if grammar.roots_of(word, roots) returns found
      and grammar.roots_of(word, relisted) returns others {
    found == others
  }

  if grammar.analyze(word, roots) returns analyses
      and grammar.analyze(word, relisted) returns others {
    analyses_have_one_order(analyses, others)
  }

  lowered_word = unicode.lower_simple(word)
  if grammar.analyze(lowered_word, roots) returns analyses
      and grammar.analyze(lowered_word, relisted) returns others {
    analyses_have_one_order(analyses, others)
  }

  if grammar.analyze(lower_first(word), roots) returns analyses
      and grammar.analyze(lower_first(word), relisted) returns others {
    analyses_have_one_order(analyses, others)
  }
}

// The same holds with a dictionary.
pub proof fn dictionary_ignores_listing_order(
  grammar: Grammar,
  entries: List<DictionaryEntry>,
  relisted: List<DictionaryEntry>,
  word: Text,
) {
  require is_permutation(entries, relisted)
  claim if Dictionary(grammar, entries) returns first
      and Dictionary(grammar, relisted) returns second {
    (if first.analyze(word) returns analyses and second.analyze(word) returns others {
      analyses == others
    })
      and if first.roots_of(word) returns found and second.roots_of(word) returns refound {
        found == refound
      }
  }

  if Dictionary(grammar, entries) returns first and Dictionary(grammar, relisted) returns second {
    same_entries_analyze_alike(first, second, word)
    same_entries_analyze_alike(first, second, unicode.lower_simple(word))
    same_entries_analyze_alike(first, second, lower_first(word))
  }
}

// Capitals never lose a root that the word has in lower case. Unless something fits a spelling
// that still has capitals, they make no difference to its roots or their order.
pub proof fn list_keeps_lowered_roots(grammar: Grammar, word: Text, roots: Set<Text>) {
  spec lowered_word = unicode.lower_simple(word)
  spec first_lowered_word = lower_first(word)

  claim if grammar.roots_of(word, roots) returns found
      and grammar.roots_of(lowered_word, roots) returns others
      and grammar.analyze(lowered_word, roots) != [] {
    (every root in others { found.has(root) })
      and if grammar.analyze(word, roots) == []
          and (first_lowered_word == lowered_word
            or grammar.analyze(first_lowered_word, roots) == []) {
              found == others
            }
  }

  lowering_twice_is_lowering_once(word)
  if word != "" { bare_root_is_possible(grammar, word) }
  if grammar.roots_of(word, roots) returns found
      and grammar.roots_of(lowered_word, roots) returns others
      and grammar.analyze(lowered_word, roots) returns lowered
      and grammar.analyze(word, roots) returns written
      and grammar.analyze(first_lowered_word, roots) returns first_lowered
      and written == []
      and (first_lowered_word == lowered_word or first_lowered == [])
      and lowered != [] {
    lowered_roots_have_one_order(found, others, word, Readings { lowered, written, first_lowered })
  }
}

// The same holds with a dictionary.
pub proof fn dictionary_keeps_lowered_roots(dictionary: Dictionary, word: Text) {
  spec lowered_word = unicode.lower_simple(word)
  spec first_lowered_word = lower_first(word)

  claim if dictionary.roots_of(word) returns found
      and dictionary.roots_of(lowered_word) returns others
      and dictionary.analyze(lowered_word) != [] {
    (every root in others { found.has(root) })
      and if dictionary.analyze(word) == []
          and (first_lowered_word == lowered_word or dictionary.analyze(first_lowered_word) == []) {
            found == others
          }
  }

  lowering_twice_is_lowering_once(word)
  if dictionary.roots_of(word) returns found
      and dictionary.roots_of(lowered_word) returns others
      and dictionary.analyze(lowered_word) returns lowered
      and dictionary.analyze(word) returns written
      and dictionary.analyze(first_lowered_word) returns first_lowered
      and written == []
      and (first_lowered_word == lowered_word or first_lowered == [])
      and lowered != [] {
    if dictionary.entry_for(word) is not none { bare_root_is_made(dictionary, word) }
    lowered_roots_have_one_order(found, others, word, Readings { lowered, written, first_lowered })
  }
}

// Starting a sentence never loses a listed root, whatever other capitals the word has.
pub proof fn list_keeps_first_lowered_roots(
  grammar: Grammar,
  word: Text,
  first_lowered_word: Text,
  roots: Set<Text>,
) {
  require has_first_lowered(first_lowered_word, word)
  claim if grammar.roots_of(word, roots) returns found
      and grammar.roots_of(first_lowered_word, roots) returns others {
    every root in others {
      if roots.has(root) { found.has(root) }
    }
  }

  first_lowering_is_part_of_lowering(first_lowered_word, word)
  first_lowering_settles(first_lowered_word, word)
  if first_lowered_word != "" { bare_root_is_possible(grammar, first_lowered_word) }
}

// The same holds with a dictionary.
pub proof fn dictionary_keeps_first_lowered_roots(
  dictionary: Dictionary,
  word: Text,
  first_lowered_word: Text,
) {
  require has_first_lowered(first_lowered_word, word)
  claim if dictionary.roots_of(word) returns found
      and dictionary.roots_of(first_lowered_word) returns others {
    every root in others {
      if dictionary.entry_for(root) is not none { found.has(root) }
    }
  }

  first_lowering_is_part_of_lowering(first_lowered_word, word)
  first_lowering_settles(first_lowered_word, word)
  if dictionary.entry_for(first_lowered_word) is not none {
    bare_root_is_made(dictionary, first_lowered_word)
  }
}

// Whatever an entry takes or forbids, its root alone is a word.
pub proof fn dictionary_builds_bare_root(dictionary: Dictionary, root: Text) {
  require dictionary.entry_for(root) is not none
  claim dictionary.build(root, []) == root

  bare_root_is_made(dictionary, root)
}

// No irregular form is lost. With just its affixes, the root is always spelled as it was declared.
pub proof fn dictionary_builds_irregular_form(
  dictionary: Dictionary,
  entry: DictionaryEntry,
  form: IrregularForm,
) {
  require dictionary.entry_for(entry.root) == entry, entry.irregular.has(form)
  claim dictionary.build(entry.root, form.affixes) == form.spelling

  grammar = dictionary.grammar
  prove grammar.is_valid(entry) and grammar.is_valid_form(form, entry)
  bare_root_is_possible(grammar, form.spelling)
  possible_is_made(grammar, Analysis { root: form.spelling, affixes: [] }, form.spelling)
  prove every names: List<Text> {
    if grammar.is_layer_order(names) and is_permutation(names, form.affixes) {
      dictionary.makes_in_layer_order(entry.root, names, form.spelling)
    }
  } by {
    form_has_its_spelling(entry.irregular, form, names)
    prove every name in names { form.affixes.has(name) }
    prove entry.allows(names) and not grammar.is_forbidden(names)
  }
}

// An entry that has only a root builds just the words that the grammar does.
pub proof fn dictionary_builds_plain_entry_by_rule(
  dictionary: Dictionary,
  root: Text,
  affixes: List<Text>,
) {
  require dictionary.entry_for(root) == DictionaryEntry { root }
  claim if dictionary.build(root, affixes) returns word {
    dictionary.grammar.build(root, affixes) == word
  }

  claim if dictionary.grammar.build(root, affixes) returns word {
    dictionary.build(root, affixes) == word
  }

  grammar = dictionary.grammar
  prove every names: List<Text> {
    every word: Text {
      if is_permutation(names, affixes) {
        grammar.makes_in_any_order(root, names, word)
          == grammar.makes_in_any_order(root, affixes, word)
      }
    }
  }

  if grammar.build(root, affixes) returns word and grammar.choose(affixes) returns chosen {
    names = grammar.names_at(chosen)
    prove dictionary.makes_in_layer_order(root, names, word)
  }
}

// A dictionary whose entries have only roots takes words apart as a plain list of them does.
pub proof fn dictionary_searches_plain_entries_as_a_list(
  dictionary: Dictionary,
  roots: Set<Text>,
  word: Text,
) {
  require every root: Text {
    dictionary.entry_for(root) == if roots.has(root) { DictionaryEntry { root } } else { none }
  }

  claim if dictionary.analyze(word) returns analyses
      and dictionary.grammar.analyze(word, roots) returns others {
    analyses == others
  }

  claim if dictionary.roots_of(word) returns found
      and dictionary.grammar.roots_of(word, roots) returns others {
    found == others
  }

  // The roots depend on the analyses of all three spellings.
  plain_entries_analyze_as_a_list(dictionary, roots, word)
  plain_entries_analyze_as_a_list(dictionary, roots, unicode.lower_simple(word))
  plain_entries_analyze_as_a_list(dictionary, roots, lower_first(word))
}
