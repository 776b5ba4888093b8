// The definitions and lemmas behind the claims about words with capitals.

part of affixes

import unicode/forms as unicode_forms

// Whether `merged` has just the preferred analyses, and those of the others that have new roots.
spec fn is_merged(merged: [Analysis], preferred: [Analysis], others: [Analysis]) -> Bool {
  (every analysis in merged {
    preferred.has(analysis) or (others.has(analysis) and not has_root(preferred, analysis.root))
  })
    and (every analysis in preferred { merged.has(analysis) })
    and every analysis in others { has_root(preferred, analysis.root) or merged.has(analysis) }
}

// A root's analyses in the merged list all come from the list that decides its rank.
proof fn merging_keeps_ranks(merged: [Analysis], preferred: [Analysis], others: [Analysis]) {
  require is_merged(merged, preferred, others)
  claim every root: Text {
    has_root(merged, root) == (has_root(preferred, root) or has_root(others, root))
  }

  claim every root: Text {
    if has_root(merged, root) {
      fewest_affixes(root, merged)
        == fewest_affixes(root, if has_root(preferred, root) { preferred } else { others })
    }
  }
}

// `lower_simple` is the mapping that the unicode package has its lemmas about.
proof fn lowering_maps_each_character(word: Text) {
  claim utf8_chars(unicode.lower_simple(word))
    == unicode_forms.apply_mapping(:lower, utf8_chars(word))

  unicode_forms.mapping_matches_utf8(:lower, word)
}

proof fn lowering_twice_is_lowering_once(word: Text) {
  claim unicode.lower_simple(unicode.lower_simple(word)) == unicode.lower_simple(word)

  lower = unicode.lower_simple(word)
  lowering_maps_each_character(word)
  unicode_forms.mapping_is_idempotent(:lower, word)
  unicode.utf8_round_trips_text(lower)
  unicode.utf8_round_trips_text(unicode.lower_simple(lower))
}

// Lowering the first character does nothing that lowering the whole word wouldn't.
proof fn first_lowering_is_part_of_lowering(text: Text, word: Text) {
  require has_first_lowered(text, word)
  claim unicode.lower_simple(text) == unicode.lower_simple(word)
  claim if unicode.lower_simple(word) == word { text == word }

  lowering_maps_each_character(word)
  lowering_maps_each_character(text)
  unicode_forms.mapping_is_idempotent(:lower, word)
  unicode.utf8_round_trips_text(word)
  unicode.utf8_round_trips_text(text)
  unicode.utf8_round_trips_text(unicode.lower_simple(word))
  unicode.utf8_round_trips_text(unicode.lower_simple(text))
}

// Only one text is the word with its first character lowered, and lowering that again keeps it.
proof fn first_lowering_settles(text: Text, word: Text) {
  require has_first_lowered(text, word)
  claim if lower_first(word) returns once { once == text }
  claim if lower_first(text) returns twice { twice == text }

  unicode.utf8_round_trips_text(text)
  if lower_first(text) returns twice {
    if word.char_list().first() is some(first) { lowered_character_stays(first) }
    prove utf8_chars(twice) == utf8_chars(text)
  }
}

// The unicode package says this of texts and not of characters, so it's shown for a text of one.
proof fn lowered_character_stays(letter: Char) {
  claim unicode.lower_char(unicode.lower_char(letter)) == unicode.lower_char(letter)

  once = unicode.lower_char(letter)
  unicode.utf8_round_trips_chars([Int(letter)])
  unicode.utf8_round_trips_chars([Int(once)])
  unicode.utf8_round_trips_chars([Int(unicode.lower_char(once))])
  unicode_forms.mapping_matches_utf8(:lower, unicode.utf8_of_chars([Int(letter)]))
  unicode_forms.mapping_matches_utf8(:lower, unicode.utf8_of_chars([Int(once)]))
  unicode_forms.mapping_is_idempotent(:lower, unicode.utf8_of_chars([Int(letter)]))
}

// If lower case gives all of a word's roots, they're ranked just as they are in lower case.
proof fn lowered_roots_have_one_order(
  found: [Text],
  others: [Text],
  word: Text,
  readings: Readings,
) {
  require not has_root(readings.lowered, word)
  require every root: Text { found.has(root) == has_root(readings.lowered, root) }
  require every root: Text { others.has(root) == has_root(readings.lowered, root) }
  require readings.is_ranked_with_capitals(found, word)
  require is_ranked(others, readings.lowered)
  claim found == others

  prove every root in found { has_root(readings.lowered, root) and root != word }
  prove is_ranked(found, readings.lowered)
}
