// The definitions and lemmas behind the claims about words with capitals.

part of affixes

import unicode/forms as unicode_forms

// Whether `merged` has just the lower-case analyses, and the written ones that have other roots.
spec fn is_merged(merged: [Analysis], written: [Analysis], lowered: [Analysis]) -> Bool {
  (every analysis in merged {
    lowered.has(analysis) or (written.has(analysis) and not has_root(lowered, analysis.root))
  })
    and (every analysis in lowered { merged.has(analysis) })
    and every analysis in written { has_root(lowered, analysis.root) or merged.has(analysis) }
}

// A root's analyses in the merged list all come from the list that decides its rank.
proof fn merging_keeps_ranks(
  found: [Text],
  merged: [Analysis],
  written: [Analysis],
  lowered: [Analysis],
) {
  require is_merged(merged, written, lowered), is_ranked(found, merged)
  require found.size <= 1 or every root in found { has_root(merged, root) }
  claim every j in 0..found.size {
    every i in 0..j {
      rank(found[i], written, lowered) < rank(found[j], written, lowered)
    }
  }

  if found.size > 1 {
    prove every root in found {
      (fewest_affixes(root, merged), root) == rank(root, written, lowered)
    }
  }
}

// `lower_simple` is the mapping that the unicode package has its lemmas about.
proof fn lowering_maps_each_character(word: Text) {
  claim utf8_chars(unicode.lower_simple(word))
    == unicode_forms.apply_mapping(:lower, utf8_chars(word))

  unicode_forms.mapping_matches_utf8(:lower, word)
}

proof fn lowering_twice_is_lowering_once(word: Text) {
  claim unicode.lower_simple(unicode.lower_simple(word)) == unicode.lower_simple(word)

  lower = unicode.lower_simple(word)
  lowering_maps_each_character(word)
  unicode_forms.mapping_is_idempotent(:lower, word)
  unicode.utf8_round_trips_text(lower)
  unicode.utf8_round_trips_text(unicode.lower_simple(lower))
}

// With no written analyses, a word's roots are ranked just as they are in lower case.
proof fn lowered_roots_have_one_order(
  found: [Text],
  others: [Text],
  word: Text,
  written: [Analysis],
  lowered: [Analysis],
) {
  require not has_root(lowered, word)
  require every root: Text { found.has(root) == has_root(lowered, root) }
  require every root: Text { others.has(root) == has_root(lowered, root) }
  require is_ranked_with_capitals(found, word, written, lowered), is_ranked(others, lowered)
  claim found == others

  prove every root in found { has_root(lowered, root) and root != word }
  prove is_ranked(found, lowered)
}
