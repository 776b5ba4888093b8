// Lists the roots of a word that has capitals. It's taken apart in lower case, and also as it's
// written, since a root or an affix may have a capital of its own, as in Bali or kasih-Nya. Such a
// word may start a sentence, so it's taken apart with only its first character lowered too.

part of affixes

fn lower_first(word: Str) -> Text {
  claim has_first_lowered(result, word)

  var letters = word.char_list()
  if letters.first() is some(first) { letters[0] = unicode.lower_char(first) }
  Text.from_chars(letters)
}

// Returns the roots of all three lists of analyses, once each, or the word if there are none.
fn roots_with_capitals(
  word: Str,
  lowered: [Analysis],
  written: [Analysis],
  first_lowered: [Analysis],
) -> List<Text> {
  claim are_roots_or_word(result, word, lowered, written, first_lowered)
  claim is_ranked_with_capitals(result, word, lowered, written, first_lowered)

  others = merge_analyses(written, first_lowered)
  analyses = merge_analyses(lowered, others)
  found = roots_or_word(analyses, word)
  proof merging_keeps_ranks(others, written, first_lowered)
  proof merging_keeps_ranks(analyses, lowered, others)
  prove are_roots_or_word(found, word, lowered, written, first_lowered)
  prove if found.size > 1 {
    every root in found {
      (fewest_affixes(root, analyses), root) == rank(root, lowered, written, first_lowered)
    }
  }

  // A listed root is its own first root, though spelling alone would put izmir before İzmir.
  if found.find(word) is some(at) { [Text(word)] + found[..at] + found[at + 1..] } else { found }
}

// Returns the preferred analyses, and those of the others that have new roots, in the usual order.
// So a root that's in both lists keeps the place that it has in the preferred one.
fn merge_analyses(preferred: [Analysis], others: [Analysis]) -> List<Analysis> {
  claim is_merged(result, preferred, others)
  claim every i in 1..result.size { comes_before(result[i - 1], result[i]) }

  known = Set<Str>.of(preferred.map(analysis => analysis.root[..]))
  in_fixed_order(preferred + others.filter(analysis => not known.has(analysis.root)))
}

// The claims are written in terms of these definitions.

// Whether `text` is `word` with its first character in lower case, and the others as they are.
spec fn has_first_lowered(text: Str, word: Str) -> Bool {
  letters = word.char_list()
  first = letters.first() else return text == ""
  spells([unicode.lower_char(first)] + letters[1..], text)
}

// Whether `found` has the roots of all three lists and no others, or is the word if there are none.
spec fn are_roots_or_word(
  found: [Text],
  word: Str,
  lowered: [Analysis],
  written: [Analysis],
  first_lowered: [Analysis],
) -> Bool {
  if lowered.is_empty() and written.is_empty() and first_lowered.is_empty() {
    found == [word]
  } else {
    every root: Text {
      found.has(root)
        == (has_root(lowered, root) or has_root(written, root) or has_root(first_lowered, root))
    }
  }
}

spec fn has_root(analyses: [Analysis], root: Text) -> Bool {
  any analysis in analyses { analysis.root == root }
}

// Whether no root but the first is the word itself, and the others go by fewest affixes and then by
// spelling.
spec fn is_ranked_with_capitals(
  found: [Text],
  word: Str,
  lowered: [Analysis],
  written: [Analysis],
  first_lowered: [Analysis],
) -> Bool {
  every j in 0..found.size {
    every i in 0..j {
      found[j] != word
        and (found[i] == word
          or rank(found[i], lowered, written, first_lowered)
            < rank(found[j], lowered, written, first_lowered))
    }
  }
}

// A root's affixes are counted in the first of the three lists that has it.
spec fn rank(
  root: Text,
  lowered: [Analysis],
  written: [Analysis],
  first_lowered: [Analysis],
) -> (Int, Text) {
  if has_root(lowered, root) { return (fewest_affixes(root, lowered), root) }
  (fewest_affixes(root, if has_root(written, root) { written } else { first_lowered }), root)
}
