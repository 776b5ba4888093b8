// Lists the roots of a word that has capitals. It's taken apart as it's written, as well as in
// lower case, since a root or an affix may have a capital of its own, as in Bali or kasih-Nya.

part of affixes

// Returns the roots of both lists of analyses, once each, or the word if there are none.
fn roots_with_capitals(word: Str, written: [Analysis], lowered: [Analysis]) -> List<Text> {
  claim are_roots_or_word(result, word, written, lowered)
  claim is_ranked_with_capitals(result, word, written, lowered)

  analyses = merge_analyses(written, lowered)
  found = roots_or_word(analyses, word)
  prove are_roots_or_word(found, word, written, lowered)
  proof merging_keeps_ranks(found, analyses, written, lowered)

  // A listed root is its own first root, though spelling alone would put izmir before İzmir.
  if found.find(word) is some(at) { [Text(word)] + found[..at] + found[at + 1..] } else { found }
}

// Returns the lower-case analyses, and the written ones that have other roots, in the usual order.
// So a root that fits both ways keeps the place that it has in lower case.
fn merge_analyses(written: [Analysis], lowered: [Analysis]) -> List<Analysis> {
  claim is_merged(result, written, lowered)
  claim every i in 1..result.size { comes_before(result[i - 1], result[i]) }

  known = Set<Str>.of(lowered.map(analysis => analysis.root[..]))
  in_fixed_order(lowered + written.filter(analysis => not known.has(analysis.root)))
}

// The claims are written in terms of these definitions.

// Whether `text` is `word` with its first character in lower case, and the others as they are.
spec fn has_first_lowered(text: Str, word: Str) -> Bool {
  letters = word.char_list()
  first = letters.first() else return text == ""
  spells([unicode.lower_char(first)] + letters[1..], text)
}

// Whether `found` has the roots of both lists and no others, or is the word if there are none.
spec fn are_roots_or_word(
  found: [Text],
  word: Str,
  written: [Analysis],
  lowered: [Analysis],
) -> Bool {
  if written.is_empty() and lowered.is_empty() {
    found == [word]
  } else {
    every root: Text {
      found.has(root) == (has_root(written, root) or has_root(lowered, root))
    }
  }
}

spec fn has_root(analyses: [Analysis], root: Text) -> Bool {
  any analysis in analyses { analysis.root == root }
}

// Whether no root but the first is the word itself, and the others go by fewest affixes and then by
// spelling. The affixes are counted in lower case, unless a root fits only as the word is written.
spec fn is_ranked_with_capitals(
  found: [Text],
  word: Str,
  written: [Analysis],
  lowered: [Analysis],
) -> Bool {
  every j in 0..found.size {
    every i in 0..j {
      found[j] != word
        and (found[i] == word
          or rank(found[i], written, lowered) < rank(found[j], written, lowered))
    }
  }
}

spec fn rank(root: Text, written: [Analysis], lowered: [Analysis]) -> (Int, Text) {
  (fewest_affixes(root, if has_root(lowered, root) { lowered } else { written }), root)
}
