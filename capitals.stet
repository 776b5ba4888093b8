// Lists the roots of a word that has capitals. It's taken apart as it's written, as well as in
// lower case, since a root or an affix may have a capital of its own, as in Bali or kasih-Nya.

part of affixes

// Returns the roots of both lists of analyses, once each, or the word if there are none.
fn roots_with_capitals(word: Str, written: [Analysis], lowered: [Analysis]) -> List<Text> {
  claim are_roots_or_word(result, word, written, lowered)
  claim is_ranked_with_capitals(result, word, written, lowered)

  // A root that fits both ways keeps the place that it has in lower case.
  known = Set<Str>.of(lowered.map(analysis => analysis.root[..]))
  extra = written.filter(analysis => not known.has(analysis.root))
  found = roots_or_word(in_fixed_order(lowered + extra), word)

  // A listed root is its own first root, though spelling alone would put izmir before İzmir.
  if found.has(word) { [Text(word)] + found.filter(root => root != word) } else { found }
}

// The claims are written in terms of these definitions.

// Whether `found` has the roots of both lists and no others, or is the word if there are none.
spec fn are_roots_or_word(
  found: [Text],
  word: Str,
  written: [Analysis],
  lowered: [Analysis],
) -> Bool {
  if written.is_empty() and lowered.is_empty() {
    found == [word]
  } else {
    every root: Text {
      found.has(root) == (has_root(written, root) or has_root(lowered, root))
    }
  }
}

spec fn has_root(analyses: [Analysis], root: Text) -> Bool {
  any analysis in analyses { analysis.root == root }
}

// Whether no root but the first is the word itself, and the others go by fewest affixes and then by
// spelling. The affixes are counted in lower case, unless a root fits only as the word is written.
spec fn is_ranked_with_capitals(
  found: [Text],
  word: Str,
  written: [Analysis],
  lowered: [Analysis],
) -> Bool {
  every j in 0..found.size {
    every i in 0..j {
      found[j] != word
        and (found[i] == word
          or rank(found[i], written, lowered) < rank(found[j], written, lowered))
    }
  }
}

spec fn rank(root: Text, written: [Analysis], lowered: [Analysis]) -> (Int, Text) {
  (fewest_affixes(root, if has_root(lowered, root) { lowered } else { written }), root)
}
