// Lists the roots of a word that may have capitals, for both a list and a dictionary. It's taken
// apart in lower case, and also as it's written, since a root or an affix may have a capital of its
// own, as in Bali or kasih-Nya. Such a word may start a sentence, so it's taken apart with only its
// first character lowered too.

part of affixes

// The analyses of each spelling of a word.
type Readings { lowered: List<Analysis>, written: List<Analysis>, first_lowered: List<Analysis> }

// Does the work of both `roots_of`. It's inline so that their proofs know what `analyze` claims.
inline fn roots_of_spellings(word: Str, analyze: fn(Str) -> List<Analysis>) -> List<Text> {
  written = analyze(word)
  lowered_word = unicode.lower_simple(word)
  first_lowered_word = lower_first(word)
  proof first_lowering_is_part_of_lowering(first_lowered_word, word)

  // No spelling is taken apart twice.
  if lowered_word == word { return roots_or_word(written, word) }

  is_repeat = first_lowered_word == word or first_lowered_word == lowered_word
  readings = Readings {
    lowered: analyze(lowered_word),
    written,
    first_lowered: if is_repeat { [] } else { analyze(first_lowered_word) },
  }

  readings.roots(word)
}

// Returns the roots of all three spellings, once each, or the word if there are none.
fn Readings.roots(self, word: Str) -> List<Text> {
  claim @are_roots_or_word(result, word)
  claim @is_ranked_with_capitals(result, word)

  // A root that fits several spellings takes its place from lower case, or else as it's written.
  others = merge_analyses(preferred: @written, others: @first_lowered)
  analyses = merge_analyses(preferred: @lowered, others: others)
  found = roots_or_word(analyses, word)
  proof merging_keeps_ranks(others, @written, @first_lowered)
  proof merging_keeps_ranks(analyses, @lowered, others)
  prove @are_roots_or_word(found, word)
  prove if found.size > 1 {
    every root in found { (fewest_affixes(root, analyses), root) == @rank(root) }
  }

  // A listed root is its own first root, though spelling alone would put izmir before İzmir.
  if found.find(word) is some(at) { [Text(word)] + found[..at] + found[at + 1..] } else { found }
}

fn lower_first(word: Str) -> Text {
  claim has_first_lowered(result, word)

  var letters = word.char_list()
  if letters.first() is some(first) { letters[0] = unicode.lower_char(first) }
  Text.from_chars(letters)
}

// Returns the preferred analyses, and those of the others that have new roots, in the usual order.
// So a root that's in both lists keeps the place that it has in the preferred one.
fn merge_analyses(preferred: [Analysis], others: [Analysis]) -> List<Analysis> {
  claim is_merged(result, preferred, others)
  claim every i in 1..result.size { comes_before(result[i - 1], result[i]) }

  known = Set<Str>.of(preferred.map(analysis => analysis.root[..]))
  in_fixed_order(preferred + others.filter(analysis => not known.has(analysis.root)))
}

// The claims are written in terms of these definitions.

// Whether `text` is `word` with its first character in lower case, and the others as they are.
spec fn has_first_lowered(text: Str, word: Str) -> Bool {
  letters = word.char_list()
  first = letters.first() else return text == ""
  spells([unicode.lower_char(first)] + letters[1..], text)
}

// Whether `found` has the roots of all three spellings and no others, or is the word if there are
// none.
spec fn Readings.are_roots_or_word(self, found: [Text], word: Str) -> Bool {
  if @lowered.is_empty() and @written.is_empty() and @first_lowered.is_empty() {
    found == [word]
  } else {
    every root: Text {
      found.has(root)
        == (has_root(@lowered, root) or has_root(@written, root) or has_root(@first_lowered, root))
    }
  }
}

spec fn has_root(analyses: [Analysis], root: Text) -> Bool {
  any analysis in analyses { analysis.root == root }
}

// Whether no root but the first is the word itself, and the others go by fewest affixes and then by
// spelling.
spec fn Readings.is_ranked_with_capitals(self, found: [Text], word: Str) -> Bool {
  every j in 0..found.size {
    every i in 0..j {
      found[j] != word and (found[i] == word or @rank(found[i]) < @rank(found[j]))
    }
  }
}

// A root's affixes are counted in lower case if it fits that, and failing that as it's written.
spec fn Readings.rank(self, root: Text) -> (Int, Text) {
  if has_root(@lowered, root) { return (fewest_affixes(root, @lowered), root) }
  if has_root(@written, root) { return (fewest_affixes(root, @written), root) }
  (fewest_affixes(root, @first_lowered), root)
}
