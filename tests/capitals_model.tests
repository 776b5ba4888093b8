// Compares the roots of words that have capitals with a slow model. Here roots and affixes have
// capitals too, and each affix is a plain prefix or suffix.

import affixes { Affix, Dictionary, DictionaryEntry, Grammar, Sounds }

// The lower-case letter has the higher code point in one pair, and the lower in the other.
table Cased | written: Str | lowered: Str {
  small_a   | "a"          | "a"
  big_a     | "A"          | "a"
  small_y   | "ÿ"          | "ÿ"
  big_y     | "Ÿ"          | "ÿ"
}

type CasedText = List<Cased> where it.size <= 2

// Returns the fewest affixes with which each root makes the word.
fn affix_counts(word: Str, roots: Set<Text>, prefixes: [Text], suffixes: [Text]) -> Map<Text, Int> {
  var counts = Map<Text, Int>()
  for root in roots {
    for front in prefixes + [""] {
      for back in suffixes + [""] {
        if root == "" or "{front}{root}{back}" != word { continue }
        count = [front, back].count(text => text != "")
        counts[root] = min(count, counts.get(root) else count)
      }
    }
  }

  counts
}

fn as_written(letters: [Cased]) -> Text { letters.map(letter => Text(letter.written)).join("") }

test "every short word with capitals has the roots that the model gives it" (
  listed: [CasedText; 8],
  fronts: [CasedText; 3],
  backs: [CasedText; 3],
) {
  roots = Set.of(listed.map(root => as_written(root)))
  prefixes = fronts.map(text => as_written(text))
  suffixes = backs.map(text => as_written(text))
  grammar = Grammar(Sounds("a"), [
    List.filled_by(3, at => Affix("0{at}").prefix(prefixes[at])),
    List.filled_by(3, at => Affix("1{at}").suffix(suffixes[at])),
  ])

  entries = roots.filter(root => root != "").map(root => DictionaryEntry { root })
  dictionary = Dictionary(grammar, entries)

  var words: List<List<Cased>> = [[]]
  for _ in 0..3 {
    words = words.flat_map(letters => Cased.all.map(letter => letters + [letter]))

    for letters in words {
      word = as_written(letters)
      lower = letters.map(letter => Text(letter.lowered)).join("")
      first_lowered = "{letters[0].lowered}{as_written(letters[1..])}"

      // Of the spellings that a root fits, the last of these decides its place.
      var counts = Map<Text, Int>()
      for spelling in [first_lowered, word, lower] {
        for root, count in affix_counts(spelling, roots, prefixes, suffixes) {
          counts[root] = count
        }
      }

      if counts.is_empty() or counts.has(word) { counts[word] = -1 }

      expected = counts.map((root, count) => (count, root)).sorted().map(((_, root)) => root)
      expect grammar.roots_of(word, roots) == expected
      expect dictionary.roots_of(word) == expected
    }
  }
}
