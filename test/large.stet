// Runs both sample grammars on a dictionary of real size, and on words far longer than real ones.

import affixes { Grammar }
import random
import ../demo/indonesian
import ../demo/tagalog

const root_count = 100_000
const long_word_size = 1_000_000

type LostRoot { root: Text }

LostRoot is Shown {
  fn text(self) -> Text { "the root that starts with {@root} wasn't found" }
}

fn made_up_roots() -> Set<Text> {
  var rng = random.new(1), roots = Set<Text>()
  while roots.size < root_count {
    var root = ""
    for _ in 0..2 + rng.below(3) {
      root.add("{Char("bdgklmnprst"[rng.below(11)])}{Char("aeiou"[rng.below(5)])}")
    }

    roots.add(root)
  }

  roots
}

// Builds a word from each root, and checks that taking it apart finds that root.
fn round_trip(label: Str, grammar: Grammar, affixes: [Text], roots: Set<Text>) {
  words = roots.map(root => (root, grammar.build(root, affixes)))
  start = Clock.monotonic()
  for (root, word) in words {
    if not grammar.roots_of(word, roots).has(root) { fail LostRoot { root: root.first_bytes(40) } }
  }

  Console.print("{label}: {(Clock.monotonic() - start) / words.size} a word")
}

fn main() {
  roots = made_up_roots()
  round_trip("Indonesian", indonesian.grammar(), ["meN-", "-kan", "-nya"], roots)
  round_trip("Tagalog", tagalog.grammar(), ["-an", "CV-", "-in-"], roots)

  // Each of these looks like an affix or a copy all the way along.
  long_roots = Set.of(["um", "in", "ke", "an", "a-"].map(piece => piece.repeat(long_word_size / 2)))
  round_trip("Indonesian, long", indonesian.grammar(), ["doubled", "ke-an"], long_roots)
  round_trip("Tagalog, long", tagalog.grammar(), ["CV-", "-um-"], long_roots)
}
