// Runs both sample grammars on a dictionary of real size, and on words far longer than real ones.

import affixes { Dictionary, DictionaryEntry, Grammar, IrregularForm }
import random
import ../demo/indonesian
import ../demo/tagalog

const root_count = 100_000
const long_word_size = 1_000_000
const few_root_count = 100

// This leaves room for noise. A search that went through the entries would be far slower still.
const slowdown_limit = 5

type TooSlow = many_entries | shared_spelling | repeated_spelling

TooSlow is Shown {
  fn text(self) -> Text {
    match self {
      :many_entries => "a word takes longer in a larger dictionary"
      :shared_spelling => "listing a word's roots takes far longer than finding them"
      :repeated_spelling => "a word's roots take longer than the analyses of its spellings"
    }
  }
}

type LostRoot { root: Text }

LostRoot is Shown {
  fn text(self) -> Text { "the root that starts with {@root} wasn't found" }
}

fn made_up_roots() -> Set<Text> {
  var rng = random.new(1), roots = Set<Text>()
  while roots.size < root_count {
    var root = ""
    for _ in 0..2 + rng.below(3) {
      root.add("{Char("bdgklmnprst"[rng.below(11)])}{Char("aeiou"[rng.below(5)])}")
    }

    roots.add(root)
  }

  roots
}

// Builds a word from each root, and checks that taking it apart finds that root, in capitals too.
fn round_trip(label: Str, grammar: Grammar, affixes: [Text], roots: Set<Text>) {
  words = roots.map(root => (root, grammar.build(root, affixes)))
  look_up(label, grammar, words, roots)

  capitalized = words.map(((root, word)) => (root, word.upper_ascii()))
  look_up("{label}, in capitals", grammar, capitalized, roots)
}

fn look_up(label: Str, grammar: Grammar, words: [(Text, Text)], roots: Set<Text>) {
  start = Clock.monotonic()
  for (root, word) in words {
    if not grammar.roots_of(word, roots).has(root) { fail LostRoot { root: root.first_bytes(40) } }
  }

  Console.print("{label}: {(Clock.monotonic() - start) / words.size} a word")
}

// Returns an entry that has some of everything.
fn full_entry(root: Str) -> DictionaryEntry {
  DictionaryEntry {
    root,
    takes: ["ber-", "meN-", "di-", "-kan", "-i", "-nya"],
    forbidden: [["ber-", "-kan"]],
    irregular: [
      IrregularForm { affixes: ["meN-"], spelling: "nge{root}" },
      IrregularForm { affixes: ["di-", "-kan"], spelling: "di{root}in" },
    ],
  }
}

// Returns the time that a word takes among `roots`. The words are built from `sought`, two with
// irregular forms and one by rule. The fastest round counts, so that a busy machine doesn't.
fn dictionary_time(label: Str, roots: [Text], sought: [Text], rounds: Int) -> Duration {
  dictionary = Dictionary(indonesian.grammar(), roots.map(root => full_entry(root)))
  choices: List<List<Text>> = [["meN-", "-kan", "-nya"], ["di-", "-kan"], ["di-", "-i"]]
  words = sought.flat_map(root => choices.map(affixes => (root, dictionary.build(root, affixes))))

  var fastest = 1h
  for _ in 0..rounds {
    start = Clock.monotonic()
    for (root, word) in words {
      if not dictionary.roots_of(word).has(root) { fail LostRoot { root: root.first_bytes(40) } }
    }

    fastest = min(fastest, (Clock.monotonic() - start) / words.size)
  }

  Console.print("{label}: {fastest} a word")
  fastest
}

// Gives all of the roots one irregular spelling, so that a word has an analysis for each. They all
// have it with a capital too, so that such a word has as many again.
fn check_shared_spelling(roots: [Text]) {
  irregular: List<IrregularForm> = [
    IrregularForm { affixes: ["meN-"], spelling: "anu" },
    IrregularForm { affixes: ["di-"], spelling: "Anu" },
  ]

  dictionary =
    Dictionary(indonesian.grammar(), roots.map(root => DictionaryEntry { root, irregular }))

  var finding = 1h, listing = 1h
  for _ in 0..3 {
    start = Clock.monotonic()
    analyses = dictionary.analyze("anunya")
    middle = Clock.monotonic()
    found = dictionary.roots_of("anunya")
    finding = min(finding, middle - start)
    listing = min(listing, Clock.monotonic() - middle)
    if analyses.size != roots.size or found != roots.sorted() { panic("each root fits once") }
  }

  Console.print("One spelling for all: {finding} for the analyses, and {listing} for the roots")
  if listing > finding * slowdown_limit { fail TooSlow.shared_spelling }

  sorted = roots.sorted()
  with_capital = time_of(() => dictionary.roots_of("Anunya") == sorted)
  Console.print("One spelling for all, with a capital: {with_capital} for the roots")
  if with_capital > finding * 2 * slowdown_limit { fail TooSlow.shared_spelling }
}

// Checks that each of a word's spellings is taken apart just once. The first is the word as
// written. The calls take turns and the fastest of each counts, so that a busy machine doesn't.
fn check_spellings(
  label: Str,
  spellings: [Text],
  analyze: fn(Str) -> Size,
  roots_of: fn(Str) -> Size,
) {
  words = List<Text>.filled(20, spellings[0])
  var finding = 1h, listing = 1h
  for _ in 0..500 {
    finding = min(finding, time_of(() => words.all(_ => spellings.sum(word => analyze(word)) == 1)))
    listing = min(listing, time_of(() => words.all(word => roots_of(word) == 1)))
  }

  Console.print("{label}: {finding} for 20 words' analyses, and {listing} for their roots")
  if listing > finding * 3 / 2 { fail TooSlow.repeated_spelling }
}

fn time_of(is_right: fn() -> Bool) -> Duration {
  start = Clock.monotonic()
  if not is_right() { panic("a timed call gives the right answer") }
  Clock.monotonic() - start
}

fn main() {
  roots = made_up_roots()
  round_trip("Indonesian", indonesian.grammar(), ["meN-", "-kan", "-nya"], roots)
  round_trip("Tagalog", tagalog.grammar(), ["-an", "CV-", "-in-"], roots)

  // Each of these looks like an affix or a copy all the way along.
  long_roots = Set.of(["um", "in", "ke", "an", "a-"].map(piece => piece.repeat(long_word_size / 2)))
  round_trip("Indonesian, long", indonesian.grammar(), ["doubled", "ke-an"], long_roots)
  round_trip("Tagalog, long", tagalog.grammar(), ["CV-", "-um-"], long_roots)

  listed = roots.keys()
  _ = dictionary_time("Dictionary, every root", listed, listed, rounds: 1)
  _ = dictionary_time("Dictionary, long", long_roots.keys(), long_roots.keys(), rounds: 1)

  few = listed.last_items(few_root_count)
  among_few = dictionary_time("Among a few entries", few, few, rounds: 200)
  among_all = dictionary_time("Among all entries", listed, few, rounds: 200)
  if among_all > among_few * slowdown_limit { fail TooSlow.many_entries }

  check_shared_spelling(listed)

  grammar = indonesian.grammar()
  sample = indonesian.dictionary()
  known = Set<Text>.of(["ukur"])
  cases: List<List<Text>> = [["mengukurkannya"], ["Mengukurkannya", "mengukurkannya"]]
  for spellings in cases {
    check_spellings(
      "{spellings[0]}, with a list",
      spellings,
      word => grammar.analyze(word, known).size,
      word => grammar.roots_of(word, known).size,
    )
    check_spellings(
      "{spellings[0]}, with a dictionary",
      spellings,
      word => sample.analyze(word).size,
      word => sample.roots_of(word).size,
    )
  }
}
