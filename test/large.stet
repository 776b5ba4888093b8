// Checks the package at a real size, on the sample grammars, and prints the times that it takes.
// - Round trips: each of many roots, and of a few very long ones, is found in a word built from it.
// - Dictionary size: a word takes about as long among many entries as among a few.
// - Shared spellings: the roots of a word that fits every entry are listed without much more work.
// - Repeated lookups: `roots_of` takes no spelling of a word apart twice.
//
// They're in one script so that they run in turn, and don't disturb each other's times.

import affixes { Dictionary, DictionaryEntry, Grammar, IrregularForm }
import random
import ../demo/indonesian
import ../demo/tagalog
import ./timing { fastest_time, fastest_times }

const root_count = 100_000
const long_word_size = 1_000_000
const few_root_count = 100

// This leaves room for noise. A search that went through the entries would be far slower still.
const slowdown_limit = 5

// A word whose only capital is its first letter is taken apart as it's written and in lower case.
const spellings_with_first_capital = 2

// Taking a word with one spelling apart twice would take 200% as long as its analyses do. This is
// halfway there, to leave room for noise.
const repeated_lookup_limit_percent = 150

type TooSlow = many_entries | shared_spelling | repeated_lookup

TooSlow is Shown {
  fn text(self) -> Text {
    match self {
      :many_entries => "a word takes longer in a larger dictionary"
      :shared_spelling => "listing a word's roots takes far longer than finding them"
      :repeated_lookup => "a word's roots take longer than the analyses of its spellings"
    }
  }
}

type LostRoot { root: Text }

LostRoot is Shown {
  fn text(self) -> Text { "the root that starts with {@root} wasn't found" }
}

fn made_up_roots() -> Set<Text> {
  var rng = random.new(1), roots = Set<Text>()
  while roots.size < root_count {
    var root = ""
    for _ in 0..2 + rng.below(3) {
      root.add("{Char("bdgklmnprst"[rng.below(11)])}{Char("aeiou"[rng.below(5)])}")
    }

    roots.add(root)
  }

  roots
}

// Checks that each word has the root that it's paired with. Prints and returns the time for a word.
fn look_up(
  label: Str,
  words: [(Text, Text)],
  rounds: Int,
  roots_of: fn(Str) -> List<Text>,
) -> Duration {
  total = fastest_time(rounds, () => {
    for (root, word) in words {
      if not roots_of(word).has(root) { fail LostRoot { root: root.first_bytes(40) } }
    }
  })

  Console.print("{label}: {total / words.size} a word")
  total / words.size
}

// Builds a word from each root, and checks that taking it apart finds that root, in capitals too.
fn round_trip(label: Str, grammar: Grammar, affixes: [Text], roots: Set<Text>) {
  words = roots.map(root => (root, grammar.build(root, affixes)))
  _ = look_up(label, words, 1, word => grammar.roots_of(word, roots))

  capitalized = words.map(((root, word)) => (root, word.upper_ascii()))
  _ = look_up("{label}, in capitals", capitalized, 1, word => grammar.roots_of(word, roots))
}

// Returns an entry that has some of everything.
fn full_entry(root: Str) -> DictionaryEntry {
  DictionaryEntry {
    root,
    takes: ["ber-", "meN-", "di-", "-kan", "-i", "-nya"],
    forbidden: [["ber-", "-kan"]],
    irregular: [
      IrregularForm { affixes: ["meN-"], spelling: "nge{root}" },
      IrregularForm { affixes: ["di-", "-kan"], spelling: "di{root}in" },
    ],
  }
}

// Returns the time that a word takes among `roots`. The words are built from `sought`, two with
// irregular forms and one by rule.
fn dictionary_time(label: Str, roots: [Text], sought: [Text], rounds: Int) -> Duration {
  dictionary = Dictionary(indonesian.grammar(), roots.map(root => full_entry(root)))
  choices: List<List<Text>> = [["meN-", "-kan", "-nya"], ["di-", "-kan"], ["di-", "-i"]]
  words = sought.flat_map(root => choices.map(affixes => (root, dictionary.build(root, affixes))))
  look_up(label, words, rounds, word => dictionary.roots_of(word))
}

fn check_round_trips(roots: Set<Text>) {
  round_trip("Indonesian", indonesian.grammar(), ["meN-", "-kan", "-nya"], roots)
  round_trip("Tagalog", tagalog.grammar(), ["-an", "CV-", "-in-"], roots)

  // Each of these looks like an affix or a copy all the way along.
  long_roots = Set.of(["um", "in", "ke", "an", "a-"].map(piece => piece.repeat(long_word_size / 2)))
  round_trip("Indonesian, long", indonesian.grammar(), ["doubled", "ke-an"], long_roots)
  round_trip("Tagalog, long", tagalog.grammar(), ["CV-", "-um-"], long_roots)

  _ = dictionary_time("Dictionary, every root", roots.keys(), roots.keys(), rounds: 1)
  _ = dictionary_time("Dictionary, long", long_roots.keys(), long_roots.keys(), rounds: 1)
}

fn check_dictionary_size(roots: [Text]) {
  few = roots.last_items(few_root_count)
  among_few = dictionary_time("Among a few entries", few, few, rounds: 200)
  among_all = dictionary_time("Among all entries", roots, few, rounds: 200)
  if among_all > among_few * slowdown_limit { fail TooSlow.many_entries }
}

// Gives all of the roots one irregular spelling, so that a word has an analysis for each. They all
// have it with a capital too, so that such a word has as many again.
fn check_shared_spelling(roots: [Text]) {
  irregular: List<IrregularForm> = [
    IrregularForm { affixes: ["meN-"], spelling: "anu" },
    IrregularForm { affixes: ["di-"], spelling: "Anu" },
  ]

  dictionary =
    Dictionary(indonesian.grammar(), roots.map(root => DictionaryEntry { root, irregular }))
  sorted = roots.sorted()

  (finding, listing) = fastest_times(
    rounds: 3,
    first: () => check_answer(dictionary.analyze("anunya").size == roots.size),
    second: () => check_answer(dictionary.roots_of("anunya") == sorted),
  )

  Console.print("One spelling for all: {finding} for the analyses, and {listing} for the roots")
  if listing > finding * slowdown_limit { fail TooSlow.shared_spelling }

  with_capital = fastest_time(1, () => check_answer(dictionary.roots_of("Anunya") == sorted))
  Console.print("One spelling for all, with a capital: {with_capital} for the roots")
  if with_capital > finding * spellings_with_first_capital * slowdown_limit {
    fail TooSlow.shared_spelling
  }
}

// Checks that a word's roots take about as long as the analyses of its spellings, of which the
// first is the word as it's written.
fn compare_with_analyses(
  label: Str,
  spellings: [Text],
  analyze: fn(Str) -> Size,
  roots_of: fn(Str) -> Size,
) {
  words = List<Text>.filled(20, spellings[0])
  (finding, listing) = fastest_times(
    rounds: 500,
    first: () => check_answer(words.all(_ => spellings.sum(word => analyze(word)) == 1)),
    second: () => check_answer(words.all(word => roots_of(word) == 1)),
  )

  Console.print("{label}: {finding} for 20 words' analyses, and {listing} for their roots")
  if listing > finding * repeated_lookup_limit_percent / 100 { fail TooSlow.repeated_lookup }
}

fn check_repeated_lookups() {
  grammar = indonesian.grammar()
  sample = indonesian.dictionary()
  known = Set<Text>.of(["ukur"])
  cases: List<List<Text>> = [["mengukurkannya"], ["Mengukurkannya", "mengukurkannya"]]
  for spellings in cases {
    compare_with_analyses(
      "{spellings[0]}, with a list",
      spellings,
      word => grammar.analyze(word, known).size,
      word => grammar.roots_of(word, known).size,
    )
    compare_with_analyses(
      "{spellings[0]}, with a dictionary",
      spellings,
      word => sample.analyze(word).size,
      word => sample.roots_of(word).size,
    )
  }
}

fn check_answer(is_right: Bool) {
  if not is_right { panic("a timed call gives the right answer") }
}

fn main() {
  roots = made_up_roots()
  check_round_trips(roots)
  check_dictionary_size(roots.keys())
  check_shared_spelling(roots.keys())
  check_repeated_lookups()
}
