# affixes

This Stet package builds words from their roots, and finds the roots of words. It's for languages
such as Indonesian and Tagalog, where stripping suffixes does little, because an affix may merge
with the root, sit inside it or repeat part of it. With it, a search for *tulis* (write) can also
find *menuliskan*, and a search for *sulat* can find *sumusulat*.

You declare a language's affixes and their order, and list its roots. To build a word, the package
adds affixes to a root. To take one apart, it removes them again, restores any swallowed letters
and checks what's left against your roots.

## Start here

Add the package to your program with `stet add PATH/TO/THIS/FOLDER local/affixes`. Then save this
example there as example.stet, and run it with `stet run example.stet`. It declares a small grammar,
builds a word with `build`, and finds the roots of other words with `roots_of`.

```stet
import local/affixes { Affix, Form, Grammar, Sounds }

fn main() {
  vowels: List<Text> = ["a", "e", "i", "o", "u"]
  nasal = [
    Form("meng", replaces: "k", beside: vowels),
    Form("men", replaces: "t", beside: vowels),
    Form("meng", beside: vowels),
  ]

  // Layers go from the root outward, and a word has at most one affix from each.
  layers: List<List<Affix>> = [
    [Affix("-em-").infix("em"), Affix("plural").repeat(:whole, "-")],
    [Affix("meN-").prefix_forms(nasal), Affix("ke-an").prefix("ke").suffix("an")],
    [Affix("-kan").suffix("kan")],
  ]

  grammar = Grammar(Sounds("aeiou"), layers, forbidden: [["ke-an", "-kan"]])
  Console.print(grammar.build("tulis", ["meN-", "-kan"]))  // menuliskan

  roots = Set<Text>.of(["gilang", "kukur", "tulis", "ukur"])
  Console.print(grammar.roots_of("menuliskan", roots).join(" "))  // tulis
  Console.print(grammar.roots_of("Mengukur", roots).join(" "))  // kukur ukur
  Console.print(grammar.roots_of("mengunduh", roots).join(" "))  // mengunduh

  for analysis in grammar.analyze("kegemilangan", roots) {
    Console.print("{analysis.root} {analysis.affixes.join(" ")}")  // gilang -em- ke-an
  }
}
```

*Mengukur* could come from two of the roots, so you get both. No root fits *mengunduh*, so it comes
back whole. To see a word's affixes as well as its root, call `analyze`.

The demo is a longer program, with sample grammars of Indonesian and Tagalog that you can copy. Run
it from this folder with `stet run demo/main.stet`.

## Using a grammar

- `build(root, names)` returns the word. It adds the affixes in layer order, however you list them.
  It fails with a `BuildError` if a name is unknown, two affixes share a layer, the combination is
  forbidden, an affix doesn't fit or the root is empty.
- `analyze(word, roots)` returns every analysis of the word, which is a root and a list of affixes
  that build it. An unknown word has none. Those with the fewest affixes come first, and ties go by
  the root and then by the affixes' names. A paired affix counts as one.
- `roots_of(word, roots)` returns just the roots, in that order and once each, or the whole word if
  it's unknown. It looks the word up in lower case too. For a search, use it on both the documents
  and the query.

Text is compared character by character, so normalize your words, roots and affixes in the same way,
as with `unicode.nfc`. Roots and names are ordered by their code points, and not by any language's
alphabet.

### Capitals

Write your roots, affixes and irregular spellings in lower case. Then you needn't lower-case a word
to find its roots, with a list or a dictionary: *Menulis* and *MENULIS* give the roots that
*menulis* does, in the same order. Each character is lowered on its own, as by
`unicode.lower_simple`, so *É* becomes *é*, *İ* becomes *i*, and *Σ* becomes *σ* even at the end of
a word. Accents aren't dropped or normalized.

- An unknown word comes back as you wrote it, capitals and all. For a search to ignore the case of
  those words too, pass what `roots_of` returns through `unicode.lower_simple`.
- `build` and `analyze` match case exactly.
- Only the word is lowered, and not your roots, affixes or irregular spellings. It's also looked up
  as it's written, so with *Bali* listed, *Balinya* gives *Bali*, but *balinya* and *BALINYA* don't.
- A word may start a sentence, so it's looked up with only its first character lowered too. With a
  suffix *-Nya*, *Kasih-Nya* gives *kasih* as *kasih-Nya* does. No other spelling is tried, so
  *KASIH-NYA* doesn't.
- The roots of all three spellings go by fewest affixes and then by spelling. If a root fits
  several, its affixes are counted in lower case, or failing that as the word is written. A word
  that's itself a listed root always comes first.

## Using a dictionary

With a plain list, every root takes every affix by rule. A dictionary says what each root takes, and
where it's irregular. Make it once, from a grammar and a list of entries.

```stet
import local/affixes { Affix, Dictionary, DictionaryEntry, Form, Grammar, IrregularForm, Sounds }

fn main() {
  grammar = Grammar(Sounds("aeiou"), [
    [Affix("-em-").infix("em"), Affix("plural").repeat(:whole, "-")],
    [Affix("meN-").prefix_forms([Form("meng", replaces: "k"), Form("meng")])],
    [Affix("-kan").suffix("kan")],
  ])

  dictionary = Dictionary(grammar, [
    DictionaryEntry { root: "ukur" },
    DictionaryEntry { root: "kukur", takes: ["plural"] },
    DictionaryEntry { root: "gilang", forbidden: [["-em-", "-kan"]] },
    DictionaryEntry {
      root: "tahu",
      irregular: [IrregularForm { affixes: ["meN-"], spelling: "mengetahu" }],
    },
  ])

  Console.print(dictionary.build("tahu", ["meN-", "-kan"]))  // mengetahukan
  Console.print(dictionary.roots_of("mengetahukan").join(" "))  // tahu
  Console.print(dictionary.roots_of("mengukur").join(" "))  // ukur
}
```

Here *kukur* doesn't take meN-, so *mengukur* has only one root. Besides its root, an entry may have
any of these fields:

- `takes` lists the affixes that the root takes. If it's left out, the root takes all of them, and
  if it's empty, none. The root alone is always a word.
- `forbidden` lists combinations that this root may not have, on top of the grammar's.
- `irregular` lists forms that don't follow the rules. Each names one or more affixes, in any order,
  and spells the root with just those.

An irregular form applies when its affixes are exactly the word's innermost ones, with no other
before or between them. If several apply, the one with the most affixes wins. Its spelling stands
for the root and those affixes whole, both halves of a pair included, even where they wouldn't have
fitted. The other affixes are added to it by rule, and the regular spelling is neither built nor
recognized. It never excuses a forbidden combination.

A dictionary has the same three calls as a grammar:

- `build(root, names)` returns the word. It fails with a `BuildError` as a grammar's does, or with a
  `RootError` if the root has no entry, doesn't take an affix or forbids the combination.
- `analyze(word)` and `roots_of(word)` answer as a grammar's do, in the same order. An analysis has
  the entry's root and all of the affixes, including those of an irregular form.

`Dictionary(grammar, entries)` fails with a `DictionaryError`, which has a `root` and a `fault`, if:

- a root is empty, or has two entries;
- an entry names an affix that the grammar lacks, or has an empty forbidden combination;
- an irregular form has no affixes or an empty spelling, has the same affixes as another in its
  entry, or has affixes that couldn't go together on that root.

## Declaring affixes

Start with `Affix(name)` and chain one or more changes. They're made in that order, and all
together or not at all, so a paired affix is just one with two changes.

| Change | Example |
|-|-|
| `.prefix("di")`, `.suffix("kan")` | **di**tulis, tulis**kan** |
| `.prefix_forms(forms)`, `.suffix_forms(forms)` | **men**ulis, baya**ran** |
| `.infix("um")` | tr**um**abaho |
| `.infix("um", :after_first_consonant)` | t**um**rabaho |
| `.repeat(:whole, "-")` | **anak-**anak |
| `.repeat(:consonant_and_vowel)` | **ta**trabaho, **a**aral |
| `.repeat(:first_consonant, "e")` | **le**laki |
| `.repeat(:through_vowel(2), "-")` | **bali-**baligtad |
| `.repeat(:closed_syllable)` | **kal**kalding |

Of a list of forms, the first that fits is used. If none does, the affix doesn't fit that stem.
`Form(text)` fits every stem, and each of these narrows it:

| Option | The form fits if |
|-|-|
| `replaces: "p"` | the stem has these letters at that end. The form swallows them. |
| `beside: ["b", "f"]` | what's left of the stem has one of these at that end. |
| `stems: ["ajar"]` | the whole stem is one of these. |
| `vowel_count: 1` | the whole stem has that many vowels. |

The stem is the root with every earlier change made. `Sounds("aeiou", digraphs: ["ng"])` gives the
vowels, and the consonants that are spelled with several letters. Only infixes and repetitions keep
a digraph together. A form matches letters, so `replaces: "k"` also takes the k of *kh*, unless
`beside` rules that out.

Each `forbidden` combination names affixes that no word may have all of. `Grammar` fails with a
`GrammarError` if two affixes share a name, a digraph has a vowel in it, or a forbidden combination
is empty or names an unknown affix.

## The samples

demo/indonesian.stet and demo/tagalog.stet each have a grammar and a small dictionary, for you to
copy and extend. They aren't full grammars, and they miss some common words, such as *pelajar* and
*berkelanjutan*.

In the Indonesian sample, meN- and di- go outside ber- only with -kan, so *memberlakukan* is *laku*
with one paired affix, `member-kan`. `member-doubled-kan` and `diber-kan` are like it. Use those
names in `build` and in a dictionary's entries, since what an entry says of `ber-` or `-kan` doesn't
cover them. A paired affix counts as one, so with *beres* and *es* listed, *membereskan* gives *es*
and then *beres*.

Tagalog spelling doesn't show a final glottal stop, so the sample knows of one only in the roots
that it lists: *bata*, *laro*, *luto*, *turo* and *upo*. Any other root that ends in a vowel takes
an *h* before a suffix, until you add it to that list or give it an irregular form.

A Tagalog word that keeps its *o* before a suffix also has to be listed, in a form's `stems`, or
given an irregular form. That goes for loanwords such as *kontrolin*, and for some other words too,
such as *kasuotan*. Otherwise the sample builds and recognizes only *kontrulin* and *kasuutan*.

## Limits

- Only the exact joiner is recognized. *anak-anak* comes back whole if it has a non-breaking hyphen
  or an en dash, and so does *menulis* with a soft hyphen inside it. `unicode.nfc` leaves all three
  as they are, so replace or remove them yourself.
- Lowering one character at a time misses some words. *KIZ* doesn't find the root *kız*, and *ΟΔΟΣ*
  doesn't find *οδος*.
- A vowel is one character. So Sundanese *eu* counts as two vowels, and a combining accent as a
  letter of its own, and a repetition or an infix can split them.

## Time and memory

**A grammar from a stranger isn't safe to search with.** A search keeps every way to peel affixes
off the word. It has no cap, and never gives up. Its time and its memory can both multiply with each
layer, or with each change of a single affix, even for a short or unknown word. Forbidding the
combinations doesn't help, since they're only ruled out at the end. All of this goes for a
dictionary too.

| The grammar | The word | Time | Memory |
|-|-|-|-|
| Eleven layers, each of three suffixes that replace any final vowel | *kata* | 5 s | over 1 GB |
| One affix that drops any final vowel nine times, and then adds *an* | *katan* | 0.6 s | 470 MB |
| Twenty-two layers of affixes with no letters, with every pair forbidden | *kata* | 2 s | 740 MB |

A few more layers or changes would fill a machine's memory, and take your program down.

An ordinary grammar is much faster. These figures were measured with the samples:

- Among 100,000 roots, a word took up to about 20 microseconds on average.
- A word of two million letters took under 0.1 s if it had few affixes to peel. But *pengepeng*,
  two million *k* and *anannyalah* took about 0.9 s and 250 MB, and twice as long with capitals.
- A word took about as long in a dictionary of 100,000 entries with irregular forms as in one of
  100. Each entry that shares a spelling with the word's stem is checked, though. With one irregular
  spelling for all 100,000, a word that had it took between 0.1 and 0.2 s.

The time grows in step with each list in a grammar, as long as there are few ways to peel affixes
off the word. `roots_of` takes each different spelling apart once, which takes about as long as
`analyze` does. A word with no capitals has one spelling, a word with only a first capital has two,
and any other has up to three.

## What's proved

A proved rule holds for every input, and not just for those that a test tried. To check the proofs,
run `stet prove` in this folder.

These rules of declaring hold for any sounds, affixes and forbidden combinations:

- What you declare is what's applied. No vowel, digraph, condition, form or change is dropped or
  altered, and each affix is in the layer where you put it.
- A grammar is accepted exactly when no two affixes share a name, no digraph has a vowel, and each
  forbidden combination names one or more affixes, all of them declared. A refusal gives a fault
  that's really there.

These rules of building without a dictionary hold for any grammar, root and affixes:

- Each form, infix and repetition makes the letters described above. A form has to meet all of its
  conditions, and the first that does is used. An infix or a repetition takes the longest digraph
  as one consonant, and never loses a letter of the stem.
- An affix's changes are all made together and all removed together. In particular, a plain prefix
  and suffix that are paired are only removed from a word that has both.
- No built word or analysis has a forbidden combination, two affixes from one layer, or affixes out
  of layer order.
- Given a root that isn't empty, `build` accepts any affixes that may go together and that fit, and
  makes the same word in whatever order you name them. A refusal gives a fault that's really there.

These rules of searching hold for any grammar, word and set of roots:

- Every analysis has one of your roots, and `build` turns it back into exactly the word you gave.
- If `build` can make the word from one of your roots, `analyze` returns that root with those
  affixes, and `roots_of` returns that root.
- `roots_of` returns the roots that `analyze` finds for the word as it's written, in lower case and
  with only its first character lowered, and no others. If there are none, it returns the whole
  word.
- `analyze` and `roots_of` give their answers in the orders above, with none repeated, however you
  listed your roots. A word that's itself a listed root, and isn't empty, has that root first.

These rules of a dictionary hold for any grammar and entries:

- It's refused exactly when it has one of the faults above, and the refusal names a root and a fault
  that its entry really has. Otherwise it has just the entries that you gave.
- `build` makes just the words described above, in whatever order you name the affixes, and a
  refusal gives a fault that's really there. A root alone is always a word, and with just the
  affixes of an irregular form it always has that form's spelling.
- A word's analyses are exactly the roots and affixes that build it with that dictionary.
  `roots_of` gets its answer from `analyze`, just as it does with a list.
- No built word or analysis has an affix that its root doesn't take, or a combination that its entry
  or the grammar forbids.
- Answers come in the orders above, with none repeated, however the entries were listed. A word
  that's itself an entry's root has that root first.
- Entries that have only roots build the same words as the grammar, and give the same analyses and
  roots as a plain list.

These rules of capitals hold with a list or a dictionary:

- Writing a word with capitals never loses a listed root that it has in lower case. An unknown word
  keeps its capitals, though, so *Mengunduh* and *mengunduh* give different answers.
- Starting a sentence never loses a root: a word has every listed root that it has with its first
  character lowered.
- A word that's known in lower case gives the same roots in the same order with capitals, unless
  some root also fits one of its spellings that still has a capital. With *Bali* and *bali* listed,
  *Bali* gives both.
- A known word with no capitals gives just the roots of its own analyses, in their order.

No input makes the package panic, and `Grammar`, `Dictionary`, `build`, `analyze` and `roots_of`
always end.

## Where the proofs stop

- They don't limit time or memory, and say nothing about a call that runs out of memory, as a search
  can (see "Time and memory").
- The letters that a change makes are proved against definitions that share no code with it: the
  `spec fn`s in change.stet, form.stet, infix.stet, repetition.stet and sounds.stet. That those
  match the tables above is tested, on real words and against a slow model on generated grammars.
- Which irregular form applies, and which entries are faulty, are proved in the same way, against
  the `spec fn`s in dictionary.stet and dictionary_words.stet. That those match the words above is
  tested, on real words and against the slow model.
- They take the claims of Stet's own libraries as given, such as how text is split into characters
  and what each character's lower case is.

## What's only tested

To run the tests, use `stet test --scripts` in this folder. Nothing below is proved.

- Tests check the defaults of the arguments that you leave out, such as an infix's place.
- They check the wording of the errors, which digraph a refusal names, and which fault it gives if
  there are several.
- They check that the order of roots and names is that of their code points.
- They check that nothing fits a spelling that has capitals, if your roots, affixes and irregular
  spellings have none.
- They try the sample grammars and dictionaries on a few dozen words, and on made-up ones for
  Tagalog's suffixes and for which affixes go together. The samples haven't been checked against a
  corpus.
- They check how the time grows with a grammar's lists and a dictionary's size, and that `roots_of`
  doesn't repeat a lookup. The figures in "Time and memory" are only measurements.
