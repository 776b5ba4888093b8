# affixes

A Stet package that builds and takes apart words in languages such as Indonesian and Tagalog, where
affixes merge with the root, sit inside it or repeat part of it. You declare the affixes and their
order. It adds them to roots, and for searching it removes them again, restores swallowed letters
and checks what's left against your roots.

## Start here

Add it to your program with `stet add PATH/TO/THIS/FOLDER local/affixes`.

```stet
import local/affixes { Affix, Form, Grammar, Sounds }

fn main() {
  vowels: List<Text> = ["a", "e", "i", "o", "u"]
  nasal = [
    Form("meng", replaces: "k", beside: vowels),
    Form("men", replaces: "t", beside: vowels),
    Form("meng", beside: vowels),
  ]

  // Layers go from the root outward, and a word has at most one affix from each.
  layers: List<List<Affix>> = [
    [Affix("-em-").infix("em"), Affix("plural").repeat(:whole, "-")],
    [Affix("meN-").prefix_forms(nasal), Affix("ke-an").prefix("ke").suffix("an")],
    [Affix("-kan").suffix("kan")],
  ]

  grammar = Grammar(Sounds("aeiou"), layers, forbidden: [["ke-an", "-kan"]])
  Console.print(grammar.build("tulis", ["meN-", "-kan"]))  // menuliskan

  roots = Set<Text>.of(["gilang", "kukur", "ukur"])
  for analysis in grammar.analyze("kegemilangan", roots) {
    Console.print("{analysis.root} {analysis.affixes.join(" ")}")  // gilang -em- ke-an
  }

  Console.print(grammar.roots_of("mengukur", roots).join(" "))  // kukur ukur
  Console.print(grammar.roots_of("Mengukur", roots).join(" "))  // kukur ukur
  Console.print(grammar.roots_of("mengunduh", roots).join(" "))  // mengunduh
}
```

demo/main.stet is a longer program. Its grammars, demo/indonesian.stet and demo/tagalog.stet, are
samples to copy and extend, and each has a small dictionary.

In the Indonesian sample, meN- and di- go outside ber- only with -kan, so *memberlakukan* is *laku*
with one paired affix, `member-kan`. `member-doubled-kan` and `diber-kan` are like it. Use those
names in `build` and in a dictionary's entries, since what an entry says of `ber-` or `-kan` doesn't
cover them. A paired affix counts as one, so with *beres* and *es* listed, *membereskan* gives es and
then beres.

Tagalog spelling doesn't show a final glottal stop, so the sample knows of one only in the roots
that it lists: *bata*, *laro*, *luto*, *turo* and *upo*. Any other root that ends in a vowel takes
an *h* before a suffix, until you add it to that list or give it an irregular form. Loanwords that
keep their *o*, like *kontrolin*, also have to be listed, in a form's `stems`, or given an irregular
form. Otherwise the sample builds and recognizes only *kontrulin*.

## Using a grammar

| Call | What it gives |
|-|-|
| `build(root, names)` | The word. The affixes are added in layer order, however you list them. It fails with a `BuildError` if a name is unknown, two share a layer, the combination is forbidden, one doesn't fit or the root is empty. |
| `analyze(word, roots)` | Every root and list of affixes that builds the word, or an empty list. Those with the fewest affixes come first, and ties go by the root and then by the affixes' names. |
| `roots_of(word, roots)` | Just the roots, in that order and once each, or the whole word if it's unknown. It looks the word up in lower case too. Use it on both the documents and the query. |

Text is compared character by character, so normalize your words, roots and affixes in the same way,
as with `unicode.nfc`. Roots and names are ordered by their code points, and not by any language's
alphabet.

### Time and memory

**A grammar from a stranger isn't safe to search with.** A search keeps every way to peel affixes
off the word, and has no cap. Its time and its memory can both multiply with each layer, or with
each change of a single affix, even for a short or unknown word. Forbidding the combinations doesn't
help, since they're only ruled out at the end. All of this goes for a dictionary too.

| The grammar | The word | Time | Memory |
|-|-|-|-|
| Eleven layers, each of three suffixes that replace any final vowel | *kata* | 5 s | over 1 GB |
| One affix that drops any final vowel nine times, and then adds *an* | *katan* | 0.6 s | 470 MB |
| Twenty-two layers of affixes with no letters, with every pair forbidden | *kata* | 2 s | 740 MB |

A few more layers or changes would fill a machine's memory, and take your program down.

### Capitals

Write your roots, affixes and irregular spellings in lower case. Then you needn't lower-case a word
to find its roots, with a list or a dictionary: *Menulis* and *MENULIS* give the roots that
*menulis* does, in the same order. Each character is lowered on its own, as by
`unicode.lower_simple`, so *É* becomes *é*, *İ* becomes *i*, and *Σ* becomes *σ* even at the end of
a word. Accents aren't dropped or normalized.

- An unknown word comes back as you wrote it, capitals and all. For a search to ignore the case of
  those words too, pass what `roots_of` returns through `unicode.lower_simple`.
- `build` and `analyze` match case exactly.
- Only the word is lowered, and not your roots, affixes or irregular spellings. It's also looked up
  as it's written, so with *Bali* listed, *Balinya* gives *Bali*, but *balinya* and *BALINYA* don't.
- A word may start a sentence, so it's looked up with only its first character lowered too. With a
  suffix *-Nya*, *Kasih-Nya* gives *kasih* as *kasih-Nya* does, but *KASIH-NYA* doesn't.
- The roots of all three spellings go by fewest affixes and then by spelling. If a root fits
  several, its affixes are counted in lower case, or failing that as the word is written. A word
  that's itself a listed root always comes first.

## Using a dictionary

With a plain list, every root takes every affix by rule. A dictionary says what each root takes, and
where it's irregular. Make it once, from a grammar such as the one above and a list of entries.

```stet
import local/affixes { Dictionary, DictionaryEntry, Grammar, IrregularForm }

fn show_dictionary(grammar: Grammar) {
  dictionary = Dictionary(grammar, [
    DictionaryEntry { root: "ukur" },
    DictionaryEntry { root: "kukur", takes: ["plural"] },
    DictionaryEntry { root: "gilang", forbidden: [["-em-", "-kan"]] },
    DictionaryEntry {
      root: "tahu",
      irregular: [IrregularForm { affixes: ["meN-"], spelling: "mengetahu" }],
    },
  ])

  Console.print(dictionary.build("tahu", ["meN-", "-kan"]))  // mengetahukan
  Console.print(dictionary.roots_of("mengetahukan").join(" "))  // tahu
  Console.print(dictionary.roots_of("mengukur").join(" "))  // ukur
}
```

| Besides its root, an entry may have | Which gives |
|-|-|
| `takes` | The affixes that the root takes. If it's left out it takes all, and if it's empty, none. The root alone is always a word. |
| `forbidden` | Combinations that this root may not have, on top of the grammar's. |
| `irregular` | Forms that each name one or more affixes, in any order, and spell the root with just those. |

An irregular form applies when its affixes are exactly the word's innermost ones, with no other
before or between them. If several apply, the one with the most affixes wins. Its spelling stands
for the root and those affixes whole, both halves of a pair included, even where they wouldn't have
fitted. The other affixes are added to it by rule, and the regular spelling is neither built nor
recognized. It never excuses a forbidden combination.

| Call | What it gives |
|-|-|
| `Dictionary(grammar, entries)` | The dictionary. It fails with a `DictionaryError`, which has a `root` and a `fault`, for the faults below. |
| `build(root, names)` | The word. It fails with a `BuildError` as a grammar's does, or with a `RootError` if the root has no entry, doesn't take an affix or forbids the combination. |
| `analyze(word)`, `roots_of(word)` | What a grammar's do, in the same order. An analysis has the entry's root and all of the affixes, including those of an irregular form. |

A dictionary is refused if:

- a root is empty, or has two entries;
- an entry names an affix that the grammar lacks, or has an empty forbidden combination;
- an irregular form has no affixes or an empty spelling, has the same affixes as another in its
  entry, or has affixes that couldn't go together on that root.

## Declaring affixes

Start with `Affix(name)` and chain one or more changes. They're made in that order, and all
together or not at all, so a paired affix is just one with two changes.

| Change | Example |
|-|-|
| `.prefix("di")`, `.suffix("kan")` | **di**tulis, tulis**kan** |
| `.prefix_forms(forms)`, `.suffix_forms(forms)` | **men**ulis, baya**ran** |
| `.infix("um")` | tr**um**abaho |
| `.infix("um", :after_first_consonant)` | t**um**rabaho |
| `.repeat(:whole, "-")` | **anak-**anak |
| `.repeat(:consonant_and_vowel)` | **ta**trabaho, **a**aral |
| `.repeat(:first_consonant, "e")` | **le**laki |
| `.repeat(:through_vowel(2), "-")` | **bali-**baligtad |
| `.repeat(:closed_syllable)` | **kal**kalding |

Of a list of forms, the first that fits is used. If none does, the affix doesn't fit that stem.
`Form(text)` fits every stem, and each of these narrows it:

| Option | The form fits if |
|-|-|
| `replaces: "p"` | the stem has these letters at that end. The form swallows them. |
| `beside: ["b", "f"]` | what's left of the stem has one of these at that end. |
| `stems: ["ajar"]` | the whole stem is one of these. |
| `vowel_count: 1` | the whole stem has that many vowels. |

The stem is the root with every earlier change made. `Sounds("aeiou", digraphs: ["ng"])` gives the
vowels, and the consonants that are spelled with several letters. Only infixes and repetitions keep
a digraph together. A form matches letters, so `replaces: "k"` also takes the k of *kh*, unless
`beside` rules that out. Each `forbidden` combination names affixes that no word may have all of.

A vowel is one character. So Sundanese *eu* counts as two vowels, and a combining accent as a letter
of its own, and a repetition or an infix can split them.

## What's proved

Declaring, for any sounds, affixes and forbidden combinations:

- What you declare is what's applied. No vowel, digraph, condition, form or change is dropped or
  altered, and each affix is in the layer where you put it.
- A grammar is accepted exactly when no two affixes share a name, no digraph has a vowel, and each
  forbidden combination names one or more affixes, all of them declared. A refusal gives a fault
  that's really there.

Building without a dictionary, for any grammar, root and affixes:

- Each form, infix and repetition makes the letters described above. A form has to meet all of its
  conditions, and the first that does is used. An infix or a repetition takes the longest digraph
  as one consonant, and never loses a letter of the stem.
- An affix's changes are all made together and all removed together. In particular, a plain prefix
  and suffix that are paired are only removed from a word that has both.
- No built word or analysis has a forbidden combination, two affixes from one layer, or affixes out
  of layer order.
- Given a root that isn't empty, `build` accepts any affixes that may go together and that fit, and
  makes the same word in whatever order you name them. A refusal gives a fault that's really there.

Searching, for any grammar, word and set of roots:

- Every analysis has one of your roots, and `build` turns it back into exactly the word you gave.
- If `build` can make the word from one of your roots, `analyze` returns that root with those
  affixes, and `roots_of` returns that root.
- `roots_of` returns the roots that `analyze` finds for the word as it's written, in lower case and
  with only its first character lowered, and no others. If there are none, it returns the whole
  word.
- `analyze` and `roots_of` give their answers in the orders above, with none repeated, however you
  listed your roots. A word that's itself a listed root, and isn't empty, has that root first.

With a dictionary, for any grammar and entries:

- It's refused exactly when it has one of the faults above, and the refusal names a root and a fault
  that its entry really has. Otherwise it has just the entries that you gave.
- `build` makes just the words described above, in whatever order you name the affixes, and a
  refusal gives a fault that's really there. A root alone is always a word, and with just the
  affixes of an irregular form it always has that form's spelling.
- A word's analyses are exactly the roots and affixes that build it with that dictionary.
  `roots_of` gets its answer from `analyze`, just as it does with a list.
- No built word or analysis has an affix that its root doesn't take, or a combination that its entry
  or the grammar forbids.
- Answers come in the orders above, with none repeated, however the entries were listed.
- Entries that have only roots build the same words as the grammar, and give the same analyses and
  roots as a plain list.

Capitals, with a list or a dictionary:

- Writing a word with capitals never loses a listed root that it has in lower case. An unknown word
  keeps its capitals, though, so *Mengunduh* and *mengunduh* give different answers.
- Starting a sentence never loses a root: a word has every listed root that it has with its first
  character lowered.
- A word that's known in lower case gives the same roots in the same order with capitals, unless
  some root also fits one of its spellings that still has a capital. With *Bali* and *bali* listed,
  *Bali* gives both.
- A known word with no capitals gives just the roots of its own analyses, in their order.

No input makes the package panic, and `Grammar`, `Dictionary`, `build`, `analyze` and `roots_of`
always end.

## Where the proofs stop

- They don't limit time or memory, and say nothing about a call that runs out of memory, as a search
  can (see "Time and memory").
- The letters that a change makes are proved against definitions that share no code with it: the
  `spec fn`s in change.stet, form.stet, infix.stet, repetition.stet and sounds.stet. That those
  match the tables above is tested, on real words and against a slow model on generated grammars.
- Which irregular form applies, and which entries are faulty, are proved in the same way, against
  the `spec fn`s in dictionary.stet and dictionary_words.stet. That those match the words above is
  tested, on real words and against the slow model.
- They take the claims of Stet's own libraries as given, such as how text is split into characters
  and what each character's lower case is.

## What's only tested

- The defaults of the arguments that you leave out, such as an infix's place.
- The wording of the errors, which digraph a refusal names, and which fault it gives if there are
  several.
- That the order of roots and names is that of their code points.
- That nothing fits a spelling that has capitals, if your roots, affixes and irregular spellings
  have none.
- The sample grammars and dictionaries, on a few dozen words, and on made-up ones for Tagalog's
  suffixes and for which affixes go together. They haven't been checked against a corpus, and they
  miss some common words, such as *pelajar* and *berkelanjutan*.
- Speed. With the sample grammars and 100,000 roots, a word took up to 20 microseconds on average.
  One of two million letters took under 0.1 s with few affixes to peel, but *pengepeng*, two million
  *k* and *anannyalah* took about 0.9 s and 250 MB, and twice as long with capitals. The time grows
  in step with each list in a grammar, as long as there are few ways to peel affixes off the word.
- A dictionary's speed. A word took about as long among 100,000 entries with irregular forms as
  among 100. Each entry that shares a spelling with the word's stem is checked, though, so with one
  irregular spelling for all 100,000, a word that had it took up to about 0.1 s.
- The speed of `roots_of` with capitals. Each different spelling is taken apart once. So a word with
  no capitals is taken apart once, one with only a first capital twice, and any other up to three
  times.
