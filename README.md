# affixes

A Stet package that builds and takes apart words in languages such as Indonesian and Tagalog, where
affixes merge with the root, sit inside it or repeat part of it. You declare the affixes and their
order. It adds them to roots, and for searching it removes them again, restores swallowed letters
and checks what's left against your roots.

## Start here

Add it to your program with `stet add PATH/TO/THIS/FOLDER local/affixes`.

```stet
import local/affixes { Affix, Form, Grammar, Sounds }

fn main() {
  vowels: List<Text> = ["a", "e", "i", "o", "u"]
  nasal = [
    Form("meng", replaces: "k", beside: vowels),
    Form("men", replaces: "t", beside: vowels),
    Form("meng", beside: vowels),
  ]

  // Layers go from the root outward, and a word has at most one affix from each.
  layers: List<List<Affix>> = [
    [Affix("-em-").infix("em"), Affix("plural").repeat(:whole, "-")],
    [Affix("meN-").prefix_forms(nasal), Affix("ke-an").prefix("ke").suffix("an")],
    [Affix("-kan").suffix("kan")],
  ]

  grammar = Grammar(Sounds("aeiou"), layers, forbidden: [["ke-an", "-kan"]])
  Console.print(grammar.build("tulis", ["meN-", "-kan"]))  // menuliskan

  roots = Set<Text>.of(["gilang", "kukur", "ukur"])
  for analysis in grammar.analyze("kegemilangan", roots) {
    Console.print("{analysis.root} {analysis.affixes.join(" ")}")  // gilang -em- ke-an
  }

  Console.print(grammar.roots_of("mengukur", roots).join(" "))  // kukur ukur
  Console.print(grammar.roots_of("mengunduh", roots).join(" "))  // mengunduh
}
```

demo/main.stet is a longer program. Its grammars, demo/indonesian.stet and demo/tagalog.stet, are
samples to copy and extend.

## Using a grammar

| Call | What it gives |
|-|-|
| `build(root, names)` | The word. The affixes are added in layer order, however you list them. It fails with a `BuildError` if a name is unknown, two share a layer, the combination is forbidden, one doesn't fit or the root is empty. |
| `analyze(word, roots)` | Every root and list of affixes that builds the word, or an empty list. Those with the fewest affixes come first, and ties go by the root and then by the affixes' names. |
| `roots_of(word, roots)` | Just the roots, in that order and once each, or the whole word if it's unknown. Use it on both the documents and the query. |

Text is compared character by character, so lower-case and normalize your words, roots and affixes
in the same way, as with `unicode.lower` and `unicode.nfc`.

## Declaring affixes

Start with `Affix(name)` and chain one or more changes. They're made in that order, and all
together or not at all, so a paired affix is just one with two changes.

| Change | Example |
|-|-|
| `.prefix("di")`, `.suffix("kan")` | **di**tulis, tulis**kan** |
| `.prefix_forms(forms)`, `.suffix_forms(forms)` | **men**ulis, baya**ran** |
| `.infix("um")` | tr**um**abaho |
| `.infix("um", :after_first_consonant)` | t**um**rabaho |
| `.repeat(:whole, "-")` | **anak-**anak |
| `.repeat(:consonant_and_vowel)` | **ta**trabaho, **a**aral |
| `.repeat(:first_consonant, "e")` | **le**laki |
| `.repeat(:through_vowel(2), "-")` | **bali-**baligtad |
| `.repeat(:closed_syllable)` | **kal**kalding |

Of a list of forms, the first that fits is used. If none does, the affix doesn't fit that stem.
`Form(text)` fits every stem, and each of these narrows it:

| Option | The form fits if |
|-|-|
| `replaces: "p"` | the stem has these letters at that end. The form swallows them. |
| `beside: ["b", "f"]` | what's left of the stem has one of these at that end. |
| `stems: ["ajar"]` | the whole stem is one of these. |
| `vowel_count: 1` | the whole stem has that many vowels. |

The stem is the root with every earlier change made. `Sounds("aeiou", digraphs: ["ng"])` gives the
vowels, and the consonants that are spelled with several letters. Only infixes and repetitions keep
a digraph together. A form matches letters, so `replaces: "k"` also takes the k of *kh*, unless
`beside` rules that out. Each `forbidden` combination names affixes that no word may have all of.

## What's proved

Declaring, for any sounds, affixes and forbidden combinations:

- What you declare is what's applied. No vowel, digraph, condition, form or change is dropped or
  altered, and each affix is in the layer where you put it.
- A grammar is accepted exactly when no two affixes share a name, no digraph has a vowel, and each
  forbidden combination names one or more affixes, all of them declared. A refusal gives a fault
  that's really there.

Building, for any grammar, root and affixes:

- Each form, infix and repetition makes the letters described above. A form has to meet all of its
  conditions, and the first that does is used. An infix or a repetition takes the longest digraph
  as one consonant, and never loses a letter of the stem.
- An affix's changes are all made together and all removed together. In particular, a plain prefix
  and suffix that are paired are only removed from a word that has both.
- No built word or analysis has a forbidden combination, two affixes from one layer, or affixes out
  of layer order.
- Given a root that isn't empty, `build` accepts any affixes that may go together and that fit, and
  makes the same word in whatever order you name them. A refusal gives a fault that's really there.

Searching, for any grammar, word and set of roots:

- Every analysis has one of your roots, and `build` turns it back into exactly the word you gave.
- If `build` can make the word from one of your roots, `analyze` returns that root with those
  affixes, and `roots_of` returns that root.
- `roots_of` returns the roots of the analyses and no others, or the whole word if there are none.
- Both calls give their answers in the order above, with none repeated, and the order in which you
  listed your roots makes no difference. A listed root that isn't empty is its own first root.

No input makes the package panic, and `Grammar`, `build`, `analyze` and `roots_of` always end.

## Where the proofs stop

- They don't limit time or memory, and say nothing about a call that runs out of memory.
- The letters that a change makes are proved against definitions that share no code with it: the
  `spec fn`s in change.stet, form.stet, infix.stet, repetition.stet and sounds.stet. That those
  match the tables above is tested, on real words and against a slow model on generated grammars.
- They take the claims of Stet's own libraries as given, such as how text is split into characters.

## What's only tested

- The defaults of the arguments that you leave out, such as an infix's place.
- The wording of the errors, and which digraph a refusal names.
- That the order of roots and names is that of their code points.
- The sample grammars, on a few dozen words. They haven't been checked against a corpus, and they
  miss some common words, such as *pelajar* and *berkelanjutan*.
- Speed. With the sample grammars and 100,000 roots, a word took up to 20 microseconds on average,
  and one of two million letters up to about 0.1 s. The time grows in step with each list in a
  grammar, as long as there are few ways to peel affixes off the word.

Layers whose affixes look alike, or add no letters, multiply those ways, even for a short or unknown
word. Twenty layers of the same suffix took 0.4 s on a word that repeats it. Ten layers, each of
three suffixes that replace any final vowel, took about as long on a word of four letters.
