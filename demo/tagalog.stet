// Some common affixes of Tagalog. It's a sample to start from, and not a full grammar.

import affixes { Affix, Dictionary, DictionaryEntry, Form, Grammar, IrregularForm, Sounds }

const vowels: List<Text> = ["a", "e", "i", "o", "u"]

const consonants: List<Text> = [
  "b", "c", "d", "f", "g", "h", "j", "k", "l", "m", "n", "ñ", "ng", "p", "q", "r", "s", "t", "v",
  "w", "x", "y", "z",
]

// Spelling doesn't show a final glottal stop, so the roots that have one are listed.
const ends_in_stop: List<Text> = ["bata", "laro", "luto", "turo", "upo"]

// The N of maN- and paN-, which replaces a root's first consonant with a nasal like it.
fn nasal() -> List<Form> {
  [
    Form("m", replaces: "b"),
    Form("m", replaces: "p"),
    Form("n", replaces: "s"),
    Form("n", replaces: "t"),
    Form("ng", replaces: "k"),
    Form("ng", beside: vowels),
  ]
}

// The forms of -in or -an. A final d becomes r, and a final vowel takes an h unless a glottal stop
// follows it. An o becomes u at the end of the root, or before its one final consonant.
fn ending(text: Str) -> List<Form> {
  // These come first, so that a root such as loob keeps its second o.
  var forms: List<Form> = [
    Form("r{text}", replaces: "d", beside: ["oo"]),
    Form(text, beside: consonants.map(last => "oo{last}")),
  ]

  for last in consonants {
    spelled = if last == "d" { "r" } else { last }
    forms.push(Form("u{spelled}{text}", replaces: "o{last}"))
  }

  forms + [
    Form("u{text}", replaces: "o", stems: ends_in_stop),
    Form(text, stems: ends_in_stop),
    Form("uh{text}", replaces: "o"),
    Form("r{text}", replaces: "d"),
    Form("h{text}", beside: vowels),
    Form(text),
  ]
}

// A hyphen parts mag- or nag- from a vowel.
fn hyphenated(text: Str) -> List<Form> { [Form("{text}-", beside: vowels), Form(text)] }

pub fn grammar() -> Grammar {
  layers: List<List<Affix>> = [
    [
      Affix("-in").suffix_forms(ending("in")),
      Affix("-an").suffix_forms(ending("an")),
      Affix("ka-an").suffix_forms(ending("an")).prefix("ka"),
    ],
    [
      Affix("CV-").repeat(:consonant_and_vowel),
      Affix("maN-").prefix_forms(nasal()).prefix("ma"),
      // The copy has the nasal in it, as in ma-mi-mili, so it's made between the two steps.
      Affix("maN-CV-").prefix_forms(nasal()).repeat(:consonant_and_vowel).prefix("ma"),
      Affix("paN-").prefix_forms(nasal()).prefix("pa"),
    ],
    [
      Affix("-um-").infix("um"),
      Affix("-in-").infix("in"),
      Affix("mag-").prefix_forms(hyphenated("mag")),
      Affix("nag-").prefix_forms(hyphenated("nag")),
    ],
    [Affix("i-").prefix("i")],
  ]

  // A verb has one voice, and -in- takes the place of -in.
  var forbidden: List<List<Text>> = [["-in-", "-in"], ["i-", "-in"], ["i-", "-an"]]
  for actor in ["-um-", "maN-", "maN-CV-", "mag-", "nag-"] {
    for other in ["-in", "i-"] { forbidden.push([actor, other]) }
  }

  // Unlike mag-, as in magsulatan, -um- never goes with -an.
  forbidden.push(["-um-", "-an"])

  // The affixes of one layer already exclude each other, but maN- is in an earlier one than these.
  for actor in ["maN-", "maN-CV-"] {
    for other in ["-um-", "-in-", "mag-", "nag-"] { forbidden.push([actor, other]) }
  }

  Grammar(Sounds("aeiou", digraphs: ["ng"]), layers, forbidden)
}

// A few roots, to show what an entry can say.
pub fn dictionary() -> Dictionary {
  Dictionary(grammar(), [
    DictionaryEntry { root: "at", takes: [] },
    DictionaryEntry {
      root: "bili",
      irregular: [
        IrregularForm { affixes: ["-in"], spelling: "bilhin" },
        IrregularForm { affixes: ["-an"], spelling: "bilhan" },
      ],
    },
    DictionaryEntry {
      root: "dating",
      irregular: [IrregularForm { affixes: ["CV-"], spelling: "darating" }],
    },
    DictionaryEntry {
      root: "gamit",
      irregular: [IrregularForm { affixes: ["maN-"], spelling: "manggamit" }],
    },
    DictionaryEntry { root: "sulat" },
  ])
}
