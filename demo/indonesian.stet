// The common affixes of Indonesian. It's a sample to start from, and not a full grammar.

import affixes { Affix, Dictionary, DictionaryEntry, Form, Grammar, IrregularForm, Sounds }

const vowels: List<Text> = ["a", "e", "i", "o", "u"]

// The forms in which a nasal becomes part of the root. It swallows a k, p, s or t unless that
// begins a cluster, and gives a root of one syllable another.
fn merged_nasal(start: Str) -> List<Form> {
  [
    Form("{start}nge", vowel_count: 1),
    Form("{start}ng", replaces: "k", beside: vowels),
    Form("{start}m", replaces: "p", beside: vowels),
    Form("{start}ny", replaces: "s", beside: vowels),
    Form("{start}n", replaces: "t", beside: vowels),
  ]
}

// The forms of meN- or peN-, where `start` is "me" or "pe". The N stands for a nasal that suits the
// root's first sound.
fn nasal(start: Str) -> List<Form> {
  // punya keeps the p that the rule would swallow, so it's mempunyai and not memunyai.
  [Form("{start}m", stems: ["punya"])] + merged_nasal(start) + [
    Form("{start}ng", beside: vowels + ["g", "h", "k"]),
    Form("{start}m", beside: ["b", "f", "p", "v"]),
    Form("{start}n", beside: ["c", "d", "j", "s", "t", "z"]),
    Form(start),
  ]
}

// A nasal that has become part of the root is doubled with it, as in me-nari-nari, and any other
// isn't, as in mem-baca-baca.
fn doubled_with_nasal(take affix: Affix, start: Str) -> Affix {
  affix.prefix_forms(merged_nasal("") + [Form("")]).repeat(:whole, "-").prefix_forms(nasal(start))
}

// The forms of ber- or per-, where `start` is "be" or "pe".
fn with_r(start: Str) -> List<Form> {
  [Form("{start}l", stems: ["ajar"]), Form(start, beside: ["r", "kerja"]), Form("{start}r")]
}

fn ber(name: Str) -> Affix { Affix(name).prefix_forms(with_r("be")) }

// The layers and the forbidden combinations are both made from the groups below. Add a new affix to
// the group that it behaves like, and it gets that group's layer and rules. If it has the nasal of
// meN- or peN-, name it in `with_nasal` too. A rule that names one affix covers only that one.

const repetitions: List<Affix> = [
  Affix("doubled").repeat(:whole, "-"),
  Affix("Ce-").repeat(:first_consonant, "e"),
]

// These make a noun for who or what does something.
const doer_prefixes: List<Affix> = [
  Affix("peN-").prefix_forms(nasal("pe")),
  doubled_with_nasal(Affix("peN-doubled"), "pe"),
]

// The prefixes that a voice or a noun's pair may go outside, unless a rule says otherwise.
const inner_prefixes: List<Affix> = [ber("ber-")] + doer_prefixes + [
  Affix("ter-").prefix_forms([Form("te", beside: ["r"]), Form("ter")]),
  Affix("se-").prefix("se"),
]

// These make a verb active or passive.
const plain_voices: List<Affix> = [
  Affix("meN-").prefix_forms(nasal("me")),
  doubled_with_nasal(Affix("meN-doubled"), "me"),
  Affix("di-").prefix("di"),
]

// The p of per- is never swallowed, so these aren't just meN- and di- before it.
const voices_with_per: List<Affix> = [
  Affix("memper-").prefix_forms(with_r("pe")).prefix("mem"),
  Affix("diper-").prefix_forms(with_r("pe")).prefix("di"),
]

// meN- and di- go outside ber- only with -kan, so the three are added together.
const voices_with_ber: List<Affix> = [
  ber("member-kan").prefix_forms(nasal("me")).suffix("kan"),
  doubled_with_nasal(ber("member-doubled-kan"), "me").suffix("kan"),
  ber("diber-kan").prefix("di").suffix("kan"),
]

// These make a noun with a prefix and -an together.
const noun_pairs: List<Affix> = [
  Affix("ke-an").prefix("ke").suffix("an"),
  Affix("peN-an").prefix_forms(nasal("pe")).suffix("an"),
  doubled_with_nasal(Affix("peN-doubled-an"), "pe").suffix("an"),
  Affix("per-an").prefix_forms(with_r("pe")).suffix("an"),
]

const suffixes: List<Affix> = [
  Affix("-kan").suffix("kan"),
  Affix("-i").suffix("i"),
  Affix("-an").suffix("an"),
]

const possessives: List<Affix> = [
  Affix("-ku").suffix("ku"),
  Affix("-mu").suffix("mu"),
  Affix("-nya").suffix("nya"),
]

const particles: List<Affix> = [Affix("-lah").suffix("lah"), Affix("-kah").suffix("kah")]

const layers: List<List<Affix>> = [
  repetitions,
  inner_prefixes,
  plain_voices + voices_with_per + voices_with_ber + noun_pairs,
  suffixes,
  possessives,
  particles,
]

// The affixes of any group that are made with `nasal` or `doubled_with_nasal`.
const with_nasal: List<Text> = [
  "meN-", "meN-doubled", "member-kan", "member-doubled-kan", "peN-", "peN-doubled", "peN-an",
  "peN-doubled-an",
]

fn names(group: [Affix]) -> List<Text> { group.map(affix => affix.name) }

// Returns the combinations that keep each of `these` from going with any of `those`.
fn never_together(these: [Text], those: [Text]) -> List<List<Text>> {
  these.flat_map(first => those.map(second => [first, second].list()))
}

const forbidden: List<List<Text>> = [
  // A verb with -i has an object, and one with ber- has none.
  never_together(["ber-"], ["-i"]),
  // -an makes a noun, and these make verbs.
  never_together(names(plain_voices + voices_with_per) + ["ter-"], ["-an"]),
  // A word that has both is made by one of the noun pairs.
  never_together(names(doer_prefixes), ["-an"]),
  // This needs -kan too, and then it's made by one of the voices with ber-.
  never_together(["ber-"], names(plain_voices)),
  // A noun has no voice.
  never_together(names(doer_prefixes), names(plain_voices)),
  // These voices have their inner prefix already.
  never_together(names(inner_prefixes), names(voices_with_ber)),
  // These have their suffix already.
  never_together(names(voices_with_ber + noun_pairs), names(suffixes)),
  // Doubling a root before its nasal is added would leave the nasal out of the copy.
  never_together(["doubled"], with_nasal),
].join([])

pub fn grammar() -> Grammar {
  Grammar(Sounds("aeiou", digraphs: ["kh", "ng", "ny", "sy"]), layers, forbidden)
}

// A few roots, to show what an entry can say.
pub fn dictionary() -> Dictionary {
  Dictionary(grammar(), [
    DictionaryEntry { root: "dasar" },
    DictionaryEntry {
      root: "datang",
      forbidden: [["ber-", "-kan"], ["member-kan"], ["member-doubled-kan"], ["diber-kan"]],
    },
    DictionaryEntry { root: "kukur", takes: ["-nya"] },
    DictionaryEntry {
      root: "sayur",
      irregular: [
        IrregularForm { affixes: ["doubled"], spelling: "sayur-mayur" },
        IrregularForm { affixes: ["doubled", "-an"], spelling: "sayur-sayuran" },
      ],
    },
    DictionaryEntry {
      root: "tahu",
      irregular: [
        IrregularForm { affixes: ["meN-"], spelling: "mengetahu" },
        IrregularForm { affixes: ["peN-an"], spelling: "pengetahuan" },
      ],
    },
    DictionaryEntry {
      root: "tani",
      irregular: [IrregularForm { affixes: ["peN-"], spelling: "petani" }],
    },
    DictionaryEntry { root: "ukur" },
  ])
}
