// The common affixes of Indonesian. It's a sample to start from, and not a full grammar.

import affixes { Affix, Dictionary, DictionaryEntry, Form, Grammar, IrregularForm, Sounds }

const vowels: List<Text> = ["a", "e", "i", "o", "u"]

// The forms in which a nasal becomes part of the root. It swallows a k, p, s or t unless that
// begins a cluster, and gives a root of one syllable another.
fn merged_nasal(start: Str) -> List<Form> {
  [
    Form("{start}nge", vowel_count: 1),
    Form("{start}ng", replaces: "k", beside: vowels),
    Form("{start}m", replaces: "p", beside: vowels),
    Form("{start}ny", replaces: "s", beside: vowels),
    Form("{start}n", replaces: "t", beside: vowels),
  ]
}

// The forms of meN- or peN-, where `start` is "me" or "pe". The N stands for a nasal that suits the
// root's first sound.
fn nasal(start: Str) -> List<Form> {
  [Form("{start}m", stems: ["punya"])] + merged_nasal(start) + [
    Form("{start}ng", beside: vowels + ["g", "h", "k"]),
    Form("{start}m", beside: ["b", "f", "p", "v"]),
    Form("{start}n", beside: ["c", "d", "j", "s", "t", "z"]),
    Form(start),
  ]
}

// A nasal that has become part of the root is doubled with it, as in me-nari-nari, and any other
// isn't, as in mem-baca-baca.
fn doubled_with_nasal(take affix: Affix, start: Str) -> Affix {
  affix.prefix_forms(merged_nasal("") + [Form("")]).repeat(:whole, "-").prefix_forms(nasal(start))
}

// The forms of ber- or per-, where `start` is "be" or "pe".
fn with_r(start: Str) -> List<Form> {
  [Form("{start}l", stems: ["ajar"]), Form(start, beside: ["r", "kerja"]), Form("{start}r")]
}

fn ber(name: Str) -> Affix { Affix(name).prefix_forms(with_r("be")) }

pub fn grammar() -> Grammar {
  layers: List<List<Affix>> = [
    [Affix("doubled").repeat(:whole, "-"), Affix("Ce-").repeat(:first_consonant, "e")],
    [
      ber("ber-"),
      Affix("peN-").prefix_forms(nasal("pe")),
      doubled_with_nasal(Affix("peN-doubled"), "pe"),
      Affix("ter-").prefix_forms([Form("te", beside: ["r"]), Form("ter")]),
      Affix("se-").prefix("se"),
    ],
    [
      Affix("meN-").prefix_forms(nasal("me")),
      doubled_with_nasal(Affix("meN-doubled"), "me"),
      Affix("di-").prefix("di"),
      // The p of per- is never swallowed, so these aren't just meN- and di- before it.
      Affix("memper-").prefix_forms(with_r("pe")).prefix("mem"),
      Affix("diper-").prefix_forms(with_r("pe")).prefix("di"),
      // meN- and di- go outside ber- only with -kan, so the three are added together.
      ber("member-kan").prefix_forms(nasal("me")).suffix("kan"),
      doubled_with_nasal(ber("member-doubled-kan"), "me").suffix("kan"),
      ber("diber-kan").prefix("di").suffix("kan"),
      Affix("ke-an").prefix("ke").suffix("an"),
      Affix("peN-an").prefix_forms(nasal("pe")).suffix("an"),
      doubled_with_nasal(Affix("peN-doubled-an"), "pe").suffix("an"),
      Affix("per-an").prefix_forms(with_r("pe")).suffix("an"),
    ],
    [Affix("-kan").suffix("kan"), Affix("-i").suffix("i"), Affix("-an").suffix("an")],
    [Affix("-ku").suffix("ku"), Affix("-mu").suffix("mu"), Affix("-nya").suffix("nya")],
    [Affix("-lah").suffix("lah"), Affix("-kah").suffix("kah")],
  ]

  var forbidden: List<List<Text>> = [["ber-", "-i"]]
  for prefix in ["meN-", "meN-doubled", "di-", "memper-", "diper-", "ter-", "peN-", "peN-doubled"] {
    forbidden.push([prefix, "-an"])
  }

  for outer in ["meN-", "meN-doubled", "di-"] {
    for inner in ["ber-", "peN-", "peN-doubled"] { forbidden.push([inner, outer]) }
  }

  // These have ber- in them, so they take the place of its whole layer.
  with_ber: List<Text> = ["member-kan", "member-doubled-kan", "diber-kan"]
  for pair in with_ber {
    for inner in layers[1] { forbidden.push([inner.name, pair]) }
  }

  for pair in with_ber + ["ke-an", "peN-an", "peN-doubled-an", "per-an"] {
    for suffix in ["-kan", "-i", "-an"] { forbidden.push([pair, suffix]) }
  }

  // Doubling a root before its nasal is added would leave the nasal out of the copy.
  for affix in [
    "meN-", "meN-doubled", "member-kan", "member-doubled-kan", "peN-", "peN-doubled", "peN-an",
    "peN-doubled-an",
  ] {
    forbidden.push(["doubled", affix])
  }

  Grammar(Sounds("aeiou", digraphs: ["kh", "ng", "ny", "sy"]), layers, forbidden)
}

// A few roots, to show what an entry can say.
pub fn dictionary() -> Dictionary {
  Dictionary(grammar(), [
    DictionaryEntry { root: "dasar" },
    DictionaryEntry {
      root: "datang",
      forbidden: [["ber-", "-kan"], ["member-kan"], ["member-doubled-kan"], ["diber-kan"]],
    },
    DictionaryEntry { root: "kukur", takes: ["-nya"] },
    DictionaryEntry {
      root: "sayur",
      irregular: [
        IrregularForm { affixes: ["doubled"], spelling: "sayur-mayur" },
        IrregularForm { affixes: ["doubled", "-an"], spelling: "sayur-sayuran" },
      ],
    },
    DictionaryEntry {
      root: "tahu",
      irregular: [
        IrregularForm { affixes: ["meN-"], spelling: "mengetahu" },
        IrregularForm { affixes: ["peN-an"], spelling: "pengetahuan" },
      ],
    },
    DictionaryEntry {
      root: "tani",
      irregular: [IrregularForm { affixes: ["peN-"], spelling: "petani" }],
    },
    DictionaryEntry { root: "ukur" },
  ])
}
