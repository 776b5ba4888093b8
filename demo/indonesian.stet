// The common affixes of Indonesian. It's a sample to start from, and not a full grammar.

import affixes { Affix, Form, Grammar, Sounds }

const vowels: List<Text> = ["a", "e", "i", "o", "u"]

// The forms of meN- or peN-, where `start` is "me" or "pe". The N stands for a nasal that suits the
// root's first sound, and swallows a k, p, s or t unless that begins a cluster.
fn nasal(start: Str) -> List<Form> {
  [
    Form("{start}nge", vowel_count: 1),
    Form("{start}m", stems: ["punya"]),
    Form("{start}ng", replaces: "k", beside: vowels),
    Form("{start}m", replaces: "p", beside: vowels),
    Form("{start}ny", replaces: "s", beside: vowels),
    Form("{start}n", replaces: "t", beside: vowels),
    Form("{start}ng", beside: vowels + ["g", "h", "k"]),
    Form("{start}m", beside: ["b", "f", "p", "v"]),
    Form("{start}n", beside: ["c", "d", "j", "s", "t", "z"]),
    Form(start),
  ]
}

// The forms of ber- or per-, where `start` is "be" or "pe".
fn with_r(start: Str) -> List<Form> {
  [Form("{start}l", stems: ["ajar"]), Form(start, beside: ["r", "kerja"]), Form("{start}r")]
}

pub fn grammar() -> Grammar {
  layers: List<List<Affix>> = [
    [Affix("doubled").repeat(:whole, "-"), Affix("Ce-").repeat(:first_consonant, "e")],
    [
      Affix("ber-").prefix_forms(with_r("be")),
      Affix("peN-").prefix_forms(nasal("pe")),
      Affix("ter-").prefix_forms([Form("te", beside: ["r"]), Form("ter")]),
      Affix("se-").prefix("se"),
    ],
    [
      Affix("meN-").prefix_forms(nasal("me")),
      Affix("di-").prefix("di"),
      // The p of per- is never swallowed, so these aren't just meN- and di- before it.
      Affix("memper-").prefix_forms(with_r("pe")).prefix("mem"),
      Affix("diper-").prefix_forms(with_r("pe")).prefix("di"),
      Affix("ke-an").prefix("ke").suffix("an"),
      Affix("peN-an").prefix_forms(nasal("pe")).suffix("an"),
      Affix("per-an").prefix_forms(with_r("pe")).suffix("an"),
    ],
    [Affix("-kan").suffix("kan"), Affix("-i").suffix("i"), Affix("-an").suffix("an")],
    [Affix("-ku").suffix("ku"), Affix("-mu").suffix("mu"), Affix("-nya").suffix("nya")],
    [Affix("-lah").suffix("lah"), Affix("-kah").suffix("kah")],
  ]

  var forbidden: List<List<Text>> = [["ber-", "-i"], ["se-", "-i"], ["se-", "-kan"]]
  for prefix in ["meN-", "di-", "memper-", "diper-", "ter-", "peN-"] {
    forbidden.push([prefix, "-an"])
  }

  for pair in ["ke-an", "peN-an", "per-an"] {
    for suffix in ["-kan", "-i", "-an"] { forbidden.push([pair, suffix]) }
  }

  Grammar(Sounds("aeiou", digraphs: ["kh", "ng", "ny", "sy"]), layers, forbidden)
}
