fn latin() -> Sounds { Sounds("aeiou") }

fn layers() -> List<List<Affix>> {
  [
    [Affix("ber-").prefix("ber"), Affix("per-").prefix("per")],
    [Affix("-kan").suffix("kan"), Affix("-i").suffix("i")],
    [Affix("di-").prefix("di"), Affix("ke-an").prefix("ke").suffix("an")],
    [Affix("-nya").suffix("nya")],
  ]
}

fn grammar() -> Grammar {
  Grammar(latin(), layers(), forbidden: [["ke-an", "-kan"], ["ber-", "-i", "-nya"]])
}

test "a root with no affixes is a word" { expect grammar().build("hasil", []) == "hasil" }

test "a paired affix goes around the affixes of earlier layers" {
  expect grammar().build("hasil", ["ber-", "ke-an", "-nya"]) == "keberhasilannya"
}

test "affixes are added in the order of their layers, however they're named" {
  expect grammar().build("baik", ["-nya", "di-", "-i", "per-"]) == "diperbaikinya"
}

test "a word has at most one affix from a layer" {
  expect grammar().build("baik", ["-i", "di-", "-kan"]) fails :same_layer("-kan", "-i")
  expect grammar().build("baik", ["di-", "di-"]) fails :same_layer("di-", "di-")
}

test "an unknown affix and an empty root are refused" {
  expect grammar().build("baik", ["ke-"]) fails :unknown_affix("ke-")
  expect grammar().build("", ["di-"]) fails :empty_root
}

test "two affixes can't share a name" {
  expect Grammar(latin(), [
    [Affix("di-").prefix("di")],
    [Affix("di-").prefix("de")],
  ]) fails :duplicate_name("di-")
}

test "a forbidden combination is refused, whatever comes between its affixes" {
  expect grammar().build("baik", ["-kan", "ke-an"]) fails :forbidden(["ke-an", "-kan"])
  expect grammar().build("baik", ["-nya", "di-", "-i", "ber-"]) fails :forbidden([
    "ber-", "-i", "-nya",
  ])
}

test "part of a forbidden combination is allowed" {
  expect grammar().build("baik", ["ber-", "-i"]) == "berbaiki"
}

test "a forbidden combination has to name affixes that exist" {
  expect Grammar(latin(), layers(), forbidden: [["di-", "-an"]]) fails :unknown_affix("-an")
  expect Grammar(latin(), layers(), forbidden: [[]]) fails :empty_combination
}

test "every forbidden combination is checked, and every name in it" {
  good: List<List<Text>> = [["ke-an", "-kan"], ["ber-", "-i"]]
  expect Grammar(latin(), layers(), forbidden: good + [[]]) fails :empty_combination
  expect Grammar(latin(), layers(), forbidden: good + [["di-", "-i", "-an"]]) fails :unknown_affix(
    "-an"
  )
}

test "a grammar may have no affixes, or a layer with none" {
  expect Grammar(Sounds(""), []).roots_of("baik", roots("baik")) == ["baik"]
  expect Grammar(latin(), [[], [Affix("di-").prefix("di")], []]).build("beli", ["di-"]) == "dibeli"
}

fn roots(words: Str) -> Set<Text> { Set.of(words.words().map(word => Text(word))) }

test "both halves of a paired affix are removed together" {
  known = roots("hasil kehasil hasilan")
  expect grammar().analyze("kehasilan", known) == [Analysis { root: "hasil", affixes: ["ke-an"] }]
  expect grammar().analyze("kehasil", roots("hasil")) == []
  expect grammar().analyze("hasilan", roots("hasil")) == []
}

test "an analysis lists its affixes from the root outward" {
  expect grammar().analyze("diperbaikinya", roots("baik"))
    == [Analysis { root: "baik", affixes: ["per-", "-i", "di-", "-nya"] }]
}

test "affixes that are out of order, in one layer or forbidden aren't removed" {
  for word in ["perdibaik", "baiknyakan", "berperbaik", "dibaikikan", "kebaikkanan"] {
    expect grammar().analyze(word, roots("baik")) == []
  }
}

test "every root that fits is returned, by fewest affixes and then by spelling" {
  known = roots(each("dibeli beli dibel bel", "bel dibel beli dibeli"))
  expect grammar().analyze("dibeli", known) == [
    Analysis { root: "dibeli", affixes: [] },
    Analysis { root: "beli", affixes: ["di-"] },
    Analysis { root: "dibel", affixes: ["-i"] },
    Analysis { root: "bel", affixes: ["-i", "di-"] },
  ]
  expect grammar().roots_of("dibeli", known) == ["dibeli", "beli", "dibel", "bel"]
}

test "a root that fits in two ways has two analyses, in order of their names, and is one root" {
  twins = Grammar(latin(), [[Affix("passive").prefix("di"), Affix("locative").prefix("di")]])
  expect twins.analyze("dijalan", roots("jalan")).map(each => each.affixes)
    == [["locative"], ["passive"]]
  expect twins.roots_of("dijalan", roots("jalan")) == ["jalan"]
}

test "roots and names are ordered by their code points" {
  // UTF-16 would put the last two the other way round.
  letters: List<Text> = ["Z", "a", "z", "é", "ﬁ", "𐐨"]
  forms =
    letters.reversed().map(letter => Affix(letter).prefix_forms([Form("m", replaces: letter)]))
  expect Grammar(latin(), [forms]).roots_of("m", Set.of(letters.reversed())) == letters

  twins = Grammar(latin(), [letters.reversed().map(name => Affix(name).prefix("di"))])
  expect twins.analyze("dibeli", roots("beli")).flat_map(analysis => analysis.affixes) == letters
}

test "an unknown word stays whole" {
  word = each("diunduhnya", "Diunduh", "di", "", "日本語")
  expect grammar().analyze(word, roots("beli")) == []
  expect grammar().roots_of(word, roots("beli")) == [word]
}

test "a blank line in a list of roots doesn't make a word of an affix" {
  expect grammar().analyze("di", Set<Text>.of([""])) == []
}

fn nasal() -> Grammar {
  vowels: List<Text> = ["a", "e", "i", "o", "u"]
  forms = [
    Form("meng", replaces: "k", beside: vowels),
    Form("meng", beside: vowels + ["k"]),
    Form("mem", replaces: "p"),
    Form("me", beside: ["m"]),
  ]

  Grammar(latin(), [[Affix("meN-").prefix_forms(forms)]])
}

test "the first form that fits is used, and an affix with none doesn't fit" {
  expect nasal().build("kirim", ["meN-"]) == "mengirim"
  expect nasal().build("kritik", ["meN-"]) == "mengkritik"
  expect nasal().build("tulis", ["meN-"]) fails :does_not_fit("meN-")
}

test "a swallowed letter is restored, beside the root that never had it" {
  expect nasal().roots_of("mengukur", roots("ukur kukur")) == ["kukur", "ukur"]
  expect nasal().roots_of("memasak", roots("masak pasak asak")) == ["masak", "pasak"]
}

test "a form isn't removed where another one would have been used" {
  expect nasal().analyze("mengkirim", roots("kirim")) == []
  expect nasal().analyze("mengritik", roots("kritik")) == []
}

test "two forms that restore the same stem give one analysis" {
  forms = [Form("in", beside: ["t"]), Form("in", beside: ["s"])]
  suffixing = Grammar(latin(), [[Affix("-in").suffix_forms(forms)]])
  expect suffixing.analyze("sulatin", roots("sulat")).size == 1
}

test "forms with the same text don't multiply the search" {
  forms = "lnrst".chars.map(letter => Form("in", beside: ["{letter}"]))
  suffixing = Grammar(
    latin(),
    List.filled_by(4, layer => List.filled(1, Affix("{layer}").suffix_forms(forms))),
  )

  // There's one candidate for each choice of layers.
  expect suffixing.candidates("sulatinininin".char_list()).size == 16
}

test "a digraph can't have a vowel in it" {
  bad: Text = each("qu", "uh", "qui", "eau")
  sounds = Sounds("aeiou", digraphs: ["ng", "ny", "sy", bad])
  expect Grammar(sounds, layers()) fails :vowel_in_digraph(bad)
}

test "an infix goes into what earlier layers made, and is removed only from its own place" {
  infixing = Grammar(latin(), [[Affix("pa-").prefix("pa")], [Affix("-in-").infix("in")]])
  expect infixing.build("kain", ["-in-", "pa-"]) == "pinakain"
  expect infixing.roots_of("pinakain", roots("kain ka pinaka")) == ["kain"]
}

test "an infix in a later layer goes into the repeated part" {
  repeating =
    Grammar(latin(), [[Affix("CV-").repeat(:consonant_and_vowel)], [Affix("-um-").infix("um")]])
  expect repeating.build("sulat", ["-um-", "CV-"]) == "sumusulat"
  expect repeating.analyze("sumusulat", roots("sulat"))
    == [Analysis { root: "sulat", affixes: ["CV-", "-um-"] }]
  expect repeating.analyze("susumulat", roots("sulat")) == []
}

test "a form may swallow half of a digraph" {
  forms = [Form("meng", replaces: "k")]
  swallowing = Grammar(Sounds("aeiou", digraphs: ["kh"]), [[Affix("meN-").prefix_forms(forms)]])
  expect swallowing.build("khawatir", ["meN-"]) == "menghawatir"
  expect swallowing.roots_of("menghawatir", roots("khawatir")) == ["khawatir"]
}

test "a vowel is one character, so a repetition splits Sundanese eu" {
  repeating = Grammar(latin(), [[Affix("CV-").repeat(:consonant_and_vowel)]])
  expect repeating.build("beureum", ["CV-"]) == "bebeureum"
  expect repeating.roots_of("bebeureum", roots("beureum")) == ["beureum"]
  expect repeating.roots_of("beubeureum", roots("beureum")) == ["beubeureum"]
}

test "a form with no text may swallow a whole stem, and the empty word is then taken apart" {
  dropping = Grammar(latin(), [[Affix("drop").suffix_forms([Form("", replaces: "a")])]])
  expect dropping.build("a", ["drop"]) == ""
  expect dropping.analyze("", roots("a")) == [Analysis { root: "a", affixes: ["drop"] }]
  expect dropping.roots_of("", roots("a")) == ["a"]
}

fn grammar_message(error: GrammarError) -> Text { "{error}" }

test grammar_message {
  :duplicate_name("di-")  => "two affixes are named di-"
  :unknown_affix("-an")   => "a forbidden combination has -an, but no affix is named that"
  :empty_combination      => "a forbidden combination is empty, which would forbid every word"
  :vowel_in_digraph("qu") => "qu can't be a consonant, since it has a vowel"
}

fn build_message(error: BuildError) -> Text { "{error}" }

test build_message {
  :empty_root                => "the root is empty"
  :unknown_affix("ke-")      => "no affix is named ke-"
  :same_layer("-kan", "-i")  => "-kan and -i are in the same layer"
  :forbidden(["ber-", "-i"]) => "the combination of ber- and -i is forbidden"
  :does_not_fit("meN-")      => "meN- doesn't fit the stem that it's added to"
}

test "a word is taken apart quickly when every root has its own form" {
  known = List.filled_by(100_000, number => "kata{number}")
  forms = known.map(root => Form("di", stems: [root]))
  table = Grammar(latin(), [[Affix("di-").prefix_forms(forms)]])
  expect table.roots_of("dikata99999", Set.of(known)) == ["kata99999"]
}
