// Words that are written with capitals.

import affixes { Affix, Analysis, Dictionary, DictionaryEntry, Grammar, IrregularForm, Sounds }
import ../demo/indonesian
import ../demo/tagalog

// Returns the word's roots in Indonesian, and checks that a list and a dictionary agree on them.
fn roots_among(listed: [Text], word: Str) -> List<Text> {
  grammar = indonesian.grammar()
  found = grammar.roots_of(word, Set.of(listed))
  expect Dictionary(grammar, listed.map(root => DictionaryEntry { root })).roots_of(word) == found
  found
}

test "a capital may be anywhere in the word" {
  word = each("Menulis", "MENULIS", "menuliS", "Dituliskannya", "Tulis")
  expect roots_among(["tulis"], word) == ["tulis"]
}

test "the roots come in the order that they have in lower case" {
  listed: List<Text> = ["ukur", "kukur", "uang", "ruang", "beruang"]
  expect roots_among(listed, "Mengukur") == ["kukur", "ukur"]
  expect roots_among(listed, "BERUANG") == ["beruang", "ruang", "uang"]
}

test "the halves of a doubled word may differ in case" {
  expect roots_among(["anak", "tari"], each("Anak-anak", "Anak-Anak")) == ["anak"]
  expect roots_among(["anak", "tari"], "Menari-nari") == ["tari"]
}

test "the Indonesian dictionary finds words with capitals, irregular ones included" {
  sample = indonesian.dictionary()
  expect sample.roots_of("Mengukur") == ["ukur"]
  expect sample.roots_of("Mengetahui") == ["tahu"]
  expect sample.roots_of("Sayur-Mayurnya") == ["sayur"]
  expect sample.roots_of("PETANI") == ["tani"]
}

test "the Tagalog dictionary finds words with capitals, irregular ones included" {
  sample = tagalog.dictionary()
  expect sample.roots_of("Sumusulat") == ["sulat"]
  expect sample.roots_of("Bibilhin") == ["bili"]
  expect sample.roots_of("DUMARATING") == ["dating"]
}

test "accents aren't dropped or normalized" {
  expect roots_among(["elok", "élok"], "ÉLOKNYA") == ["élok"]
  expect roots_among(["elok", "élok"], "Eloknya") == ["elok"]
  expect roots_among(["elok", "élok", "e\u{301}lok"], "E\u{301}LOKNYA") == ["e\u{301}lok"]
}

test "each character is lowered on its own, and isn't folded" {
  expect roots_among(["ikan", "i\u{307}kan", "ıkan"], each("İKAN", "IKAN")) == ["ikan"]
  expect roots_among(["οδοσ", "οδος"], "ΟΔΟΣ") == ["οδοσ"]
  expect roots_among(["οδοσ", "οδος"], each("Οδος", "οδος")) == ["οδος"]
  expect roots_among(["maß", "mass"], "MAẞ") == ["maß"]

  // The first of these is neither upper nor lower case, and the second grows by a byte.
  expect roots_among(["ǆa"], "ǅanya") == ["ǆa"]
  expect roots_among(["ⱥ"], "Ⱥnya") == ["ⱥ"]
}

test "a capital that lowers to another letter than the root's hides that root" {
  expect roots_among(["kız"], "Kız") == ["kız"]
  expect roots_among(["kız"], "KIZ") == ["KIZ"]
  expect roots_among(["οδος"], "ΟΔΟΣ") == ["ΟΔΟΣ"]
}

test "building and analyzing match case exactly" {
  grammar = indonesian.grammar()
  listed = Set<Text>.of(["tulis"])
  expect grammar.build("tulis", ["meN-"]) == "menulis"
  expect grammar.analyze("menulis", listed) == [Analysis { root: "tulis", affixes: ["meN-"] }]
  expect grammar.analyze("Menulis", listed) == []
  expect grammar.build("Bali", ["-nya"]) == "Balinya"
  expect indonesian.dictionary().analyze("Mengukur") == []
  expect indonesian.dictionary().build("Ukur", []) fails :unknown_root("Ukur")
}

test "an unknown word keeps its capitals" {
  word = each("Mengunduh", "MENGUNDUH")
  expect roots_among(["tulis"], word) == [word]
}

test "a root that's listed with a capital is found where the word has that capital" {
  expect roots_among(["Jakarta"], each("Jakarta", "Jakartanya", "seJakarta")) == ["Jakarta"]

  word = each("jakartanya", "JAKARTANYA")
  expect roots_among(["Jakarta"], word) == [word]
}

test "roots with capitals take their places among the others" {
  listed: List<Text> = ["Bali", "bali", "balikan"]
  expect roots_among(listed, "Balikan") == ["balikan", "Bali", "bali"]
  expect roots_among(listed, each("balikan", "BALIKAN")) == ["balikan", "bali"]
}

test "a listed root comes before its lower-case spelling, whichever has the lower code point" {
  expect roots_among(["bali", "Bali"], "Bali") == ["Bali", "bali"]
  expect roots_among(["izmir", "İzmir"], "İzmir") == ["İzmir", "izmir"]
}

test "an affix may have a capital, and a root that fits both ways is given once" {
  reverent = Affix("-Nya").suffix("-Nya")
  plain = Affix("-nya").suffix("-nya")
  grammar = Grammar(Sounds("aeiou"), each([[reverent]], [[reverent], [plain]]))
  expect grammar.roots_of("kasih-Nya", Set<Text>.of(["kasih"])) == ["kasih"]
}

test "an irregular spelling with a capital doesn't change the order of the lower-case roots" {
  irregular: List<IrregularForm> = [IrregularForm { affixes: ["se-"], spelling: "Beruangnya" }]
  dictionary = Dictionary(indonesian.grammar(), [
    DictionaryEntry { root: "ruang" },
    DictionaryEntry { root: "uang", irregular },
    DictionaryEntry { root: "dana", irregular },
  ])

  expect dictionary.roots_of("beruangnya") == ["ruang", "uang"]
  expect dictionary.roots_of("Beruangnya") == ["dana", "ruang", "uang"]
}

test "starting a sentence doesn't lose the root of a word whose affix has a capital" {
  grammar = Grammar(Sounds("aeiou"), [[Affix("-Nya").suffix("-Nya")]])
  listed = Set<Text>.of(["kasih"])
  expect grammar.roots_of(each("kasih-Nya", "Kasih-Nya"), listed) == ["kasih"]
  expect grammar.roots_of("KASIH-NYA", listed) == ["KASIH-NYA"]
  expect grammar.analyze("Kasih-Nya", listed) == []
}

test "starting a sentence doesn't lose a root that has a capital" {
  expect roots_among(["Jakarta"], "SeJakarta") == ["Jakarta"]
  expect roots_among(["Jakarta", "jakarta", "sejakarta"], "SeJakarta")
    == ["sejakarta", "Jakarta", "jakarta"]

  word = each("JAKARTA", "jakarta", "Mengunduh")
  expect roots_among(["Jakarta"], word) == [word]
}

test "the first character is lowered whole, and no other is" {
  expect roots_among(["éLok"], "ÉLoknya") == ["éLok"]
  expect roots_among(["iPad"], "İPadnya") == ["iPad"]
  expect roots_among(["ⱥB"], "ȺBnya") == ["ⱥB"]
  expect roots_among(["\"iPad"], "\"IPad") == ["\"IPad"]
  expect roots_among(["iPad"], "") == [""]
}

test "a listed root comes before one that's found with its first character lowered" {
  expect roots_among(["iPad", "İPad", "ipad"], "İPad") == ["İPad", "iPad", "ipad"]
}

test "starting a sentence doesn't lose the root of an irregular spelling that has a capital" {
  irregular: List<IrregularForm> = [IrregularForm { affixes: ["meN-"], spelling: "mem-PHK" }]
  dictionary = Dictionary(indonesian.grammar(), [DictionaryEntry { root: "PHK", irregular }])
  expect dictionary.roots_of(each("mem-PHK", "Mem-PHK")) == ["PHK"]
  expect dictionary.analyze("Mem-PHK") == []
}
