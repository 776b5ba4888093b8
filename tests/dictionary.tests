// Dictionaries of a few entries each, on the sample grammars.

import affixes {
  Dictionary, DictionaryEntry, DictionaryError, EntryFault, IrregularForm, RootError,
}
import ../demo/indonesian
import ../demo/tagalog

fn in_indonesian(entries: [DictionaryEntry]) -> Dictionary {
  Dictionary(indonesian.grammar(), entries)
}

fn plain(root: Str) -> DictionaryEntry { DictionaryEntry { root } }

// Makes an entry from forms that are written as ("meN- -kan", "spelling").
fn irregular(root: Str, forms: [(Text, Text)]) -> DictionaryEntry {
  DictionaryEntry {
    root,
    irregular: forms.map(((names, spelling)) => {
      IrregularForm { affixes: names.words().map(name => Text(name)), spelling }
    }),
  }
}

// Returns all of the word's analyses, in order, each written as in "ukur + meN-".
fn ways(dictionary: Dictionary, word: Str) -> List<Text> {
  dictionary.analyze(word).map(each => ([each.root] + each.affixes).join(" + "))
}

fn check_whole(dictionary: Dictionary, word: Str) {
  expect dictionary.analyze(word) == []
  expect dictionary.roots_of(word) == [word]
}

test "a root takes just the affixes that its entry lists, or all if it has no list" {
  dictionary = in_indonesian([plain("ukur"), DictionaryEntry { root: "kukur", takes: ["-nya"] }])
  expect dictionary.build("ukur", ["meN-"]) == "mengukur"
  expect dictionary.build("kukur", ["-nya"]) == "kukurnya"
  expect dictionary.build("kukur", ["meN-"]) fails :not_taken("meN-")
  expect dictionary.build("kukur", ["-nya", "-lah"]) fails :not_taken("-lah")
  expect dictionary.build("tulis", ["meN-"]) fails :unknown_root("tulis")

  expect ways(dictionary, "mengukur") == ["ukur + meN-"]
  expect ways(dictionary, "kukurnya") == ["kukur + -nya"]
  expect dictionary.roots_of("mengukur") == ["ukur"]
  check_whole(dictionary, "menulis")
}

test "a root that takes nothing is still a word" {
  dictionary = in_indonesian([plain("ukur"), DictionaryEntry { root: "kukur", takes: [] }])
  expect dictionary.build("kukur", []) == "kukur"
  expect dictionary.build("kukur", ["-nya"]) fails :not_taken("-nya")
  expect ways(dictionary, "kukur") == ["kukur"]
  check_whole(dictionary, "kukurnya")
}

test "taking a paired affix and taking its parts are separate choices" {
  parts = in_indonesian([DictionaryEntry { root: "laku", takes: ["ber-", "meN-", "-kan"] }])
  expect parts.roots_of(each("berlaku", "melakukan")) == ["laku"]
  check_whole(parts, "memberlakukan")

  pair = in_indonesian([DictionaryEntry { root: "laku", takes: ["member-kan"] }])
  expect pair.roots_of("memberlakukan") == ["laku"]
  for word in ["berlaku", "melakukan"] { check_whole(pair, word) }
}

test "an entry forbids a combination for its own root alone" {
  datang = DictionaryEntry { root: "datang", forbidden: [["ber-", "-kan"]] }
  dictionary = in_indonesian([datang, plain("dasar")])
  expect dictionary.build("datang", ["-kan", "ber-"]) fails :forbidden_for_root(["ber-", "-kan"])
  expect dictionary.build("datang", ["ber-", "-an"]) == "berdatangan"
  expect dictionary.build("dasar", ["ber-", "-kan"]) == "berdasarkan"

  expect ways(dictionary, "berdatangan") == ["datang + ber- + -an"]
  expect ways(dictionary, "datangkan") == ["datang + -kan"]
  expect ways(dictionary, "berdasarkan") == ["dasar + ber- + -kan"]
  check_whole(dictionary, each("berdatangkan", "berdatangkannya"))
}

test "entries that have only roots give the answers of a plain list" {
  roots: List<Text> = ["uang", "ukur", "ruang", "kukur", "beruang"]
  dictionary = in_indonesian(roots.map(root => plain(root)))
  grammar = indonesian.grammar()
  for word in ["beruang", "mengukur", "keuangannya", "mengunduh", "ber", "", "日本語"] {
    expect dictionary.analyze(word) == grammar.analyze(word, Set.of(roots))
    expect dictionary.roots_of(word) == grammar.roots_of(word, Set.of(roots))
  }
}

test "a dictionary refuses what its grammar does, before it looks at what the root takes" {
  dictionary = in_indonesian([DictionaryEntry { root: "ukur", takes: ["Ce-"] }])
  expect dictionary.build("", []) fails :empty_root
  expect dictionary.build("ukur", ["-xyz"]) fails :unknown_affix("-xyz")
  expect dictionary.build("ukur", ["di-", "meN-"]) fails :same_layer("meN-", "di-")
  expect dictionary.build("ukur", ["meN-", "-an"]) fails :forbidden(["meN-", "-an"])
  expect dictionary.build("ukur", ["Ce-"]) fails :does_not_fit("Ce-")
}

test "the irregular form with the most of the innermost affixes is used" {
  forms: List<(Text, Text)> = [("doubled", "sayur-mayur"), ("-an doubled", "sayur-sayuran")]
  dictionary = in_indonesian([irregular("sayur", each(forms, forms.reversed()))])
  expect ways(dictionary, "sayur-mayurnya") == ["sayur + doubled + -nya"]
  expect ways(dictionary, "sayur-sayurannya") == ["sayur + doubled + -an + -nya"]
  expect dictionary.build("sayur", ["doubled", "ber-", "-an"]) == "bersayur-mayuran"
  check_whole(dictionary, each("sayur-sayur", "sayur-mayuran"))
}

test "an irregular form stands for both halves of a pair, and excuses no forbidden combination" {
  dictionary =
    in_indonesian([irregular("tahu", [("meN-", "mengetahu"), ("peN-an", "pengetahuan")])])
  expect ways(dictionary, "mengetahui") == ["tahu + meN- + -i"]
  expect ways(dictionary, "pengetahuannya") == ["tahu + peN-an + -nya"]
  expect dictionary.build("tahu", ["meN-", "-an"]) fails :forbidden(["meN-", "-an"])
  check_whole(dictionary, each("pengetahu", "menahui", "mengetahuan"))
}

test "what an entry takes and forbids also holds for the affixes around an irregular form" {
  tahu = DictionaryEntry {
    ..irregular("tahu", [("meN-", "mengetahu")]),
    takes: ["meN-", "-i", "-kan"],
    forbidden: [["meN-", "-kan"]],
  }

  dictionary = in_indonesian([tahu])
  expect dictionary.build("tahu", ["meN-", "-kan"]) fails :forbidden_for_root(["meN-", "-kan"])
  expect dictionary.build("tahu", ["meN-", "-nya"]) fails :not_taken("-nya")
  expect dictionary.build("mengetahu", ["-i"]) fails :unknown_root("mengetahu")
  check_whole(dictionary, each("mengetahukan", "mengetahunya"))
}

test "roots that share a spelling are all returned, however they're listed" {
  var entries: List<DictionaryEntry> = [
    irregular("tani", [("peN-", "petani")]),
    plain("petani"),
    plain("petan"),
  ]
  entries.swap(0, each(0..3))
  entries.swap(1, each(1..3))
  expect ways(in_indonesian(entries), "petani") == ["petani", "petan + -i", "tani + peN-"]

  entries.insert(each(0..4), irregular("tanam", [("peN-", "petani")]))
  dictionary = in_indonesian(entries)
  expect ways(dictionary, "petani") == ["petani", "petan + -i", "tanam + peN-", "tani + peN-"]
  expect dictionary.roots_of("petani") == ["petani", "petan", "tanam", "tani"]
}

test "a repetition is made of an irregular spelling" {
  dictionary = Dictionary(tagalog.grammar(), [irregular("bili", [("-in", "bilhin")])])
  expect dictionary.build("bili", ["CV-", "-in"]) == "bibilhin"
  expect dictionary.build("bili", ["-in", "CV-"]) == "bibilhin"
  expect ways(dictionary, "bibilhin") == ["bili + -in + CV-"]
  expect ways(dictionary, "binili") == ["bili + -in-"]
  check_whole(dictionary, "bilihin")
}

test "an irregular form isn't used over an earlier affix, and is used where the rule doesn't fit" {
  entries = [
    irregular("dating", [("CV-", "darating")]),
    irregular("gamit", [("maN-", "manggamit")]),
  ]
  dictionary = Dictionary(tagalog.grammar(), entries)
  expect ways(dictionary, "dumarating") == ["dating + CV- + -um-"]
  expect dictionary.build("dating", ["-an", "CV-"]) == "dadatingan"
  expect dictionary.build("gamit", ["maN-"]) == "manggamit"
  expect tagalog.grammar().build("gamit", ["maN-"]) fails :does_not_fit("maN-")
}

test "an irregular form may be spelled as the rules would, or as the root is" {
  dictionary = in_indonesian([
    irregular("tulis", [("di-", "ditulis"), ("di- -i", "ditulisi"), ("se-", "tulis")]),
  ])
  expect ways(dictionary, "ditulisi") == ["tulis + di- + -i", "tulis + se- + di- + -i"]
  expect ways(dictionary, "tulis") == ["tulis", "tulis + se-"]
  expect dictionary.roots_of("tulis") == ["tulis"]
}

test "an affix of an earlier layer isn't removed from outside an irregular form" {
  // Both words look like di- before an irregular spelling, but di- has to be added first.
  dictionary = in_indonesian([irregular("tulis", [("-i", "tulisi"), ("-nya", "tulisne")])])
  expect ways(dictionary, "ditulisi") == ["tulis + di- + -i"]
  check_whole(dictionary, "ditulisne")
}

// Checks that the entry is refused, and named, among good ones.
fn check_refused(entry: DictionaryEntry, fault: EntryFault) {
  grammar = indonesian.grammar()
  _ = Dictionary(grammar, [plain("baca"), entry, plain("ukur")]) catch error {
    expect error == DictionaryError { root: entry.root, fault }
    return
  }

  panic("the dictionary was accepted")
}

test "a root can't be empty, or have two entries" {
  check_refused(plain(""), :empty_root)
  check_refused(DictionaryEntry { root: "baca", takes: [] }, :duplicate_root)
  expect in_indonesian([plain("tulis"), plain("tulis")]) fails DictionaryError {
    root: "tulis",
    fault: :duplicate_root,
  }
}

test "an entry has to name affixes that exist, and can't forbid every word" {
  check_refused(DictionaryEntry { root: "tulis", takes: ["-xyz"] }, :unknown_affix("-xyz"))
  check_refused(
    DictionaryEntry { root: "tulis", forbidden: [["ber-"], ["di-", "-xyz"]] },
    :unknown_affix("-xyz"),
  )
  check_refused(DictionaryEntry { root: "tulis", forbidden: [["ber-"], []] }, :empty_combination)
}

test "an irregular form needs a spelling, and affixes that exist and that no other form has" {
  check_refused(irregular("tulis", [("", "nulis")]), :no_affixes)
  check_refused(irregular("tulis", [("meN-", "")]), :empty_spelling)
  check_refused(irregular("tulis", [("meN- -xyz", "nulis")]), :unknown_affix("-xyz"))
  check_refused(
    irregular("tulis", [("meN- -kan", "nuliskan"), ("-kan meN-", each("nulisin", "nuliskan"))]),
    :duplicate_form(["meN-", "-kan"]),
  )
}

test "an irregular form's affixes have to be able to go together on its root" {
  check_refused(
    irregular("tulis", [("meN- di-", "nulis")]),
    :form_against_grammar(:same_layer("meN-", "di-")),
  )
  check_refused(
    irregular("tulis", [("meN- meN-", "nulis")]),
    :form_against_grammar(:same_layer("meN-", "meN-")),
  )
  check_refused(
    irregular("tulis", [("meN- -an", "nulisan")]),
    :form_against_grammar(:forbidden(["meN-", "-an"])),
  )

  nulis = irregular("tulis", [("meN-", "nulis")])
  check_refused(
    DictionaryEntry { ..nulis, takes: ["di-"] },
    :form_against_entry(:not_taken("meN-")),
  )
  check_refused(
    DictionaryEntry { ..nulis, forbidden: [["meN-"]] },
    :form_against_entry(:forbidden_for_root(["meN-"])),
  )
}

test "of several faulty entries or reasons to refuse a word, the first is named" {
  bad = DictionaryEntry { root: "tulis", takes: ["-xyz"] }
  expect in_indonesian([bad, plain("")]) fails DictionaryError { root: "tulis", .. }
  expect in_indonesian([plain(""), bad]) fails DictionaryError { root: "", .. }

  // Ce- doesn't fit ukur either.
  dictionary =
    in_indonesian([DictionaryEntry { root: "ukur", takes: ["Ce-"], forbidden: [["Ce-"]] }])
  expect dictionary.build("tulis", ["-xyz"]) fails :unknown_root("tulis")
  expect dictionary.build("ukur", ["Ce-", "-an"]) fails :not_taken("-an")
  expect dictionary.build("ukur", ["Ce-"]) fails :forbidden_for_root(["Ce-"])
}

test "a dictionary may be empty, and an entry may repeat itself or forbid what it doesn't take" {
  expect in_indonesian([]).build("tulis", []) fails :unknown_root("tulis")

  forbidden: List<List<Text>> = [["ber-"], ["ber-"], ["-i", "-i"], ["di-", "meN-"]]
  dictionary = in_indonesian([DictionaryEntry { root: "tulis", takes: ["di-", "di-"], forbidden }])
  expect dictionary.build("tulis", ["di-"]) == "ditulis"
}

fn root_message(error: RootError) -> Text { "{error}" }

test root_message {
  :unknown_root("tulis")                => "the dictionary has no entry for tulis"
  :not_taken("meN-")                    => "the root doesn't take meN-"
  :forbidden_for_root(["ber-", "-kan"]) => "the root's entry forbids ber- with -kan"
}

fn fault_message(fault: EntryFault) -> Text { "{fault}" }

test fault_message {
  :empty_root            => "has an empty root"
  :duplicate_root        => "isn't the only one for that root"
  :unknown_affix("-xyz") => "has -xyz, but no affix is named that"
  :empty_combination     => "has an empty forbidden combination, which would forbid every word"
  :no_affixes            => "has an irregular form with no affixes"
  :empty_spelling        => "has an irregular form with an empty spelling"
}

test "a message says which irregular form is at fault" {
  expect fault_message(:duplicate_form(["meN-", "-kan"]))
    == "has two irregular forms for meN- and -kan"
  expect fault_message(:form_against_grammar(:same_layer("meN-", "di-")))
    == "has an impossible irregular form, as meN- and di- are in the same layer"
  expect fault_message(:form_against_entry(:not_taken("meN-")))
    == "has an impossible irregular form, as the root doesn't take meN-"
}

test "a bad dictionary's message names the root and the fault" {
  error = DictionaryError { root: "tulis", fault: :unknown_affix("-xyz") }
  expect "{error}" == `the entry for "tulis" has -xyz, but no affix is named that`
}
