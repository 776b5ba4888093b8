// Dictionaries of a few entries each, on the sample grammars.

import affixes { Dictionary, DictionaryEntry, DictionaryError, EntryFault, RootError }
import ../demo/indonesian

fn in_indonesian(entries: [DictionaryEntry]) -> Dictionary {
  Dictionary(indonesian.grammar(), entries)
}

fn plain(root: Str) -> DictionaryEntry { DictionaryEntry { root } }

// Returns all of the word's analyses, in order, each written as in "ukur + meN-".
fn ways(dictionary: Dictionary, word: Str) -> List<Text> {
  dictionary.analyze(word).map(each => ([each.root] + each.affixes).join(" + "))
}

fn check_whole(dictionary: Dictionary, word: Str) {
  expect dictionary.analyze(word) == []
  expect dictionary.roots_of(word) == [word]
}

test "a root takes just the affixes that its entry lists, or all if it has no list" {
  dictionary = in_indonesian([plain("ukur"), DictionaryEntry { root: "kukur", takes: ["-nya"] }])
  expect dictionary.build("ukur", ["meN-"]) == "mengukur"
  expect dictionary.build("kukur", ["-nya"]) == "kukurnya"
  expect dictionary.build("kukur", ["meN-"]) fails :not_taken("meN-")
  expect dictionary.build("kukur", ["-nya", "-lah"]) fails :not_taken("-lah")
  expect dictionary.build("tulis", ["meN-"]) fails :unknown_root("tulis")

  expect ways(dictionary, "mengukur") == ["ukur + meN-"]
  expect ways(dictionary, "kukurnya") == ["kukur + -nya"]
  expect dictionary.roots_of("mengukur") == ["ukur"]
  check_whole(dictionary, "menulis")
}

test "a root that takes nothing is still a word" {
  dictionary = in_indonesian([plain("ukur"), DictionaryEntry { root: "kukur", takes: [] }])
  expect dictionary.build("kukur", []) == "kukur"
  expect dictionary.build("kukur", ["-nya"]) fails :not_taken("-nya")
  expect ways(dictionary, "kukur") == ["kukur"]
  check_whole(dictionary, "kukurnya")
}

test "an entry forbids a combination for its own root alone" {
  datang = DictionaryEntry { root: "datang", forbidden: [["ber-", "-kan"]] }
  dictionary = in_indonesian([datang, plain("dasar")])
  expect dictionary.build("datang", ["-kan", "ber-"]) fails :forbidden_for_root(["ber-", "-kan"])
  expect dictionary.build("datang", ["ber-", "-an"]) == "berdatangan"
  expect dictionary.build("dasar", ["ber-", "-kan"]) == "berdasarkan"

  expect ways(dictionary, "berdatangan") == ["datang + ber- + -an"]
  expect ways(dictionary, "datangkan") == ["datang + -kan"]
  expect ways(dictionary, "berdasarkan") == ["dasar + ber- + -kan"]
  check_whole(dictionary, each("berdatangkan", "berdatangkannya"))
}

test "entries that have only roots give the answers of a plain list" {
  roots: List<Text> = ["uang", "ukur", "ruang", "kukur", "beruang"]
  dictionary = in_indonesian(roots.map(root => plain(root)))
  grammar = indonesian.grammar()
  for word in ["beruang", "mengukur", "keuangannya", "mengunduh", "ber", "", "日本語"] {
    expect dictionary.analyze(word) == grammar.analyze(word, Set.of(roots))
    expect dictionary.roots_of(word) == grammar.roots_of(word, Set.of(roots))
  }
}

test "a dictionary refuses what its grammar does, before it looks at what the root takes" {
  dictionary = in_indonesian([DictionaryEntry { root: "ukur", takes: ["Ce-"] }])
  expect dictionary.build("", []) fails :empty_root
  expect dictionary.build("ukur", ["-xyz"]) fails :unknown_affix("-xyz")
  expect dictionary.build("ukur", ["di-", "meN-"]) fails :same_layer("meN-", "di-")
  expect dictionary.build("ukur", ["meN-", "-an"]) fails :forbidden(["meN-", "-an"])
  expect dictionary.build("ukur", ["Ce-"]) fails :does_not_fit("Ce-")
}

// Checks that the entry is refused, and named, among good ones.
fn check_refused(entry: DictionaryEntry, fault: EntryFault) {
  grammar = indonesian.grammar()
  _ = Dictionary(grammar, [plain("baca"), entry, plain("ukur")]) catch error {
    expect error == DictionaryError { root: entry.root, fault }
    return
  }

  panic("the dictionary was accepted")
}

test "a root can't be empty, or have two entries" {
  check_refused(plain(""), :empty_root)
  check_refused(DictionaryEntry { root: "baca", takes: [] }, :duplicate_root)
  expect in_indonesian([plain("tulis"), plain("tulis")]) fails DictionaryError {
    root: "tulis",
    fault: :duplicate_root,
  }
}

test "an entry has to name affixes that exist, and can't forbid every word" {
  check_refused(DictionaryEntry { root: "tulis", takes: ["-xyz"] }, :unknown_affix("-xyz"))
  check_refused(
    DictionaryEntry { root: "tulis", forbidden: [["ber-"], ["di-", "-xyz"]] },
    :unknown_affix("-xyz"),
  )
  check_refused(DictionaryEntry { root: "tulis", forbidden: [["ber-"], []] }, :empty_combination)
}

test "a dictionary may be empty, and an entry may repeat itself or forbid what it doesn't take" {
  expect in_indonesian([]).build("tulis", []) fails :unknown_root("tulis")

  forbidden: List<List<Text>> = [["ber-"], ["ber-"], ["-i", "-i"], ["di-", "meN-"]]
  dictionary = in_indonesian([DictionaryEntry { root: "tulis", takes: ["di-", "di-"], forbidden }])
  expect dictionary.build("tulis", ["di-"]) == "ditulis"
}

fn root_message(error: RootError) -> Text { "{error}" }

test root_message {
  :unknown_root("tulis")                => "the dictionary has no entry for tulis"
  :not_taken("meN-")                    => "the root doesn't take meN-"
  :forbidden_for_root(["ber-", "-kan"]) => "the root's entry forbids ber- with -kan"
}

fn fault_message(fault: EntryFault) -> Text { "{fault}" }

test fault_message {
  :empty_root            => "has an empty root"
  :duplicate_root        => "isn't the only one for that root"
  :unknown_affix("-xyz") => "has -xyz, but no affix is named that"
  :empty_combination     => "has an empty forbidden combination, which would forbid every word"
}

test "a bad dictionary's message names the root and the fault" {
  error = DictionaryError { root: "tulis", fault: :unknown_affix("-xyz") }
  expect "{error}" == `the entry for "tulis" has -xyz, but no affix is named that`
}
