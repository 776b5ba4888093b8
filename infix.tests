import ./change { Change }

// Checks that the infix makes `word` of `stem`, and that undoing it gives back only `stem`.
fn check(text: Str, place: Place, stem: Str, word: Str) {
  change = Change.insert(Infix { text: text.char_list(), place })
  sounds = Sounds("aeiouâ", digraphs: ["ng", "ngh"])
  expect change.apply(stem.char_list(), sounds) == word.char_list()
  expect change.undo(word.char_list(), sounds) == [stem.char_list()]
}

test "either place is after a lone consonant, or in front of a vowel" {
  place = each(Place.all)
  check("um", place, "sulat", "sumulat")
  check("um", place, "alis", "umalis")
  check("um", place, "ŋâi", "ŋumâi")
}

test "the places differ in a cluster" {
  check("um", :before_first_vowel, "trabaho", "trumabaho")
  check("um", :after_first_consonant, "trabaho", "tumrabaho")
}

test "a digraph isn't split, and the longest one counts" {
  check("um", :after_first_consonant, "ngiti", "ngumiti")
  check("um", :after_first_consonant, "nghe", "nghume")
}

test "an infix may start with a consonant, or have no vowel" {
  check("ni", :before_first_vowel, "kata", "kniata")
  check("n", :before_first_vowel, "kraal", "krnaal")
}

test "a stem with no vowel has no place before one" {
  infix = Infix { text: "um".char_list(), place: :before_first_vowel }
  expect infix.insert("txt".char_list(), Sounds("aeiou")) is none
}
