import ./change { Change }

fn sounds() -> Sounds { Sounds("aeiouā", digraphs: ["ng"]) }

fn repeating(part: Part, joiner: Str = "") -> Change {
  :repeat(Repetition { part, joiner: joiner.char_list() })
}

// Checks that the change makes `word` of `stem`, and that undoing it gives back only `stem`.
fn check(change: Change, stem: Str, word: Str) {
  expect change.apply(stem.char_list(), sounds()) == word.char_list()
  expect change.undo(word.char_list(), sounds()) == [stem.char_list()]
}

test "a whole stem is repeated, even one that has the joiner in it" {
  check(repeating(:whole, "-"), "anak", "anak-anak")
  check(repeating(:whole, "-"), "a-b", "a-b-a-b")
  check(repeating(:whole), "wiki", "wikiwiki")
}

test "the first consonant is repeated with a fixed vowel" {
  check(repeating(:first_consonant, "e"), "laki", "lelaki")
  check(repeating(:first_consonant, "e"), "ngiang", "ngengiang")
}

test "a consonant and a vowel are repeated, without the rest of a cluster" {
  change = repeating(:consonant_and_vowel)
  check(change, "sulat", "susulat")
  check(change, "trabaho", "tatrabaho")
  check(change, "ngiti", "ngingiti")
  check(change, "aral", "aaral")
  check(change, "ŋāi", "ŋāŋāi")
}

test "the beginning is repeated through a chosen vowel" {
  check(repeating(:through_vowel(1)), "trabaho", "tratrabaho")
  check(repeating(:through_vowel(2), "-"), "baligtad", "bali-baligtad")
}

test "a closed syllable is repeated with its last consonant, if it has one" {
  change = repeating(:closed_syllable)
  check(change, "kalding", "kalkalding")
  check(change, "sangit", "sangsangit")
  check(change, "dait", "dadait")
}

test "a stem that has no such part isn't repeated" {
  part: Part = each(:consonant_and_vowel, :through_vowel(1), :closed_syllable)
  expect repeating(part).apply("txt".char_list(), sounds()) is none
  expect repeating(:first_consonant).apply("anak".char_list(), sounds()) is none
  expect repeating(:through_vowel(3)).apply("anak".char_list(), sounds()) is none
}

test "a beginning that isn't a true copy isn't removed" {
  expect repeating(:consonant_and_vowel).undo("sasulat".char_list(), sounds()) == []
  expect repeating(:whole, "-").undo("sayur-mayur".char_list(), sounds()) == []
  expect repeating(:whole, "--").undo("".char_list(), sounds()) == []
}
