// The changes in README.md's table, declared as a user would. No claim covers an argument's
// default, so these leave out all that they can.

import affixes { Affix, Form, Grammar, Sounds }

fn check(affix: Affix, root: Str, word: Str) {
  grammar = Grammar(Sounds("aeiou"), [[affix]])
  expect grammar.build(root, [affix.name]) == word
  expect grammar.roots_of(word, Set<Text>.of([root])) == [root]
}

test "an infix goes before the first vowel, unless it's told otherwise" {
  check(Affix("-um-").infix("um"), "trabaho", "trumabaho")
  check(Affix("-um-").infix("um", :after_first_consonant), "trabaho", "tumrabaho")
}

test "a repetition has no joiner, unless it's given one" {
  check(Affix("plural").repeat(:whole, "-"), "anak", "anak-anak")
  check(Affix("CV-").repeat(:consonant_and_vowel), "trabaho", "tatrabaho")
  check(Affix("CV-").repeat(:consonant_and_vowel), "aral", "aaral")
  check(Affix("Ce-").repeat(:first_consonant, "e"), "laki", "lelaki")
  check(Affix("CVCV-").repeat(:through_vowel(2), "-"), "baligtad", "bali-baligtad")
  check(Affix("CVC-").repeat(:closed_syllable), "kalding", "kalkalding")
}

test "there are no digraphs, unless they're declared" {
  check(Affix("CV-").repeat(:consonant_and_vowel), "ngiti", "ningiti")
}

test "a form for an empty list of exceptions or neighbors isn't used" {
  none_listed = List<Text>()
  form = each(Form("bel", stems: none_listed), Form("be", beside: none_listed))
  check(Affix("ber-").prefix_forms([form, Form("ber")]), "jalan", "berjalan")
}
