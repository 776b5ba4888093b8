// What the tests of both samples share.

import affixes { Analysis, Grammar }

// Checks that the affixes make `word` of `root`, and that `word` is taken apart into them again.
pub fn check_round_trip(grammar: Grammar, root: Str, affixes: List<Text>, word: Str) {
  known = Set<Text>.of([root])
  expect grammar.build(root, affixes) == word
  expect grammar.analyze(word, known) == [Analysis { root, affixes }]
  expect grammar.roots_of(word, known) == [root]
}
