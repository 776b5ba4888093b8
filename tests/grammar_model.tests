// Compares grammars with the slow model in model.tests, on generated languages.

import affixes { Affix, Analysis, Form, Grammar, Sounds }
import ./model {
  Count, Digraphs, Language, Letter, Letters, Neighbors, Root, Shape, Stems, Step, check_lookups,
  declare, spell, spell_all,
}

test "building and taking apart agree with the model" (language: Language, stranger: Root) {
  grammar = language.grammar()
  roots = Set.of(language.roots.map(root => spell(root)))

  // Words that are forbidden, or have no listed root, are looked up too.
  var expected = Map<Text, List<Analysis>>()
  for root in roots.union(Set.of([spell(stranger)])) {
    for (names, fitted) in language.paradigm(root) {
      is_allowed = root != ""
        and not language.forbidden_names().any(banned => Set.of(names).has_all(Set.of(banned)))
      built: Text? = grammar.build(root, names.reversed()) catch _ { none }
      expect built == if is_allowed { fitted } else { none }

      edit analyses = expected.get_or_insert(fitted else continue, [])
      if is_allowed and roots.has(root) { analyses.push(Analysis { root, affixes: names }) }
    }
  }

  check_lookups(
    expected,
    word => grammar.analyze(word, roots),
    word => grammar.roots_of(word, roots),
  )
}

// Returns every stem of one to four letters.
fn short_stems() -> List<Text> {
  var stems: List<Text> = [""], all = List<Text>()
  for _ in 0..4 {
    stems = stems.flat_map(stem => Letter.all.map(letter => "{stem}{letter.name}"))
    all.extend(stems)
  }

  all
}

// A few roots seldom meet a narrow form or a long digraph, so this tries them all.
fn check_on_short_stems(step: Step, digraphs: [Text]) {
  grammar = Grammar(Sounds("ai", digraphs), [[declare("affix", [step])]])
  for stem in short_stems() {
    built: Text? = grammar.build(stem, ["affix"]) catch _ { none }
    expect built == step.result(stem, digraphs)
  }
}

test "a form with several conditions agrees with the model on every short stem" (
  text: Letters,
  replaces: Letters,
  neighbors: Neighbors?,
  stems: Stems?,
  count: Count?,
) {
  shape = Shape { text, replaces, condition: :several(neighbors, stems, count) }
  check_on_short_stems(:front([shape]), [])
  check_on_short_stems(:back([shape]), [])
}

test "a change agrees with the model on every short stem" (step: Step, digraphs: Digraphs) {
  check_on_short_stems(step, spell_all(digraphs))
}

// Returns the short stems that the affix fits.
fn stems_taking(affix: Affix) -> List<Text> {
  grammar = Grammar(Sounds("ai"), [[affix]])
  short_stems().filter(stem => {
    _ = grammar.build(stem, [affix.name]) catch _ { return false }
    true
  })
}

test "a form is used on just the stems that its list asks for" (
  neighbors: Neighbors,
  stems: Stems,
) {
  listed = spell_all(stems)
  exception = Form("n", stems: listed)
  exceptions = short_stems().filter(stem => listed.has(stem))
  expect stems_taking(Affix("x").prefix_forms([exception])) == exceptions
  expect stems_taking(Affix("x").suffix_forms([exception])) == exceptions

  edges = spell_all(neighbors)
  variant = Form("n", beside: edges)
  expect stems_taking(Affix("x").prefix_forms([variant]))
    == short_stems().filter(stem => edges.any(edge => stem.starts_with(edge)))
  expect stems_taking(Affix("x").suffix_forms([variant]))
    == short_stems().filter(stem => edges.any(edge => stem.ends_with(edge)))
}
