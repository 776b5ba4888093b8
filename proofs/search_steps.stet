// The lemmas behind the claims in search.stet.

part of affixes

import unicode

// A text has only one list of letters, and a list of letters spells only one text.
proof fn spelling_is_unique(a: Str, a_letters: [Char], b: Str, b_letters: [Char]) {
  require spells(a_letters, a), spells(b_letters, b)
  claim (a == b) == (a_letters == b_letters)

  unicode.utf8_round_trips_text(a)
  unicode.utf8_round_trips_text(b)
}

// Removing one more affix from a candidate gives another one for the same word.
proof fn peeling_is_sound(
  grammar: Grammar,
  inner: Candidate,
  outer: Candidate,
  position: Int,
  word: [Char],
) {
  require grammar.leads_to(outer, word), outer.is_from(position + 1)
  require grammar.is_peeled(inner, outer, position)
  claim grammar.leads_to(inner, word) and inner.is_from(position)

  prove inner.removed[1..] == outer.removed
}

// A candidate whose innermost affix is at `position` comes from one that still has that affix.
proof fn peeling_is_complete(grammar: Grammar, inner: Candidate, position: Int, word: [Char]) {
  require grammar.leads_to(inner, word), inner.removed.first() == position
  claim any outer: Candidate {
    grammar.leads_to(outer, word)
      and outer.is_from(position + 1)
      and grammar.is_peeled(inner, outer, position)
  }

  if grammar.entries[position].affix.word_from(inner.stem, grammar.sounds) is some(stem) {
    outer = Candidate { stem, removed: inner.removed[1..] }
    prove grammar.leads_to(outer, word)
      and outer.is_from(position + 1)
      and grammar.is_peeled(inner, outer, position)
  }
}

proof fn candidate_rebuilds(
  grammar: Grammar,
  candidate: Candidate,
  analysis: Analysis,
  word: Str,
  letters: [Char],
) {
  require spells(letters, word), grammar.leads_to(candidate, letters)
  require grammar.is_analysis_of(analysis, candidate)
  claim grammar.makes(analysis.root, analysis.affixes, word)

  prove grammar.is_in_order(candidate.removed)
  prove grammar.derive(candidate.removed, candidate.stem) == letters
}

proof fn built_word_has_candidate(
  grammar: Grammar,
  root: Str,
  affixes: List<Text>,
  word: Str,
  letters: [Char],
) {
  require spells(letters, word), grammar.build(root, affixes) returns built and built == word
  claim any candidate: Candidate {
    grammar.leads_to(candidate, letters)
      and root != ""
      and spells(candidate.stem, root)
      and is_permutation(grammar.names_at(candidate.removed), affixes)
      and not grammar.is_forbidden(grammar.names_at(candidate.removed))
  }

  if grammar.choose(affixes) returns removed
      and grammar.derive(removed, root.char_list()) is some(derived) {
    spelling_is_unique(word, derived, word, letters)
    candidate = Candidate { stem: root.char_list(), removed }
    prove grammar.leads_to(candidate, letters)
    prove not grammar.is_forbidden(grammar.names_at(candidate.removed))
  }
}
