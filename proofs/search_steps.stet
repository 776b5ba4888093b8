// The definitions and lemmas behind the claims in search.stet.

part of affixes

// Whether adding the removed affixes again is allowed by their layers, and gives `word`.
spec fn Grammar.leads_to(self, candidate: Candidate, word: [Char]) -> Bool {
  opaque

  @is_in_order(candidate.removed) and @derive(candidate.removed, candidate.stem) == word
}

// Whether the innermost affix that was removed, if any, is at `position` or later.
spec fn Candidate.is_from(self, position: Int) -> Bool {
  @removed.is_empty() or @removed[0] >= position
}

// Whether `inner` is `outer` without the affix at `position`.
spec fn Grammar.is_peeled(self, inner: Candidate, outer: Candidate, position: Int) -> Bool {
  opaque

  @layered_affixes.get(position) is some(layered)
    and inner.removed == [position] + outer.removed
    and layered.affix.word_from(inner.stem, @sounds) == outer.stem
    and (outer.removed.is_empty() or @layered_affixes.get(outer.removed[0])?.layer != layered.layer)
}

// Whether the analysis spells out the candidate, and has a root and affixes that `build` accepts.
spec fn Grammar.is_analysis_of(self, analysis: Analysis, candidate: Candidate) -> Bool {
  spells(candidate.stem, analysis.root)
    and analysis.root != ""
    and analysis.affixes == @names_at(candidate.removed)
    and not @is_forbidden(analysis.affixes)
}

// Whether these are the analyses of just those candidates that have one with a listed root.
spec fn Grammar.are_analyses_of(
  self,
  analyses: [Analysis],
  candidates: [Candidate],
  roots: Set<Text>,
) -> Bool {
  (every analysis in analyses {
    roots.has(analysis.root)
      and any candidate in candidates { @is_analysis_of(analysis, candidate) }
  })
    and every candidate in candidates {
      every root in roots {
        if root != ""
            and spells(candidate.stem, root)
            and not @is_forbidden(@names_at(candidate.removed)) {
          any analysis in analyses {
            analysis.root == root and analysis.affixes == @names_at(candidate.removed)
          }
        }
      }
    }
}

// A text has only one list of letters, and a list of letters spells only one text.
proof fn spelling_is_unique(a: Str, a_letters: [Char], b: Str, b_letters: [Char]) {
  require spells(a_letters, a), spells(b_letters, b)
  claim (a == b) == (a_letters == b_letters)

  unicode.utf8_round_trips_text(a)
  unicode.utf8_round_trips_text(b)
}

// Removing one more affix from a candidate gives another one for the same word.
proof fn peeling_is_sound(
  grammar: Grammar,
  inner: Candidate,
  outer: Candidate,
  position: Int,
  word: [Char],
) {
  require grammar.leads_to(outer, word), outer.is_from(position + 1)
  require grammar.is_peeled(inner, outer, position)
  claim grammar.leads_to(inner, word) and inner.is_from(position)
}

// A candidate whose innermost affix is at `position` comes from one that still has that affix.
proof fn peeling_is_complete(grammar: Grammar, inner: Candidate, position: Int, word: [Char]) {
  require grammar.leads_to(inner, word), inner.removed.first() == position
  claim any outer: Candidate {
    grammar.leads_to(outer, word)
      and outer.is_from(position + 1)
      and grammar.is_peeled(inner, outer, position)
  }
}

// Building a candidate's analysis gives the word that the candidate came from.
proof fn candidate_rebuilds(
  grammar: Grammar,
  candidate: Candidate,
  analysis: Analysis,
  word: Str,
  letters: [Char],
) {
  require spells(letters, word), grammar.leads_to(candidate, letters)
  require grammar.is_analysis_of(analysis, candidate)
  claim grammar.makes_in_any_order(analysis.root, analysis.affixes, word)
}

// Each way to build a word is one of its candidates.
proof fn built_word_has_candidate(
  grammar: Grammar,
  root: Str,
  affixes: List<Text>,
  word: Str,
  letters: [Char],
) {
  require spells(letters, word), grammar.build(root, affixes) returns built and built == word
  claim any candidate: Candidate {
    grammar.leads_to(candidate, letters)
      and root != ""
      and spells(candidate.stem, root)
      and is_permutation(grammar.names_at(candidate.removed), affixes)
      and not grammar.is_forbidden(grammar.names_at(candidate.removed))
  }

  if grammar.choose(affixes) returns removed
      and grammar.derive(removed, root.char_list()) is some(derived) {
    candidate = Candidate { stem: root.char_list(), removed }
    prove grammar.leads_to(candidate, letters)
  }
}

// A root that no earlier analysis has goes after all of the roots that they do have.
proof fn new_root_ranks_last(found: [Text], analyses: [Analysis], at: Int) {
  require 0 <= at < analyses.size
  require every i in 1..analyses.size { comes_before(analyses[i - 1], analyses[i]) }
  require every earlier in analyses[..at] { found.has(earlier.root) }
  require every root in found {
    any earlier in analyses[..at] { earlier.root == root }
  }

  require is_ranked(found, analyses)
  claim found.has(analyses[at].root) or is_ranked(found + [analyses[at].root], analyses)

  prove every j in 0..analyses.size {
    every i in 0..j {
      (analyses[i].affixes.size, analyses[i].root) <= (analyses[j].affixes.size, analyses[j].root)
    }
  }
}

// An analysis with no affixes has the word itself as its root.
proof fn bare_root_is_the_word(grammar: Grammar, analysis: Analysis, word: Text) {
  require grammar.is_possible(analysis, word.char_list()), analysis.affixes.is_empty()
  claim analysis.root == word

  spelling_is_unique(analysis.root, word.char_list(), word, word.char_list())
}

// Any word can be analyzed as a root with no affixes.
proof fn bare_root_is_possible(grammar: Grammar, root: Text) {
  require root != ""
  claim grammar.is_possible(Analysis { root, affixes: [] }, root.char_list())

  candidate = Candidate { stem: root.char_list(), removed: [] }
  prove grammar.leads_to(candidate, root.char_list())
  prove grammar.is_analysis_of(Analysis { root, affixes: [] }, candidate)
}

proof fn analyses_have_one_order(a: [Analysis], b: [Analysis]) {
  require every i in 1..a.size { comes_before(a[i - 1], a[i]) }
  require every i in 1..b.size { comes_before(b[i - 1], b[i]) }
  require every analysis in a { b.has(analysis) }
  require every analysis in b { a.has(analysis) }
  claim a == b

  prove every j in 0..a.size {
    every i in 0..j { comes_before(a[i], a[j]) }
  }

  prove every j in 0..b.size {
    every i in 0..j { comes_before(b[i], b[j]) }
  }

  same_members_sorted(a, b, comes_before)
}
