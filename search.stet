// Takes words apart, by removing affixes from the outside in and looking up what's left.

part of affixes

// One way to build a word. The affixes are named from the root outward.
pub data Analysis { root: Text, affixes: List<Text> }

// What's left of a word once some affixes are removed. `removed` has their positions in the
// grammar, from the root outward.
type Candidate { stem: List<Char>, removed: List<Int> }

// Returns every way to build `word` from one of `roots`, which is none for an unknown word. Those
// with the fewest affixes come first, and ties go by the root and then by the affixes' names.
pub fn Grammar.analyze(self, word: Str, roots: Set<Text>) -> List<Analysis> {
  claim terminates

  // Every analysis rebuilds the word exactly, from one of the roots.
  claim every analysis in result { @build(analysis.root, analysis.affixes) == word }
  claim every analysis in result { roots.has(analysis.root) }

  // None has a forbidden combination, or affixes that are out of order.
  claim every analysis in result {
    not @is_forbidden(analysis.affixes) and any positions: List<Int> {
      @is_in_order(positions) and @names_at(positions) == analysis.affixes
    }
  }

  // No way to build the word from one of the roots is missed.
  claim every root in roots {
    every affixes: List<Text> {
      if @build(root, affixes) returns built and built == word {
        any analysis in result {
          analysis.root == root and is_permutation(analysis.affixes, affixes)
        }
      }
    }
  }

  // The roots only decide which of the word's possible analyses are kept.
  claim every analysis: Analysis {
    result.has(analysis) == (roots.has(analysis.root) and @is_possible(analysis, word.char_list()))
  }

  // The order is fixed, and no analysis is repeated.
  claim every i in 1..result.size { comes_before(result[i - 1], result[i]) }

  letters = word.char_list()
  candidates = @candidates(letters)
  var analyses = @confirm(candidates, roots)
  spec confirmed = analyses
  analyses = in_fixed_order(analyses)

  prove every analysis in analyses {
    every candidate in candidates {
      if @is_analysis_of(analysis, candidate) {
        @makes_in_any_order(analysis.root, analysis.affixes, word)
      }
    }
  } by {
    candidate_rebuilds(self, candidate, analysis, word, letters)
  }

  prove every root in roots {
    every affixes: List<Text> {
      if @build(root, affixes) returns built and built == word {
        any analysis in confirmed {
          analysis.root == root and is_permutation(analysis.affixes, affixes)
        }
      }
    }
  } by {
    built_word_has_candidate(self, root, affixes, word, letters)
  }

  analyses
}

// Returns the words to index or search for in place of `word`. They're the roots of its analyses in
// lower case, in that order and once each, along with any that fit it only as it's written or
// with just its first character lowered. An unknown word is returned whole, capitals and all.
pub fn Grammar.roots_of(self, word: Str, roots: Set<Text>) -> List<Text> {
  spec readings = Readings {
    lowered: @analyze(unicode.lower_simple(word), roots),
    written: @analyze(word, roots),
    first_lowered: @analyze(lower_first(word), roots),
  }

  claim terminates

  // These let a proof that calls `roots_of` use the claims of `analyze`.
  claim @analyze(word, roots) returns _
  claim @analyze(unicode.lower_simple(word), roots) returns _
  claim @analyze(lower_first(word), roots) returns _

  // An unknown word stays whole, and a known one gives just the roots that fit.
  claim readings.are_roots_or_word(result, word)

  // The roots that need the fewest affixes come first, ties go by spelling, and none is repeated.
  claim if unicode.lower_simple(word) == word {
    is_ranked(result, readings.written)
  } else {
    readings.is_ranked_with_capitals(result, word)
  }

  roots_of_spellings(word, spelling => @analyze(spelling, roots))
}

// Returns the roots of the analyses, once each, or the word if there are none.
fn roots_or_word(analyses: [Analysis], word: Str) -> List<Text> {
  proved require every i in 1..analyses.size { comes_before(analyses[i - 1], analyses[i]) }
  claim if analyses.is_empty() {
    result == [word]
  } else {
    (every analysis in analyses { result.has(analysis.root) }) and every root in result {
      any analysis in analyses { analysis.root == root }
    }
  }

  claim is_ranked(result, analyses)

  // Any number of roots may share an irregular spelling, so `found` may be too long to search.
  var found = List<Text>(), seen = Set<Str>()
  for at, analysis in analyses {
    // `found` has just the roots of the analyses so far, already in their order.
    invariant every earlier in analyses[..at] { found.has(earlier.root) }
    invariant every root in found {
      any earlier in analyses[..at] { earlier.root == root }
    }

    invariant is_ranked(found, analyses)
    invariant every root: Text { seen.has(root) == found.has(root) }

    proof new_root_ranks_last(found, analyses, at)
    if seen.add(analysis.root) { found.push(analysis.root) }
  }

  if found.is_empty() { [word] } else { found }
}

// Whether the analysis makes the word, with affixes that may go together and are in layer order.
spec fn Grammar.is_possible(self, analysis: Analysis, word: [Char]) -> Bool {
  opaque

  any candidate: Candidate {
    @leads_to(candidate, word) and @is_analysis_of(analysis, candidate)
  }
}

// Whether each root needs fewer affixes than any later one, or as many and is spelled before it.
spec fn is_ranked(roots: [Text], analyses: [Analysis]) -> Bool {
  every j in 0..roots.size {
    every i in 0..j {
      (fewest_affixes(roots[i], analyses), roots[i])
        < (fewest_affixes(roots[j], analyses), roots[j])
    }
  }
}

spec fn fewest_affixes(root: Text, analyses: [Analysis]) -> Int {
  claim every analysis in analyses {
    if analysis.root == root { result <= analysis.affixes.size }
  }

  claim if any analysis in analyses { analysis.root == root } {
    any analysis in analyses { analysis.root == root and analysis.affixes.size == result }
  }

  analyses.filter(each => each.root == root).map(each => each.affixes.size).min() else 0
}

// Sorts the analyses, and drops any that are listed twice.
fn in_fixed_order(take analyses: List<Analysis>) -> List<Analysis> {
  claim every analysis in result { (old analyses).has(analysis) }
  claim every analysis in old analyses { result.has(analysis) }
  claim every i in 1..result.size { comes_before(result[i - 1], result[i]) }

  prove is_strict_weak_order(analyses, comes_before)
  analyses.sort_with(comes_before)
  analyses.dedup()
  prove every i in 1..analyses.size { not comes_before(analyses[i], analyses[i - 1]) }
  analyses
}

fn comes_before(a: Analysis, b: Analysis) -> Bool {
  claim result == ((a.affixes.size, a.root, a.affixes) < (b.affixes.size, b.root, b.affixes))

  if a.affixes.size != b.affixes.size { return a.affixes.size < b.affixes.size }
  if a.root != b.root { a.root < b.root } else { a.affixes < b.affixes }
}

// Returns every way to remove at most one affix of each layer.
fn Grammar.candidates(self, word: [Char]) -> List<Candidate> {
  claim every candidate in result { @leads_to(candidate, word) }
  claim every candidate: Candidate {
    if @leads_to(candidate, word) { result.has(candidate) }
  }

  var found: List<Candidate> = [Candidate { stem: word, removed: [] }]
  for position in reverse 0..@layered_affixes.size {
    invariant every candidate in found {
      @leads_to(candidate, word) and candidate.is_from(position)
    }

    invariant every candidate: Candidate {
      if @leads_to(candidate, word) and candidate.is_from(position) { found.has(candidate) }
    }

    peeled = found.flat_map(candidate => @peel(candidate, position))
    prove every outer in found {
      every inner: Candidate {
        if @is_peeled(inner, outer, position) { @leads_to(inner, word) and inner.is_from(position) }
      }
    } by {
      peeling_is_sound(self, inner, outer, position, word)
    }

    prove every inner in peeled {
      any outer in found { @is_peeled(inner, outer, position) }
    }

    prove every inner in peeled { @leads_to(inner, word) and inner.is_from(position) }
    prove every outer in found {
      every inner: Candidate {
        if @is_peeled(inner, outer, position) { peeled.has(inner) }
      }
    }

    prove every inner: Candidate {
      if @leads_to(inner, word) and inner.removed.first() == position { peeled.has(inner) }
    } by {
      peeling_is_complete(self, inner, position, word)
    }

    found.append(peeled)
  }

  found
}

// Returns the ways to remove one more affix, the one at `position`.
fn Grammar.peel(self, candidate: Candidate, position: Int) -> List<Candidate> {
  proved require 0 <= position < @layered_affixes.size
  proved require every outer in candidate.removed { 0 <= outer < @layered_affixes.size }
  claim every inner in result { @is_peeled(inner, candidate, position) }
  claim every inner: Candidate {
    if @is_peeled(inner, candidate, position) { result.has(inner) }
  }

  layered = @layered_affixes[position]
  if candidate.removed.first() is some(outer) and @layered_affixes[outer].layer == layered.layer {
    return []
  }

  layered.affix.undo(candidate.stem, @sounds)
    .map(stem => Candidate { stem, removed: [position] + candidate.removed })
}

// Returns the analyses of the candidates whose stems are roots, and whose affixes may go together.
fn Grammar.confirm(self, candidates: [Candidate], roots: Set<Text>) -> List<Analysis> {
  proved require every candidate in candidates { @is_in_order(candidate.removed) }
  claim @are_analyses_of(result, candidates, roots)

  var analyses = List<Analysis>()
  for at, candidate in candidates {
    invariant @are_analyses_of(analyses, candidates[..at], roots)

    root = Text.from_chars(candidate.stem)
    prove every listed in roots {
      if spells(candidate.stem, listed) { listed == root }
    } by {
      spelling_is_unique(listed, candidate.stem, root, candidate.stem)
    }

    if root.is_empty() or not roots.has(root) { continue }

    affixes = candidate.removed.map(position => @layered_affixes[position].affix.name)
    if @forbidden_among(affixes) is none { analyses.push(Analysis { root, affixes }) }
  }

  analyses
}
