// Takes words apart, by removing affixes from the outside in and looking up what's left.

part of affixes

// One way to build a word. The affixes are named from the root outward.
pub data Analysis { root: Text, affixes: List<Text> }

// What's left of a word once some affixes are removed. `removed` has their positions in the
// grammar, from the root outward.
type Candidate { stem: List<Char>, removed: List<Int> }

// Returns every way to build `word` from one of `roots`, which is none for an unknown word. Those
// with the fewest affixes come first, and ties go by the root and then by the affixes' names.
pub fn Grammar.analyze(self, word: Str, roots: Set<Text>) -> List<Analysis> {
  var analyses = @candidates(word.char_list()).filter_map(each => @confirm(each, roots))
  analyses.sort_by(rank)
  analyses.dedup()
  analyses
}

// Returns the words to index or search for in place of `word`. They're the roots of its analyses,
// in that order and once each. An unknown word is returned whole.
pub fn Grammar.roots_of(self, word: Str, roots: Set<Text>) -> List<Text> {
  var found = List<Text>()
  for analysis in take @analyze(word, roots) { found.push_unique(analysis.root) }
  if found.is_empty() { [word] } else { found }
}

fn rank(analysis: Analysis) -> (Int, Str, [Text]) {
  (analysis.affixes.size, analysis.root, analysis.affixes)
}

// Returns every way to remove at most one affix of each layer.
fn Grammar.candidates(self, take word: List<Char>) -> List<Candidate> {
  var found: List<Candidate> = [Candidate { stem: word, removed: [] }]
  for position in reverse 0..@entries.size {
    peeled = found.flat_map(candidate => @peel(candidate, position))
    found.append(peeled)
  }

  found
}

// Returns the ways to remove one more affix, the one at `position`.
fn Grammar.peel(self, candidate: Candidate, position: Int) -> List<Candidate> {
  entry = @entries[position]
  if candidate.removed.first() is some(outer) and @entries[outer].layer == entry.layer { return [] }

  entry.affix.undo(candidate.stem, @sounds)
    .map(stem => Candidate { stem, removed: [position] + candidate.removed })
}

// Returns a candidate's analysis, if its stem is a root and its affixes may go together.
fn Grammar.confirm(self, candidate: Candidate, roots: Set<Text>) -> Analysis? {
  root = Text.from_chars(candidate.stem)
  if root.is_empty() or not roots.has(root) { return none }

  affixes = candidate.removed.map(position => @entries[position].affix.name)
  if @forbidden_among(affixes) is not none { return none }
  Analysis { root, affixes }
}
