// Rules about several calls, as someone who searches with the package sees them.

part of affixes

// A search for a root finds every word that's built from it.
pub proof fn search_finds_built_words(
  grammar: Grammar,
  root: Text,
  affixes: List<Text>,
  roots: Set<Text>,
) {
  claim if roots.has(root)
      and grammar.build(root, affixes) returns word
      and grammar.roots_of(word, roots) returns found {
    found.has(root)
  }
}

// A listed root is always its own first root, even if it can also be taken apart.
pub proof fn listed_root_comes_first(grammar: Grammar, root: Text, roots: Set<Text>) {
  require roots.has(root), root != ""
  claim if grammar.roots_of(root, roots) returns found { found.first() == root }

  if grammar.roots_of(root, roots) returns found and grammar.analyze(root, roots) returns analyses {
    bare_root_is_possible(grammar, root)
    prove every analysis in analyses {
      if analysis.affixes.is_empty() { analysis.root == root }
    } by {
      bare_root_is_the_word(grammar, analysis, root)
    }

    prove found.has(root)
  }
}

// The same word gives the same answers in the same order, however the roots were listed.
pub proof fn order_of_roots_is_ignored(
  grammar: Grammar,
  word: Text,
  roots: Set<Text>,
  relisted: Set<Text>,
) {
  require every root: Text { roots.has(root) == relisted.has(root) }
  claim if grammar.analyze(word, roots) returns analyses
      and grammar.analyze(word, relisted) returns others {
    analyses == others
  }

  claim if grammar.roots_of(word, roots) returns found
      and grammar.roots_of(word, relisted) returns others {
    found == others
  }

  if grammar.analyze(word, roots) returns analyses
      and grammar.analyze(word, relisted) returns others {
    analyses_have_one_order(analyses, others)
    if grammar.roots_of(word, roots) returns found
        and grammar.roots_of(word, relisted) returns refound {
      roots_have_one_order(found, refound, analyses)
    }
  }
}
