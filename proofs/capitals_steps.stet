// The definitions and lemmas behind the claims about words with capitals.

part of affixes

// Whether `merged` has just the lower-case analyses, and the written ones that have other roots.
spec fn is_merged(merged: [Analysis], written: [Analysis], lowered: [Analysis]) -> Bool {
  (every analysis in merged {
    lowered.has(analysis) or (written.has(analysis) and not has_root(lowered, analysis.root))
  })
    and (every analysis in lowered { merged.has(analysis) })
    and every analysis in written { has_root(lowered, analysis.root) or merged.has(analysis) }
}

// A root's analyses in the merged list all come from the list that decides its rank.
proof fn merging_keeps_rank(
  root: Text,
  merged: [Analysis],
  written: [Analysis],
  lowered: [Analysis],
) {
  require is_merged(merged, written, lowered), has_root(merged, root)
  claim (fewest_affixes(root, merged), root) == rank(root, written, lowered)
}

proof fn merging_keeps_ranks(
  found: [Text],
  merged: [Analysis],
  written: [Analysis],
  lowered: [Analysis],
) {
  require is_merged(merged, written, lowered), is_ranked(found, merged)
  require found.size <= 1 or every root in found { has_root(merged, root) }
  claim every j in 0..found.size {
    every i in 0..j {
      rank(found[i], written, lowered) < rank(found[j], written, lowered)
    }
  }

  if found.size > 1 {
    prove every root in found {
      (fewest_affixes(root, merged), root) == rank(root, written, lowered)
    } by {
      merging_keeps_rank(root, merged, written, lowered)
    }
  }
}
