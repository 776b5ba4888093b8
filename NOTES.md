# Notes

## Open questions
SPEC.md leaves these open. Each has the answer that the package gives today.

- **Is a listed root taken apart too?** Yes. With *beruang* (bear) and *uang* (money) both listed,
  *beruang* has both roots, since "all are returned".
- **Which fixed order?** Fewest affixes first, then by root, then by the affixes' names.
- **Can a combination be forbidden for one root only?** No. A forbidden combination names affixes,
  so a well-formed word that nobody uses is still built and recognized.
- **May a form swallow half of a digraph?** Yes, since forms match letters. With *kh* declared,
  `Form("meng", replaces: "k")` makes *menghawatir* of *khawatir*. Matching whole sounds would stop
  that, but `beside: ["k"]` would then no longer cover *kh*, which the Indonesian sample relies on.
- **Should a search give up when it has too much to try?** It never does, since "all are returned".
  So a grammar with many look-alike layers can take seconds and gigabytes on one word, as README.md
  says. The alternative is a limit that the caller sets, with a failure when it's reached.
- **Can a vowel be spelled with several characters?** No. Sundanese *eu* counts as two vowels, and a
  combining accent as a letter of its own, so a repetition or an infix can split them. The
  alternative is a list of such vowels, like the digraphs.

## Rules that must always hold
1. Every analysis that I get back rebuilds exactly the word that I gave, from one of my roots.
2. If a word can be built from one of my roots, taking it apart finds that root with those affixes.
3. I never get half of a paired affix: both halves are added or removed together.
4. I never get a forbidden combination, or affixes out of their allowed order.
5. The same word gives the same answers in the same order, however my roots were listed.
6. A word that no root fits comes back whole.
7. What I declare is what's applied, and a valid grammar or choice of affixes is never refused.

## Other rules
- An empty root is never matched, so a blank line in a list of roots doesn't make a word of an affix.
- A form with no text may swallow a whole stem. The word is then empty, and is taken apart like any
  other.
- Naming one affix twice in `build` is refused, as two from one layer. An affix that can occur in
  two places is declared twice, under two names.
- A grammar is refused if two affixes share a name, a forbidden combination is empty or names an
  unknown affix, or a digraph has a vowel in it.
- Every character that isn't a declared vowel counts as a consonant, even a hyphen. Where several
  digraphs match, the longest counts.
- A form with an empty `beside` or `stems` fits no stem. To have no such condition, leave it out.
- An infix goes in front of a stem that starts with a vowel. One that goes before the first vowel
  doesn't fit a stem with none, and a repetition doesn't fit a stem that lacks the part to copy.
- Roots and names are ordered by their code points, and not by any language's alphabet.
