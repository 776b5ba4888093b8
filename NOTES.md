# Notes

## Open questions
SPEC.md leaves these open. Each has the answer that the package gives today.

- **Is a listed root taken apart too?** Yes. With *beruang* (bear) and *uang* (money) both listed,
  *beruang* has both roots, since "all are returned".
- **Which fixed order?** Fewest affixes first, then by root, then by the affixes' names.
- **Can a combination be forbidden for one root only?** No. A forbidden combination names affixes,
  so a well-formed word that nobody uses is still built and recognized.

## Rules that must always hold
1. Every analysis that I get back rebuilds exactly the word that I gave, from one of my roots.
2. If a word can be built from one of my roots, taking it apart finds that root with those affixes.
3. I never get half of a paired affix: both halves are added or removed together.
4. I never get a forbidden combination, or affixes out of their allowed order.
5. The same word gives the same answers in the same order, however my roots were listed.
6. A word that no root fits comes back whole.
7. What I declare is what's applied, and a valid grammar or choice of affixes is never refused.

## Other rules
- An empty root is never matched, so a blank line in a list of roots doesn't make a word of an affix.
- Naming one affix twice in `build` is refused, as two from one layer. An affix that can occur in
  two places is declared twice, under two names.
- A grammar is refused if two affixes share a name, a forbidden combination is empty or names an
  unknown affix, or a digraph has a vowel in it.
- Every character that isn't a declared vowel counts as a consonant, even a hyphen. Where several
  digraphs match, the longest counts.
- A form with an empty `beside` or `stems` fits no stem. To have no such condition, leave it out.
- An infix goes in front of a stem that starts with a vowel. One that goes before the first vowel
  doesn't fit a stem with none, and a repetition doesn't fit a stem that lacks the part to copy.
- Roots and names are ordered by their code points, and not by any language's alphabet.
