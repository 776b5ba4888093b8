# Notes

## Open questions
SPEC.md leaves these open. Each has the answer that the package gives today.

- **Is a listed root taken apart too?** Yes. With *beruang* (bear) and *uang* (money) both listed,
  *beruang* has both roots, since "all are returned".
- **Which fixed order?** Fewest affixes first, then by root, then by the affixes' names.
- **Can a combination be forbidden for one root only?** No. A forbidden combination names affixes,
  so a well-formed word that nobody uses is still built and recognized.

## Rules that must always hold
1. Every analysis that I get back rebuilds exactly the word that I gave, from one of my roots.
2. If a word can be built from one of my roots, taking it apart finds that root with those affixes.
3. I never get half of a paired affix: both halves are added or removed together.
4. I never get a forbidden combination, or affixes out of their allowed order.
5. The same word gives the same answers in the same order, however my roots were listed.
6. A word that no root fits comes back whole.
