# Notes

## Rules that must always hold
These hold with a list of roots and with a dictionary.

1. Every analysis that I get back rebuilds exactly the word that I gave, from one of my roots.
2. If a word can be built from one of my roots, taking it apart finds that root with those affixes.
3. I never get half of a paired affix: both halves are added or removed together.
4. I never get affixes out of their allowed order, a combination that the grammar or the root's
   entry forbids, or an affix that the root doesn't take. An irregular form excuses none of these.
5. The same word gives the same answers in the same order, however my roots or entries were listed.
6. A word that no root fits comes back whole.
7. What I declare is what's applied, and a valid grammar or choice of affixes is never refused.
8. A dictionary whose entries have only roots gives the same answers for those roots as a plain
   list of them.
9. Capitals never lose a root. A word has every listed root that it has in lower case, or with just
   its first character lowered.

## Other rules
- A listed root is taken apart too. With *beruang* (bear) and *uang* (money) both listed, *beruang*
  has both roots.
- A word's first character is the one that's lowered for the start of a sentence, even if it isn't
  a letter.
- An empty root is never matched, so a blank line in a list of roots doesn't make a word of an affix.
- A form with no text may swallow a whole stem. The word is then empty, and is taken apart like any
  other.
- Naming one affix twice in `build` is refused, as two from one layer. An affix that can occur in
  two places is declared twice, under two names.
- Every character that isn't a declared vowel counts as a consonant, even a hyphen.
- A form with an empty `beside` or `stems` fits no stem. To have no such condition, leave it out.
- An infix goes in front of a stem that starts with a vowel. One that goes before the first vowel
  doesn't fit a stem with none, and a repetition doesn't fit a stem that lacks the part to copy.

## Rules of a dictionary
- Of several faulty entries, the first is named.
- Where `build` has several reasons to refuse, it gives the first of these: an empty root, a root
  with no entry, affixes that the grammar doesn't allow, an affix that isn't taken, a combination
  that the entry forbids, and an affix that doesn't fit.

## Rules of the samples
- Before Tagalog -in, -an and the ending of ka-an, an *o* just before the root's one final consonant
  becomes *u*, unless it follows another *o*. The consonants are those of the Filipino alphabet, in
  lower case, with *ñ* and *ng*. A final *d* becomes *r* either way.
- Before those endings, a final *o* becomes *u* even in a root that's listed with a glottal stop.
- Tagalog -um- never goes with -an.
- Indonesian se- goes with -i and -kan, with or without a prefix outside it.
- meN-doubled goes outside ber- only with -kan, as meN- and di- do. None of the three goes outside
  peN- or peN-doubled.
