# Notes

## Open questions
- May the order of a word's roots change along with the names of its affixes? A forbidden
  combination can't say "only with -kan", so *member-kan* and *diber-kan* are paired affixes, and
  each counts as one. With *beres* and *es* listed, *membereskan* gives es, beres, where counting
  ber-, meN- and -kan as three would put beres first. That would take a new kind of rule in
  `Grammar`, so for now the fewest affixes decide, as everywhere else.

## Rules that must always hold
1. Every analysis that I get back rebuilds exactly the word that I gave, from one of my roots.
2. If a word can be built from one of my roots, taking it apart finds that root with those affixes.
3. I never get half of a paired affix: both halves are added or removed together.
4. I never get a forbidden combination, or affixes out of their allowed order.
5. The same word gives the same answers in the same order, however my roots were listed.
6. A word that no root fits comes back whole.
7. What I declare is what's applied, and a valid grammar or choice of affixes is never refused.
8. With a dictionary, a word's analyses are exactly the roots and affixes that build it with that
   dictionary, in the same order however the entries were listed.
9. I never get a root with an affix that it doesn't take, or with a combination that its entry or
   the grammar forbids. An irregular form excuses neither.
10. A dictionary whose entries have only roots gives the same answers for those roots as a plain
    list of them.
11. Writing a word with capitals never loses a root that it has in lower case.
12. Looking words up in lower case changes no answer for a word with no capitals.
13. A word has every listed root that it has with its first character lowered.

## Other rules
- A listed root is taken apart too. With *beruang* (bear) and *uang* (money) both listed, *beruang*
  has both roots.
- Answers go by fewest affixes, then by root, then by the affixes' names.
- Forms match letters, so one may swallow half of a digraph. With *kh* declared,
  `Form("meng", replaces: "k")` makes *menghawatir* of *khawatir*.
- A search never gives up, however much time or memory it takes.
- A vowel is one character. Sundanese *eu* counts as two, and a combining accent as a letter of its
  own, so a repetition or an infix can split them.
- An empty root is never matched, so a blank line in a list of roots doesn't make a word of an affix.
- A form with no text may swallow a whole stem. The word is then empty, and is taken apart like any
  other.
- Naming one affix twice in `build` is refused, as two from one layer. An affix that can occur in
  two places is declared twice, under two names.
- A grammar is refused if two affixes share a name, a forbidden combination is empty or names an
  unknown affix, or a digraph has a vowel in it.
- Every character that isn't a declared vowel counts as a consonant, even a hyphen. Where several
  digraphs match, the longest counts.
- A form with an empty `beside` or `stems` fits no stem. To have no such condition, leave it out.
- An infix goes in front of a stem that starts with a vowel. One that goes before the first vowel
  doesn't fit a stem with none, and a repetition doesn't fit a stem that lacks the part to copy.
- Roots and names are ordered by their code points, and not by any language's alphabet.

## Rules of capitals
- Asking for just a word's roots, with a list or a dictionary, looks it up in lower case. It gives
  the roots that the lower-case word does, in the same order and once each. Building a word and
  asking for its analyses match case exactly.
- Each character is lowered on its own, by Unicode's one-to-one mapping. So *İ* becomes *i*, and *Σ*
  becomes *σ* even at the end of a word. Accents aren't dropped or normalized.
- Rule 2 outranks that where a root, an affix or an irregular spelling has a capital, as in *Bali*
  or *-Nya*. So the roots that fit the word only as it's written are returned too, each in its place
  by fewest affixes and then by spelling. A root that fits both ways has its lower-case place.
- The word is also looked up with only its first character lowered, even if that isn't a letter. A
  root that's found only that way takes its place in the same way, and never moves the others.
- A word that's itself a listed root is its own first root, even ahead of its lower-case spelling.
- No other spelling is tried, so *JAKARTA* and *jakarta* don't find a root listed as *Jakarta*. An
  unknown word comes back as it was written.
- No spelling is taken apart twice. So a word with no capitals takes about as long as its analyses
  do, and one with only a first capital as long as those of its two spellings.

## Rules of a dictionary
- An entry takes every affix unless it lists some, and none if its list is empty. Its forbidden
  combinations are on top of the grammar's. The root alone is always a word.
- An irregular form applies when its affixes are exactly the word's innermost ones, in layer order.
  If several apply, the one with the most affixes wins.
- Its spelling stands for the root and those affixes whole, both halves of a pair included, even
  where they wouldn't have fitted. The other affixes are added to that spelling by the usual rules.
  What the rules alone would have made is neither built nor recognized.
- An analysis has the entry's root and all of the affixes, including those of an irregular form.
  Roots may share an irregular spelling, and all are returned.
- A word takes about as long among 100,000 entries as among 100, even if each has irregular forms.
  The exception is a spelling that very many entries share, since each of them has to be checked.
- A dictionary is refused, naming the root and the fault, exactly when:
  - a root is empty, or has two entries;
  - an entry names an affix that the grammar lacks, or has an empty forbidden combination;
  - an irregular form has no affixes or an empty spelling, has the same affixes as another in its
    entry, or has affixes that couldn't go together on that root.
- Of several faulty entries, the first is named.
- Where `build` has several reasons to refuse, it gives the first of these: an empty root, a root
  with no entry, affixes that the grammar doesn't allow, an affix that isn't taken, a combination
  that the entry forbids, and an affix that doesn't fit.

## Rules of the samples
- Before Tagalog -in, -an and the ending of ka-an, an *o* just before the root's one final consonant
  becomes *u*, unless it follows another *o*. The consonants are those of the Filipino alphabet, in
  lower case, with *ñ* and *ng*. A final *d* becomes *r* either way.
- A Tagalog root that's listed with a glottal stop takes no *h*, and its final *o* becomes *u*.
- Indonesian se- goes with -i and -kan, with or without a prefix outside it.
- meN-, meN-doubled and di- go outside ber- only with -kan. Such a word has one paired affix in place
  of the three: member-kan, member-doubled-kan or diber-kan. They never go outside peN- or
  peN-doubled. memper- and diper- are affixes of their own, and may go outside any inner prefix.
- Tagalog -um- never goes with -an, but mag- does.
