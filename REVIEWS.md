# Reviews

## 2027-01-09, at 1d74708

No bug found.

### What was tried
All of it went through a separate program that added the package with `stet add`.

- 4,000 random grammars, with lists and dictionaries, against a model written afresh from README.md.
  All 170,000 builds and 142,000 lookups agreed, in order too. They had ties, empty affixes, shared
  irregular spellings, capitals in roots and affixes, NUL, and letters beyond U+FFFF.
- Each of the 1,433 characters that have a lower case in Unicode 14, in a short and a long word.
- README.md's two examples, and the message for each kind of faulty grammar and entry.
- About 100 words on the sample grammars and dictionaries, words of two million letters, and large
  grammars and dictionaries.

### For the owner to decide
README.md or NOTES.md names each of these gaps, but they could hurt a user. The worst is first.

1. **A search for an unknown word depends on its case.** *mengunduh*, *Mengunduh* and *MENGUNDUH*
   each come back as written, so a query for one misses the others. That goes for every name or new
   word that isn't listed, and the caller still has to lower-case to avoid it.
2. **A root or an affix that's declared with a capital is found only in that exact case.** With a
   suffix *-Nya* and the root *kasih*, *kasih-Nya* gives *kasih*, but *Kasih-Nya* at the start of a
   sentence comes back whole. With *Jakarta* listed, *seJakarta* finds it, but *SeJakarta*,
   *JAKARTA* and *jakarta* don't.
3. **The sample grammars miss whole classes of everyday words,** though their roots are listed.
   - Indonesian: plurals of derived nouns (*penulis-penulis*, *tulisan-tulisan*), and *pekerja*,
     *peserta*, *beternak*, *diketahui*, *kubaca* and *mengkaji*.
   - Tagalog: *niluto*, *namili*, *pag-aaral*, *iinumin*, *gawin* and *upuan*.
   - They also allow too much. *memberikan* (give) has *ikan* (fish) as a second root, and `build`
     makes *memenulis*, *laruhan* and *upuhan*.
4. **Look-alike layers can stall a search, which never gives up.** Take layers that each have three
   suffixes, *a*, *i* and *u*, which replace any final vowel. `roots_of("kata")` took 0.6 s with ten
   layers and 12 s with twelve. With thirteen, it and `analyze` hadn't both ended after 100 s. No
   real language's grammar is likely to do this, but one from a stranger could.

### Smaller notes on speed
- README.md has about 0.1 s for two million letters on the sample grammars. Words of that size with
  many affixes to peel took up to 1 s, as *pengepeng* + two million *k* + *anannyalah* did.
- Making a dictionary slows with both the grammar's affixes and those that each entry takes. It took
  2 s for 100,000 entries that take the last 50 of 300 affixes, and 12 s for 50,000 that take the
  last 200 of 1,000.
- Time isn't in step with a list of forms that share a text and swallow different letters, even if
  an earlier form hides them all. A word took 4 ms with 2,000 such forms, and 0.3 s with 16,000.
