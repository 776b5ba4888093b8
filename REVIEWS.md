# Reviews

## 2027-01-09, at 1d74708

No bug found.

### What was tried
All of it went through a separate program that added the package with `stet add`.

- 4,000 random grammars, with lists and dictionaries, against a model written afresh from README.md.
  All 170,000 builds and 142,000 lookups agreed, in order too. They had ties, empty affixes, shared
  irregular spellings, capitals in roots and affixes, NUL, and letters beyond U+FFFF.
- Each of the 1,433 characters that have a lower case in Unicode 14, in a short and a long word.
- README.md's two examples, and the message for each kind of faulty grammar and entry.
- About 100 words on the sample grammars and dictionaries, words of two million letters, and large
  grammars and dictionaries.

### For the owner to decide
README.md or NOTES.md names each of these gaps, but they could hurt a user. The worst is first.

1. **A search for an unknown word depends on its case.** *mengunduh*, *Mengunduh* and *MENGUNDUH*
   each come back as written, so a query for one misses the others. That goes for every name or new
   word that isn't listed, and the caller still has to lower-case to avoid it.
2. **A root or an affix that's declared with a capital is found only in that exact case.** With a
   suffix *-Nya* and the root *kasih*, *kasih-Nya* gives *kasih*, but *Kasih-Nya* at the start of a
   sentence comes back whole. With *Jakarta* listed, *seJakarta* finds it, but *SeJakarta*,
   *JAKARTA* and *jakarta* don't.
3. **The sample grammars miss whole classes of everyday words,** though their roots are listed.
   - Indonesian: plurals of derived nouns (*penulis-penulis*, *tulisan-tulisan*), and *pekerja*,
     *peserta*, *beternak*, *diketahui*, *kubaca* and *mengkaji*.
   - Tagalog: *niluto*, *namili*, *pag-aaral*, *iinumin*, *gawin* and *upuan*.
   - They also allow too much. *memberikan* (give) has *ikan* (fish) as a second root, and `build`
     makes *memenulis*, *laruhan* and *upuhan*.
4. **Look-alike layers can stall a search, which never gives up.** Take layers that each have three
   suffixes, *a*, *i* and *u*, which replace any final vowel. `roots_of("kata")` took 0.6 s with ten
   layers and 12 s with twelve. With thirteen, it and `analyze` hadn't both ended after 100 s. No
   real language's grammar is likely to do this, but one from a stranger could.

### Smaller notes on speed
- README.md has about 0.1 s for two million letters on the sample grammars. Words of that size with
  many affixes to peel took up to 1 s, as *pengepeng* + two million *k* + *anannyalah* did.
- Making a dictionary slows with both the grammar's affixes and those that each entry takes. It took
  2 s for 100,000 entries that take the last 50 of 300 affixes, and 12 s for 50,000 that take the
  last 200 of 1,000.
- Time isn't in step with a list of forms that share a text and swallow different letters, even if
  an earlier form hides them all. A word took 4 ms with 2,000 such forms, and 0.3 s with 16,000.

## 2027-01-09, at 6f91f87

No bug found. This review looked where the one above didn't, and its gaps still stand.

### What was tried
- Every choice of affixes in both sample grammars and dictionaries, on 64 roots, many of them chosen
  to collide. Each of the 103,000 words had exactly the analyses that built it, in order, and the
  same roots in capitals. With an end cut off, a word was found only if that had been built too.
- About 100 more real words, some in small grammars of Ilokano, Javanese and Sundanese, and words
  with the hyphens and marks of real text.
- All of that again as JavaScript, with the same answers. One dictionary shared by tasks and by
  several cores, and two made from one grammar. `stet release` passes.
- Memory, which stayed at 13 MB over two million lookups. An entry with 64,000 irregular forms, and
  a grammar with 2,400 affixes and 90,000 forbidden pairs, each took under 1 ms a word.

### For the owner to decide
The worst is first.

1. **The sample grammars have more gaps in everyday words.** README.md warns that they miss some.
   - Tagalog doesn't turn *o* into *u* before a final consonant. So *sagutin*, *gamutin*,
     *tanungin*, *tulungan* and *kalungkutan* come back whole though their roots are listed, and
     `build` makes *sagotin* and *tulongan*.
   - Tagalog misses *pambansa*, *panlaro*, *pang-araw* and *kabataan*. It builds *sumulatan*, with
     both -um- and -an, though its comment says that a verb has one voice.
   - Indonesian forbids se- with -i or -kan even under meN- or di-. So *menyetujui* and *disetujui*
     don't find *tuju*, and *menyeimbangkan* doesn't find *imbang*. *disesuaikan* finds *suai* only
     by luck, with its *se* read as the repetition Ce-.
   - Indonesian misses *tulis-menulis*, and a suffix after a hyphen, as in *KTP-nya*.
2. **A search that stalls also fills memory,** and README.md gives only times. With the look-alike
   layers of gap 4 above, `roots_of("kata")` took 350 MB with ten, 1.5 GB with eleven and 6 GB with
   twelve. So a stranger's grammar could take down the caller, and not just hold it up.
   - One affix is enough, though README.md blames only layers. With ten chained changes that each
     drop any final vowel, and then *-an*, `roots_of("katan")` took 4 s and 3 GB.
   - Forbidding the combinations doesn't avoid it. With 22 layers that each have an affix with no
     letters, and every pair of those forbidden, an unknown word took 0.5 s. A root took 1 s and
     730 MB for its 23 analyses.
3. **In a few alphabets, capitals still hide a lower-case root.** Each case follows from the
   ticket's rule of lowering one character at a time. *KIZ* doesn't find *kız*, nor *ΟΔΟΣ* *οδος*.
   And *J̌* and *H̱* have no one-character form, though *ǰ* and *ẖ* do. So even after `unicode.nfc`,
   which README.md advises, *ǰanya* finds *ǰa* and *J̌anya* doesn't.
4. **Only the exact joiner is recognized.** *anak-anak* comes back whole if it has a non-breaking
   hyphen or an en dash, and so does *menulis* with a soft hyphen in it. Typeset text has all three,
   and `unicode.nfc` leaves them as they are.
