// Adds entries to the slow model in model.tests, and compares dictionaries with it. An entry is
// generated with any faults, and the model says whether it has one.

import affixes { Analysis, Dictionary, DictionaryEntry, IrregularForm }
import ./model { Language, Root, check_lookups, result_of, spell, spell_all }

// Each number picks one of the affixes, except that 255 stands for one that the grammar lacks.
type Picks = List<u8> where it.size <= 3
type Exceptions = List<(Picks, Root)> where it.size <= 6
type Bans = List<Picks> where it.size <= 2
type Facts { takes: (Picks, Picks)?, forbidden: Bans, irregular: Exceptions }

fn Language.picked(self, picks: [u8]) -> List<Text> {
  names = @names()
  picks.map(pick => if pick == 255 { "lacking" } else { names[Int(pick) % names.size] })
}

fn Language.entry(self, root: Root, facts: Facts) -> DictionaryEntry {
  DictionaryEntry {
    root: spell(root),
    takes: facts.takes.map(((first, more)) => @picked(first + more)),
    forbidden: facts.forbidden.map(picks => @picked(picks)),
    irregular: facts.irregular.map(((picks, spelling)) => {
      IrregularForm { affixes: @picked(picks), spelling: spell(spelling) }
    }),
  }
}

// A name's first character is its layer.
fn Language.allows(self, entry: DictionaryEntry, names: [Text]) -> Bool {
  chosen = Set.of(names)
  Set.of(names.map(name => name[0])).size == names.size
    and Set.of(entry.takes else @names()).has_all(chosen)
    and not (@forbidden_names() + entry.forbidden).any(banned => chosen.has_all(Set.of(banned)))
}

fn Language.is_faulty(self, entry: DictionaryEntry) -> Bool {
  forms = entry.irregular
  named = (entry.takes else []) + entry.forbidden.join([]) + forms.flat_map(form => form.affixes)
  entry.root == ""
    or named.has("lacking")
    or entry.forbidden.has([])
    or forms.any(form => form.affixes == [] or form.spelling == "")
    or forms.any(form => not @allows(entry, form.affixes))
    or Set.of(forms.map(form => form.affixes.sorted())).size < forms.size
}

// Returns the entry that grows from a bare root by one part at a time. Most generated entries have
// a fault, so a part that adds one is tried and then left out.
fn Language.grow(self, wanted: DictionaryEntry, try_out: fn(DictionaryEntry)) -> DictionaryEntry {
  var entry = DictionaryEntry { root: wanted.root }
  var parts: List<DictionaryEntry> = [DictionaryEntry { ..entry, takes: wanted.takes }]
  for banned in wanted.forbidden { parts.push(DictionaryEntry { ..entry, forbidden: [banned] }) }
  for form in wanted.irregular { parts.push(DictionaryEntry { ..entry, irregular: [form] }) }

  for part in parts {
    grown = DictionaryEntry {
      root: entry.root,
      takes: part.takes else entry.takes,
      forbidden: entry.forbidden + part.forbidden,
      irregular: entry.irregular + part.irregular,
    }

    try_out(grown)
    if not @is_faulty(grown) { entry = grown }
  }

  entry
}

test "a dictionary is refused just when the model finds a fault" (
  language: Language,
  facts: [Facts; 6],
) {
  grammar = language.grammar()
  var entries = List<DictionaryEntry>()
  for at, root in language.roots {
    is_new = entries.all(other => other.root != spell(root))
    entry = language.grow(language.entry(root, facts[at]), tried => {
      var refused: Text? = none
      _ = Dictionary(grammar, entries + [tried]) catch error { refused = error.root }
      expect refused == if is_new and not language.is_faulty(tried) { none } else { tried.root }
    })

    if is_new and entry.root != "" { entries.push(entry) }
  }
}

// Adds the affixes one by one, and starts again from each irregular form that it passes.
fn Language.word_for(self, entry: DictionaryEntry, names: [Text]) -> Text? {
  var word: Text? = entry.root
  for at, name in names {
    steps = @layers[Int(name[0] - '0')][Int(name[1] - '0')]
    if word is some(stem) { word = result_of(steps, stem, spell_all(@digraphs)) }
    for form in entry.irregular {
      if form.affixes.sorted() == names[..at + 1] { word = form.spelling }
    }
  }

  word
}

test "building and searching with a dictionary agree with the model" (
  language: Language,
  facts: [Facts; 6],
) {
  var entries = List<DictionaryEntry>()
  for at, root in language.roots {
    if root.is_empty() or language.roots[..at].has(root) { continue }
    entries.push(language.grow(language.entry(root, facts[at]), _ => {}))
  }

  dictionary = Dictionary(language.grammar(), entries)
  relisted = Dictionary(language.grammar(), entries.reversed())

  var expected = Map<Text, List<Analysis>>()
  for entry in entries {
    // What the rules alone make of a root or an irregular spelling is looked up too.
    for stem in [entry.root] + entry.irregular.map(form => form.spelling) {
      for (_, regular) in language.paradigm(stem) {
        _ = expected.get_or_insert(regular else continue, [])
      }
    }

    for (names, _) in language.paradigm(entry.root) {
      word = language.word_for(entry, names)
      is_allowed = language.allows(entry, names)
      built: Text? = dictionary.build(entry.root, names.reversed()) catch _ { none }
      expect built == if is_allowed { word } else { none }

      edit analyses = expected.get_or_insert(word else continue, [])
      if is_allowed { analyses.push(Analysis { root: entry.root, affixes: names }) }
    }
  }

  check_lookups(expected, word => dictionary.analyze(word), word => dictionary.roots_of(word))
  for word, _ in expected { expect relisted.analyze(word) == dictionary.analyze(word) }
}
