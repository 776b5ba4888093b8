// Compares the package with a slow model, on generated grammars. The model never takes a word
// apart. It builds every word of the language, and looks the answer up among those.

import affixes {
  Affix, Analysis, Dictionary, DictionaryEntry, Form, Grammar, IrregularForm, Part, Place, Sounds,
}

// With so few letters, words often have several analyses. n and g make the digraphs.
type Letter = a | i | n | g
type Letters = List<Letter> where it.size <= 2
type Root = List<Letter> where it.size <= 4
type Count = Int where 0 <= it <= 2

type Digraph = List<Letter> where it.size <= 3 and it.all(letter => letter is :n | :g)
type Digraphs = List<Digraph> where it.size <= 4

type Neighbors = List<Letters> where it.size <= 3
type Stems = List<Root> where it.size <= 3

// A form with several conditions seldom fits, so most forms have one or none.
type Condition =
  | always
  | beside(Letters, Letters)
  | only_for(Root)
  | vowels(Count)
  | several(Neighbors?, Stems?, Count?)

type Shape { text: Letters, replaces: Letters?, condition: Condition }
type Shapes = List<Shape> where 1 <= it.size <= 3

type Step =
  | front(Shapes)
  | back(Shapes)
  | inside(Letters, Place)
  | double(Part, Letters)
  | double_through(Count)

type Steps = List<Step> where 1 <= it.size <= 2
type Layer = List<Steps> where 1 <= it.size <= 2

// Each number picks one of the affixes.
type Combination = List<u8> where 1 <= it.size <= 3
type Combinations = List<Combination> where it.size <= 3

// The affix at index j of layer i is named "ij".
type Language { layers: [Layer; 3], roots: [Root; 6], forbidden: Combinations, digraphs: Digraphs }

fn spell(letters: [Letter]) -> Text { letters.map(letter => Text(letter.name)).join("") }

fn spell_all(words: [List<Letter>]) -> List<Text> { words.map(word => spell(word)) }

fn Shape.swallowed(self) -> Text { spell(@replaces else return "") }

fn Language.names(self) -> List<Text> {
  var names = List<Text>()
  for i, layer in @layers {
    for j in 0..layer.size { names.push("{i}{j}") }
  }

  names
}

fn Language.forbidden_names(self) -> List<List<Text>> {
  names = @names()
  @forbidden.map(combination => combination.map(pick => names[Int(pick) % names.size]))
}

// The same language, declared to the package.

fn Shape.form(self) -> Form {
  match @condition {
    :always => Form(spell(@text), @swallowed())
    :beside(x, y) => Form(spell(@text), @swallowed(), beside: [spell(x), spell(y)])
    :only_for(stem) => Form(spell(@text), @swallowed(), stems: [spell(stem)])
    :vowels(count) => Form(spell(@text), @swallowed(), vowel_count: count)
    :several(neighbors, stems, count) => {
      beside = neighbors.map(words => spell_all(words))
      listed = stems.map(words => spell_all(words))
      Form(spell(@text), @swallowed(), beside, listed, count)
    }
  }
}

fn declare(name: Str, steps: Steps) -> Affix {
  var affix = Affix(name)
  for step in steps {
    affix = match step {
      :front(shapes) => affix.prefix_forms(shapes.map(shape => shape.form()))
      :back(shapes) => affix.suffix_forms(shapes.map(shape => shape.form()))
      :inside(text, place) => affix.infix(spell(text), place)
      :double(part, joiner) => affix.repeat(part, spell(joiner))
      :double_through(count) => affix.repeat(:through_vowel(count))
    }
  }

  affix
}

fn Language.grammar(self) -> Grammar {
  layers =
    List.filled_by(3, i => List.filled_by(@layers[i].size, j => declare("{i}{j}", @layers[i][j])))
  Grammar(Sounds("ai", spell_all(@digraphs)), layers, @forbidden_names())
}

// The model.

fn vowel_places(stem: Str) -> List<Int> {
  List.filled_by(stem.size, at => at).filter(at => "ai".has(stem[at]))
}

fn first_consonant(stem: Str, digraphs: [Text]) -> Text {
  consonants: List<Text> = digraphs + ["n", "g"]
  for size in reverse 1..stem.size + 1 {
    if consonants.has(stem[..size]) { return stem[..size] }
  }

  ""
}

fn Condition.holds(self, stem: Str, is_beside: fn(Str) -> Bool) -> Bool {
  match self {
    :always => true
    :beside(x, y) => is_beside(spell(x)) or is_beside(spell(y))
    :only_for(listed) => stem == spell(listed)
    :vowels(count) => vowel_places(stem).size == count
    :several(neighbors, stems, count) => {
      if neighbors is some(edges) and edges.all(x => not is_beside(spell(x))) { return false }
      if stems is some(listed) and not spell_all(listed).has(stem) { return false }
      vowel_places(stem).size == (count else return true)
    }
  }
}

fn copied(part: Part, stem: Str, digraphs: [Text]) -> Text? {
  vowels = vowel_places(stem)
  consonant = first_consonant(stem, digraphs)
  match part {
    :whole => stem
    :first_consonant => if consonant == "" { none } else { consonant }
    :consonant_and_vowel => "{consonant}{Char(stem[try vowels.first()])}"
    :through_vowel(count) => stem[..(try vowels.get(count - 1)) + 1]
    :closed_syllable => {
      end = (try vowels.first()) + 1
      stem[..end] + first_consonant(stem[end..], digraphs)
    }
  }
}

fn Step.result(self, stem: Str, digraphs: [Text]) -> Text? {
  match self {
    :front(shapes) => {
      for shape in shapes {
        rest = stem.strip_prefix(shape.swallowed()) else continue
        if shape.condition.holds(stem, x => rest.starts_with(x)) { return spell(shape.text) + rest }
      }

      none
    }
    :back(shapes) => {
      for shape in shapes {
        rest = stem.strip_suffix(shape.swallowed()) else continue
        if shape.condition.holds(stem, x => rest.ends_with(x)) { return rest + spell(shape.text) }
      }

      none
    }
    :inside(text, place) => {
      at = match place {
        :before_first_vowel => try vowel_places(stem).first()
        :after_first_consonant => first_consonant(stem, digraphs).size
      }

      "{stem[..at]}{spell(text)}{stem[at..]}"
    }
    :double(part, joiner) => "{try copied(part, stem, digraphs)}{spell(joiner)}{stem}"
    :double_through(count) => "{try copied(:through_vowel(count), stem, digraphs)}{stem}"
  }
}

fn result_of(steps: Steps, stem: Str, digraphs: [Text]) -> Text? {
  var word = Text(stem)
  for step in steps { word = try step.result(word, digraphs) }
  word
}

// Returns each choice of at most one affix from each layer, with its word if the affixes fit.
fn Language.paradigm(self, root: Str) -> List<(List<Text>, Text?)> {
  digraphs = spell_all(@digraphs)
  var rows: List<(List<Text>, Text?)> = [([], Text(root))]
  for i, layer in @layers {
    inner = copy rows
    for j, steps in layer {
      for (names, stem) in inner {
        word = if stem is some(text) { result_of(steps, text, digraphs) } else { none }
        rows.push((names + ["{i}{j}"], word))
      }
    }
  }

  rows
}

test "building and taking apart agree with the model" (language: Language, stranger: Root) {
  grammar = language.grammar()
  roots = Set.of(language.roots.map(root => spell(root)))

  // Words that are forbidden, or have no listed root, are looked up too.
  var expected = Map<Text, List<Analysis>>()
  for root in roots.union(Set.of([spell(stranger)])) {
    for (names, fitted) in language.paradigm(root) {
      is_allowed = root != ""
        and not language.forbidden_names().any(banned => Set.of(names).has_all(Set.of(banned)))
      built: Text? = grammar.build(root, names.reversed()) catch _ { none }
      expect built == if is_allowed { fitted } else { none }

      edit analyses = expected.get_or_insert(fitted else continue, [])
      if is_allowed and roots.has(root) { analyses.push(Analysis { root, affixes: names }) }
    }
  }

  for word, analyses in expected {
    in_order = analyses.sorted_by(each => "{each.affixes.size} {each.root} {each.affixes.join("")}")
    expect grammar.analyze(word, roots) == in_order

    var distinct = Set.of(in_order.map(each => each.root))
    if distinct.is_empty() { distinct.add(word) }
    expect grammar.roots_of(word, roots) == distinct.keys()

    loud = word.upper_ascii()
    expect grammar.roots_of(loud, roots) == if analyses == [] { [loud] } else { distinct.keys() }
  }
}

// Returns every stem of one to four letters.
fn short_stems() -> List<Text> {
  var stems: List<Text> = [""], all = List<Text>()
  for _ in 0..4 {
    stems = stems.flat_map(stem => Letter.all.map(letter => "{stem}{letter.name}"))
    all.extend(stems)
  }

  all
}

// A few roots seldom meet a narrow form or a long digraph, so this tries them all.
fn check_on_short_stems(step: Step, digraphs: [Text]) {
  grammar = Grammar(Sounds("ai", digraphs), [[declare("affix", [step])]])
  for stem in short_stems() {
    built: Text? = grammar.build(stem, ["affix"]) catch _ { none }
    expect built == step.result(stem, digraphs)
  }
}

test "a form with several conditions agrees with the model on every short stem" (
  text: Letters,
  replaces: Letters,
  neighbors: Neighbors?,
  stems: Stems?,
  count: Count?,
) {
  shape = Shape { text, replaces, condition: :several(neighbors, stems, count) }
  check_on_short_stems(:front([shape]), [])
  check_on_short_stems(:back([shape]), [])
}

test "a change agrees with the model on every short stem" (step: Step, digraphs: Digraphs) {
  check_on_short_stems(step, spell_all(digraphs))
}

// Returns the short stems that the affix fits.
fn stems_taking(affix: Affix) -> List<Text> {
  grammar = Grammar(Sounds("ai"), [[affix]])
  short_stems().filter(stem => {
    _ = grammar.build(stem, [affix.name]) catch _ { return false }
    true
  })
}

test "a form is used on just the stems that its list asks for" (
  neighbors: Neighbors,
  stems: Stems,
) {
  listed = spell_all(stems)
  exception = Form("n", stems: listed)
  exceptions = short_stems().filter(stem => listed.has(stem))
  expect stems_taking(Affix("x").prefix_forms([exception])) == exceptions
  expect stems_taking(Affix("x").suffix_forms([exception])) == exceptions

  edges = spell_all(neighbors)
  variant = Form("n", beside: edges)
  expect stems_taking(Affix("x").prefix_forms([variant]))
    == short_stems().filter(stem => edges.any(edge => stem.starts_with(edge)))
  expect stems_taking(Affix("x").suffix_forms([variant]))
    == short_stems().filter(stem => edges.any(edge => stem.ends_with(edge)))
}

// Dictionaries. An entry is generated with any faults, and the model says whether it has one.

// Each number picks one of the affixes, except that 255 stands for one that the grammar lacks.
type Picks = List<u8> where it.size <= 3
type Exceptions = List<(Picks, Root)> where it.size <= 6
type Bans = List<Picks> where it.size <= 2
type Facts { takes: (Picks, Picks)?, forbidden: Bans, irregular: Exceptions }

fn Language.picked(self, picks: [u8]) -> List<Text> {
  names = @names()
  picks.map(pick => if pick == 255 { "lacking" } else { names[Int(pick) % names.size] })
}

fn Language.entry(self, root: Root, facts: Facts) -> DictionaryEntry {
  DictionaryEntry {
    root: spell(root),
    takes: facts.takes.map(((first, more)) => @picked(first + more)),
    forbidden: facts.forbidden.map(picks => @picked(picks)),
    irregular: facts.irregular.map(((picks, spelling)) => {
      IrregularForm { affixes: @picked(picks), spelling: spell(spelling) }
    }),
  }
}

// A name's first character is its layer.
fn Language.allows(self, entry: DictionaryEntry, names: [Text]) -> Bool {
  chosen = Set.of(names)
  Set.of(names.map(name => name[0])).size == names.size
    and Set.of(entry.takes else @names()).has_all(chosen)
    and not (@forbidden_names() + entry.forbidden).any(banned => chosen.has_all(Set.of(banned)))
}

fn Language.is_faulty(self, entry: DictionaryEntry) -> Bool {
  forms = entry.irregular
  named = (entry.takes else []) + entry.forbidden.join([]) + forms.flat_map(form => form.affixes)
  entry.root == ""
    or named.has("lacking")
    or entry.forbidden.has([])
    or forms.any(form => form.affixes == [] or form.spelling == "")
    or forms.any(form => not @allows(entry, form.affixes))
    or Set.of(forms.map(form => form.affixes.sorted())).size < forms.size
}

// Returns the entry that grows from a bare root by one part at a time. Most generated entries have
// a fault, so a part that adds one is tried and then left out.
fn Language.grow(self, wanted: DictionaryEntry, try_out: fn(DictionaryEntry)) -> DictionaryEntry {
  var entry = DictionaryEntry { root: wanted.root }
  var parts: List<DictionaryEntry> = [DictionaryEntry { ..entry, takes: wanted.takes }]
  for banned in wanted.forbidden { parts.push(DictionaryEntry { ..entry, forbidden: [banned] }) }
  for form in wanted.irregular { parts.push(DictionaryEntry { ..entry, irregular: [form] }) }

  for part in parts {
    grown = DictionaryEntry {
      root: entry.root,
      takes: part.takes else entry.takes,
      forbidden: entry.forbidden + part.forbidden,
      irregular: entry.irregular + part.irregular,
    }

    try_out(grown)
    if not @is_faulty(grown) { entry = grown }
  }

  entry
}

test "a dictionary is refused just when the model finds a fault" (
  language: Language,
  facts: [Facts; 6],
) {
  grammar = language.grammar()
  var entries = List<DictionaryEntry>()
  for at, root in language.roots {
    is_new = entries.all(other => other.root != spell(root))
    entry = language.grow(language.entry(root, facts[at]), tried => {
      var refused: Text? = none
      _ = Dictionary(grammar, entries + [tried]) catch error { refused = error.root }
      expect refused == if is_new and not language.is_faulty(tried) { none } else { tried.root }
    })

    if is_new and entry.root != "" { entries.push(entry) }
  }
}

// Adds the affixes one by one, and starts again from each irregular form that it passes.
fn Language.word_for(self, entry: DictionaryEntry, names: [Text]) -> Text? {
  var word: Text? = entry.root
  for at, name in names {
    steps = @layers[Int(name[0] - '0')][Int(name[1] - '0')]
    if word is some(stem) { word = result_of(steps, stem, spell_all(@digraphs)) }
    for form in entry.irregular {
      if form.affixes.sorted() == names[..at + 1] { word = form.spelling }
    }
  }

  word
}

test "building and searching with a dictionary agree with the model" (
  language: Language,
  facts: [Facts; 6],
) {
  var entries = List<DictionaryEntry>()
  for at, root in language.roots {
    if root.is_empty() or language.roots[..at].has(root) { continue }
    entries.push(language.grow(language.entry(root, facts[at]), _ => {}))
  }

  dictionary = Dictionary(language.grammar(), entries)
  relisted = Dictionary(language.grammar(), entries.reversed())

  var expected = Map<Text, List<Analysis>>()
  for entry in entries {
    // What the rules alone make of a root or an irregular spelling is looked up too.
    for stem in [entry.root] + entry.irregular.map(form => form.spelling) {
      for (_, regular) in language.paradigm(stem) {
        _ = expected.get_or_insert(regular else continue, [])
      }
    }

    for (names, _) in language.paradigm(entry.root) {
      word = language.word_for(entry, names)
      is_allowed = language.allows(entry, names)
      built: Text? = dictionary.build(entry.root, names.reversed()) catch _ { none }
      expect built == if is_allowed { word } else { none }

      edit analyses = expected.get_or_insert(word else continue, [])
      if is_allowed { analyses.push(Analysis { root: entry.root, affixes: names }) }
    }
  }

  for word, analyses in expected {
    in_order = analyses.sorted_by(each => "{each.affixes.size} {each.root} {each.affixes.join("")}")
    expect dictionary.analyze(word) == in_order
    expect relisted.analyze(word) == in_order

    var distinct = Set.of(in_order.map(each => each.root))
    if distinct.is_empty() { distinct.add(word) }
    expect dictionary.roots_of(word) == distinct.keys()

    loud = word.upper_ascii()
    expect dictionary.roots_of(loud) == if analyses == [] { [loud] } else { distinct.keys() }
  }
}

// Capitals. Here roots and affixes have them too, and each affix is a plain prefix or suffix.

// The lower-case letter has the higher code point in one pair, and the lower in the other.
table Cased | written: Str | lowered: Str {
  small_a   | "a"          | "a"
  big_a     | "A"          | "a"
  small_y   | "ÿ"          | "ÿ"
  big_y     | "Ÿ"          | "ÿ"
}

type CasedText = List<Cased> where it.size <= 2

// Returns the fewest affixes with which each root makes the word.
fn affix_counts(word: Str, roots: Set<Text>, prefixes: [Text], suffixes: [Text]) -> Map<Text, Int> {
  var counts = Map<Text, Int>()
  for root in roots {
    for front in prefixes + [""] {
      for back in suffixes + [""] {
        if root == "" or "{front}{root}{back}" != word { continue }
        count = [front, back].count(text => text != "")
        counts[root] = min(count, counts.get(root) else count)
      }
    }
  }

  counts
}

fn as_written(letters: [Cased]) -> Text { letters.map(letter => Text(letter.written)).join("") }

test "every short word with capitals has the roots that the model gives it" (
  listed: [CasedText; 8],
  fronts: [CasedText; 3],
  backs: [CasedText; 3],
) {
  roots = Set.of(listed.map(root => as_written(root)))
  prefixes = fronts.map(text => as_written(text))
  suffixes = backs.map(text => as_written(text))
  grammar = Grammar(Sounds("a"), [
    List.filled_by(3, at => Affix("0{at}").prefix(prefixes[at])),
    List.filled_by(3, at => Affix("1{at}").suffix(suffixes[at])),
  ])

  entries = roots.filter(root => root != "").map(root => DictionaryEntry { root })
  dictionary = Dictionary(grammar, entries)

  var words: List<List<Cased>> = [[]]
  for _ in 0..3 {
    words = words.flat_map(letters => Cased.all.map(letter => letters + [letter]))

    for letters in words {
      word = as_written(letters)
      lower = letters.map(letter => Text(letter.lowered)).join("")
      first_lowered = "{letters[0].lowered}{as_written(letters[1..])}"

      // Of the spellings that a root fits, the last of these decides its place.
      var counts = Map<Text, Int>()
      for spelling in [first_lowered, word, lower] {
        for root, count in affix_counts(spelling, roots, prefixes, suffixes) {
          counts[root] = count
        }
      }

      if counts.is_empty() or counts.has(word) { counts[word] = -1 }

      expected = counts.map((root, count) => (count, root)).sorted().map(((_, root)) => root)
      expect grammar.roots_of(word, roots) == expected
      expect dictionary.roots_of(word) == expected
    }
  }
}
