// Generated languages, and a slow model of them that grammar_model.tests and dictionary_model.tests
// compare the package with. The model never takes a word apart. It builds every word of the
// language, and looks the answer up among those.

import affixes { Affix, Analysis, Form, Grammar, Part, Place, Sounds }

// With so few letters, words often have several analyses. n and g make the digraphs.
pub type Letter = a | i | n | g
pub type Letters = List<Letter> where it.size <= 2
pub type Root = List<Letter> where it.size <= 4
pub type Count = Int where 0 <= it <= 2

type Digraph = List<Letter> where it.size <= 3 and it.all(letter => letter is :n | :g)
pub type Digraphs = List<Digraph> where it.size <= 4

pub type Neighbors = List<Letters> where it.size <= 3
pub type Stems = List<Root> where it.size <= 3

// A form with several conditions seldom fits, so most forms have one or none.
pub type Condition =
  | always
  | beside(Letters, Letters)
  | only_for(Root)
  | vowels(Count)
  | several(Neighbors?, Stems?, Count?)

pub data Shape { text: Letters, replaces: Letters?, condition: Condition }
type Shapes = List<Shape> where 1 <= it.size <= 3

pub type Step =
  | front(Shapes)
  | back(Shapes)
  | inside(Letters, Place)
  | double(Part, Letters)
  | double_through(Count)

type Steps = List<Step> where 1 <= it.size <= 2
type Layer = List<Steps> where 1 <= it.size <= 2

// Each number picks one of the affixes.
type Combination = List<u8> where 1 <= it.size <= 3
type Combinations = List<Combination> where it.size <= 3

// The affix at index j of layer i is named "ij".
pub data Language {
  layers: [Layer; 3],
  roots: [Root; 6],
  forbidden: Combinations,
  digraphs: Digraphs,
}

pub fn spell(letters: [Letter]) -> Text { letters.map(letter => Text(letter.name)).join("") }

pub fn spell_all(words: [List<Letter>]) -> List<Text> { words.map(word => spell(word)) }

fn Shape.swallowed(self) -> Text { spell(@replaces else return "") }

pub fn Language.names(self) -> List<Text> {
  var names = List<Text>()
  for i, layer in @layers {
    for j in 0..layer.size { names.push("{i}{j}") }
  }

  names
}

pub fn Language.forbidden_names(self) -> List<List<Text>> {
  names = @names()
  @forbidden.map(combination => combination.map(pick => names[Int(pick) % names.size]))
}

// The same language, declared to the package.

fn Shape.form(self) -> Form {
  match @condition {
    :always => Form(spell(@text), @swallowed())
    :beside(x, y) => Form(spell(@text), @swallowed(), beside: [spell(x), spell(y)])
    :only_for(stem) => Form(spell(@text), @swallowed(), stems: [spell(stem)])
    :vowels(count) => Form(spell(@text), @swallowed(), vowel_count: count)
    :several(neighbors, stems, count) => {
      beside = neighbors.map(words => spell_all(words))
      listed = stems.map(words => spell_all(words))
      Form(spell(@text), @swallowed(), beside, listed, count)
    }
  }
}

pub fn declare(name: Str, steps: Steps) -> Affix {
  var affix = Affix(name)
  for step in steps {
    affix = match step {
      :front(shapes) => affix.prefix_forms(shapes.map(shape => shape.form()))
      :back(shapes) => affix.suffix_forms(shapes.map(shape => shape.form()))
      :inside(text, place) => affix.infix(spell(text), place)
      :double(part, joiner) => affix.repeat(part, spell(joiner))
      :double_through(count) => affix.repeat(:through_vowel(count))
    }
  }

  affix
}

pub fn Language.grammar(self) -> Grammar {
  layers =
    List.filled_by(3, i => List.filled_by(@layers[i].size, j => declare("{i}{j}", @layers[i][j])))
  Grammar(Sounds("ai", spell_all(@digraphs)), layers, @forbidden_names())
}

// The model.

fn vowel_places(stem: Str) -> List<Int> {
  List.filled_by(stem.size, at => at).filter(at => "ai".has(stem[at]))
}

fn first_consonant(stem: Str, digraphs: [Text]) -> Text {
  consonants: List<Text> = digraphs + ["n", "g"]
  for size in reverse 1..stem.size + 1 {
    if consonants.has(stem[..size]) { return stem[..size] }
  }

  ""
}

fn Condition.holds(self, stem: Str, is_beside: fn(Str) -> Bool) -> Bool {
  match self {
    :always => true
    :beside(x, y) => is_beside(spell(x)) or is_beside(spell(y))
    :only_for(listed) => stem == spell(listed)
    :vowels(count) => vowel_places(stem).size == count
    :several(neighbors, stems, count) => {
      if neighbors is some(edges) and edges.all(x => not is_beside(spell(x))) { return false }
      if stems is some(listed) and not spell_all(listed).has(stem) { return false }
      vowel_places(stem).size == (count else return true)
    }
  }
}

fn copied(part: Part, stem: Str, digraphs: [Text]) -> Text? {
  vowels = vowel_places(stem)
  consonant = first_consonant(stem, digraphs)
  match part {
    :whole => stem
    :first_consonant => if consonant == "" { none } else { consonant }
    :consonant_and_vowel => "{consonant}{Char(stem[try vowels.first()])}"
    :through_vowel(count) => stem[..(try vowels.get(count - 1)) + 1]
    :closed_syllable => {
      end = (try vowels.first()) + 1
      stem[..end] + first_consonant(stem[end..], digraphs)
    }
  }
}

pub fn Step.result(self, stem: Str, digraphs: [Text]) -> Text? {
  match self {
    :front(shapes) => {
      for shape in shapes {
        rest = stem.strip_prefix(shape.swallowed()) else continue
        if shape.condition.holds(stem, x => rest.starts_with(x)) { return spell(shape.text) + rest }
      }

      none
    }
    :back(shapes) => {
      for shape in shapes {
        rest = stem.strip_suffix(shape.swallowed()) else continue
        if shape.condition.holds(stem, x => rest.ends_with(x)) { return rest + spell(shape.text) }
      }

      none
    }
    :inside(text, place) => {
      at = match place {
        :before_first_vowel => try vowel_places(stem).first()
        :after_first_consonant => first_consonant(stem, digraphs).size
      }

      "{stem[..at]}{spell(text)}{stem[at..]}"
    }
    :double(part, joiner) => "{try copied(part, stem, digraphs)}{spell(joiner)}{stem}"
    :double_through(count) => "{try copied(:through_vowel(count), stem, digraphs)}{stem}"
  }
}

pub fn result_of(steps: Steps, stem: Str, digraphs: [Text]) -> Text? {
  var word = Text(stem)
  for step in steps { word = try step.result(word, digraphs) }
  word
}

// Returns each choice of at most one affix from each layer, with its word if the affixes fit.
pub fn Language.paradigm(self, root: Str) -> List<(List<Text>, Text?)> {
  digraphs = spell_all(@digraphs)
  var rows: List<(List<Text>, Text?)> = [([], Text(root))]
  for i, layer in @layers {
    inner = copy rows
    for j, steps in layer {
      for (names, stem) in inner {
        word = if stem is some(text) { result_of(steps, text, digraphs) } else { none }
        rows.push((names + ["{i}{j}"], word))
      }
    }
  }

  rows
}

// Checks the package's answers for each word, given the model's analyses of it in any order.
pub fn check_lookups(
  expected: Map<Text, List<Analysis>>,
  analyze: fn(Str) -> List<Analysis>,
  roots_of: fn(Str) -> List<Text>,
) {
  for word, analyses in expected {
    in_order = analyses.sorted_by(each => "{each.affixes.size} {each.root} {each.affixes.join("")}")
    expect analyze(word) == in_order

    var distinct = Set.of(in_order.map(each => each.root))
    if distinct.is_empty() { distinct.add(word) }
    expect roots_of(word) == distinct.keys()

    loud = word.upper_ascii()
    expect roots_of(loud) == if analyses == [] { [loud] } else { distinct.keys() }
  }
}
