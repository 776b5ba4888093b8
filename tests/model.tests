// Compares the package with a slow model, on generated grammars. The model never takes a word
// apart. It builds every word of the language, and looks the answer up among those.

import affixes { Affix, Analysis, Form, Grammar, Part, Place, Sounds }

// With so few letters, words often have several analyses. n and g make the digraph.
type Letter = a | i | n | g
type Letters = List<Letter> where it.size <= 2
type Root = List<Letter> where it.size <= 4
type Count = Int where 0 <= it <= 2

type Condition = always | beside(Letters, Letters) | only_for(Root) | vowels(Count)
type Shape { text: Letters, replaces: Letter?, condition: Condition }
type Shapes = List<Shape> where 1 <= it.size <= 3

type Step =
  | front(Shapes)
  | back(Shapes)
  | inside(Letters, Place)
  | double(Part, Letters)
  | double_through(Count)

type Steps = List<Step> where 1 <= it.size <= 2
type Layer = List<Steps> where 1 <= it.size <= 2

// The affix at index j of layer i is named "ij". A pair of indexes picks a forbidden combination.
type Language { layers: [Layer; 3], roots: [Root; 6], forbidden: (u8, u8)? }

fn spell(letters: [Letter]) -> Text { letters.map(letter => Text(letter.name)).join("") }

fn Shape.swallowed(self) -> Text { @replaces?.name else "" }

fn Language.names(self) -> List<Text> {
  var names = List<Text>()
  for i, layer in @layers {
    for j in 0..layer.size { names.push("{i}{j}") }
  }

  names
}

fn Language.forbidden_names(self) -> List<List<Text>> {
  (first, second) = @forbidden else return []
  names = @names()
  [[names[Int(first) % names.size], names[Int(second) % names.size]]]
}

// The same language, declared to the package.

fn Shape.form(self) -> Form {
  match @condition {
    :always => Form(spell(@text), @swallowed())
    :beside(x, y) => Form(spell(@text), @swallowed(), beside: [spell(x), spell(y)])
    :only_for(stem) => Form(spell(@text), @swallowed(), stems: [spell(stem)])
    :vowels(count) => Form(spell(@text), @swallowed(), vowel_count: count)
  }
}

fn declare(name: Str, steps: Steps) -> Affix {
  var affix = Affix(name)
  for step in steps {
    affix = match step {
      :front(shapes) => affix.prefix_forms(shapes.map(shape => shape.form()))
      :back(shapes) => affix.suffix_forms(shapes.map(shape => shape.form()))
      :inside(text, place) => affix.infix(spell(text), place)
      :double(part, joiner) => affix.repeat(part, spell(joiner))
      :double_through(count) => affix.repeat(:through_vowel(count))
    }
  }

  affix
}

fn Language.grammar(self) -> Grammar {
  layers =
    List.filled_by(3, i => List.filled_by(@layers[i].size, j => declare("{i}{j}", @layers[i][j])))
  Grammar(Sounds("ai", digraphs: ["ng"]), layers, @forbidden_names())
}

// The model.

fn vowel_places(stem: Str) -> List<Int> {
  List.filled_by(stem.size, at => at).filter(at => "ai".has(stem[at]))
}

fn first_consonant(stem: Str) -> Text {
  consonants: List<Text> = ["ng", "n", "g"]
  consonants.first_where(consonant => stem.starts_with(consonant)) else ""
}

fn Condition.holds(self, stem: Str, is_beside: fn(Str) -> Bool) -> Bool {
  match self {
    :always => true
    :beside(x, y) => is_beside(spell(x)) or is_beside(spell(y))
    :only_for(listed) => stem == spell(listed)
    :vowels(count) => vowel_places(stem).size == count
  }
}

fn copied(part: Part, stem: Str) -> Text? {
  vowels = vowel_places(stem)
  match part {
    :whole => stem
    :first_consonant => if first_consonant(stem) == "" { none } else { first_consonant(stem) }
    :consonant_and_vowel => "{first_consonant(stem)}{Char(stem[try vowels.first()])}"
    :through_vowel(count) => stem[..(try vowels.get(count - 1)) + 1]
    :closed_syllable => {
      end = (try vowels.first()) + 1
      stem[..end] + first_consonant(stem[end..])
    }
  }
}

fn Step.result(self, stem: Str) -> Text? {
  match self {
    :front(shapes) => {
      for shape in shapes {
        rest = stem.strip_prefix(shape.swallowed()) else continue
        if shape.condition.holds(stem, x => rest.starts_with(x)) { return spell(shape.text) + rest }
      }

      none
    }
    :back(shapes) => {
      for shape in shapes {
        rest = stem.strip_suffix(shape.swallowed()) else continue
        if shape.condition.holds(stem, x => rest.ends_with(x)) { return rest + spell(shape.text) }
      }

      none
    }
    :inside(text, place) => {
      at = match place {
        :before_first_vowel => try vowel_places(stem).first()
        :after_first_consonant => first_consonant(stem).size
      }

      "{stem[..at]}{spell(text)}{stem[at..]}"
    }
    :double(part, joiner) => "{try copied(part, stem)}{spell(joiner)}{stem}"
    :double_through(count) => "{try copied(:through_vowel(count), stem)}{stem}"
  }
}

fn result_of(steps: Steps, stem: Str) -> Text? {
  var word = Text(stem)
  for step in steps { word = try step.result(word) }
  word
}

// Returns each choice of at most one affix from each layer, with its word if the affixes fit.
fn Language.paradigm(self, root: Str) -> List<(List<Text>, Text?)> {
  var rows: List<(List<Text>, Text?)> = [([], Text(root))]
  for i, layer in @layers {
    inner = copy rows
    for j, steps in layer {
      for (names, stem) in inner {
        rows.push(
          (names + ["{i}{j}"], if stem is some(text) { result_of(steps, text) } else { none })
        )
      }
    }
  }

  rows
}

test "building and taking apart agree with the model" (language: Language, stranger: Root) {
  grammar = language.grammar()
  roots = Set.of(language.roots.map(root => spell(root)))

  // Words that are forbidden, or have no listed root, are looked up too.
  var expected = Map<Text, List<Analysis>>()
  for root in roots.union(Set.of([spell(stranger)])) {
    for (names, fitted) in language.paradigm(root) {
      is_allowed = root != ""
        and not language.forbidden_names().any(pair => names.has(pair[0]) and names.has(pair[1]))
      built: Text? = grammar.build(root, names.reversed()) catch _ { none }
      expect built == if is_allowed { fitted } else { none }

      edit analyses = expected.get_or_insert(fitted else continue, [])
      if is_allowed and roots.has(root) { analyses.push(Analysis { root, affixes: names }) }
    }
  }

  for word, analyses in expected {
    in_order = analyses.sorted_by(each => "{each.affixes.size} {each.root} {each.affixes.join("")}")
    expect grammar.analyze(word, roots) == in_order

    var distinct = Set.of(in_order.map(each => each.root))
    if distinct.is_empty() { distinct.add(word) }
    expect grammar.roots_of(word, roots) == distinct.keys()
  }
}
