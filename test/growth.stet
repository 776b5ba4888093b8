// Grows each list that a user can supply, and checks that the time to take a word apart grows no
// faster than the list. The word always has just one analysis.

import affixes { Affix, Form, Grammar, Sounds }
import ./timing { fastest_time }

const small_size = 250
const growth = 32

// Work in step with the list takes 32 times as long, and work on each pair of its items 1,024.
const slowdown_limit = 200

type Grown =
  | forms_by_stem
  | forms_by_neighbor
  | forms_by_swallowed_letters
  | repeated_forms
  | stems
  | neighbors
  | affixes
  | layers
  | forbidden
  | digraphs
  | roots
  | letters

type TooSlow { grown: Grown }

TooSlow is Shown {
  fn text(self) -> Text { "the time grows faster than the list of {@grown.name}" }
}

// Returns a grammar with an affix named x, which has to pass over `others` to fit "kata".
fn grammar(grown: Grown, others: [Text]) -> Grammar {
  var forms = match grown {
    :forms_by_stem | :repeated_forms => others.map(other => Form("di", stems: [other]))
    :forms_by_neighbor => others.map(other => Form("di", beside: [other]))
    :forms_by_swallowed_letters => others.map(other => Form("di", replaces: other, stems: [other]))
    :stems => [Form("di", stems: others)]
    :neighbors => [Form("di", beside: others)]
    else => List<Form>()
  }

  forms.grow_by(if grown is :repeated_forms { others.size } else { 1 }, Form("di"))

  var layers: List<List<Affix>> = [[Affix("x").repeat(:first_consonant, "e").prefix_forms(forms)]]

  for other in others {
    affix = Affix(other).suffix(other)
    if grown is :affixes | :forbidden { layers[0].push(affix) }
    if grown is :layers { layers.push([affix]) }
  }

  forbidden: List<List<Text>> = if grown is :forbidden {
    others.map(other => ["x", other])
  } else {
    []
  }

  Grammar(Sounds("aeiou", if grown is :digraphs { others } else { [] }), layers, forbidden)
}

// Returns the time that a word takes when the list has `size` items.
fn search_time(grown: Grown, size: Size) -> Duration {
  others = List.filled_by(size, number => "k{number}")
  language = grammar(grown, others)
  root = "kata".repeat(if grown is :letters { size } else { 1 })
  word = language.build(root, ["x"])
  var roots = Set<Text>.of([root])
  if grown is :roots { roots.extend(others) }

  fastest_time(rounds: 15, work: () => {
    [found] = language.roots_of(word, roots) else panic("these words have just one root")
    if found != root { panic("a built word has its root") }
  })
}

fn main() {
  var too_slow: Grown? = none
  for grown in Grown.all {
    small = search_time(grown, small_size)
    large = search_time(grown, small_size * growth)
    Console.print("{grown.name}: {small}, and then {large}")
    if large > max(small, 1us) * slowdown_limit { too_slow = grown }
  }

  if too_slow is some(grown) { fail TooSlow { grown } }
}
