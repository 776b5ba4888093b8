// Builds and takes apart words in languages such as Indonesian and Tagalog, where affixes merge
// with the root, sit inside it or repeat part of it.

pub module

must not panic

part capitals
part dictionary
part dictionary_words
part laws
part search
part proofs/capitals_steps
part proofs/dictionary_steps
part proofs/grammar_steps
part proofs/search_steps

import unicode
import ./affix
import ./form
import ./infix
import ./repetition
import ./sounds

pub type Affix = affix.Affix
pub type Form = form.Form
pub type Part = repetition.Part
pub type Place = infix.Place
pub type Sounds = sounds.Sounds

// A language's affixes, the order in which they may be added, and those that can't go together.
pub type Grammar {
  sounds: Sounds,
  layered_affixes: List<LayeredAffix>,
  forbidden: List<List<Text>>,
}
  claim is_well_formed(@layered_affixes)
  claim every combination in @forbidden { not combination.is_empty() }

// An affix and its layer. Layers are numbered from the root outward.
type LayeredAffix { affix: Affix, layer: Int }

pub type GrammarError =
  | duplicate_name(Text)
  | unknown_affix(Text)
  | empty_combination
  | vowel_in_digraph(Text)

GrammarError is Shown {
  fn text(self) -> Text {
    match self {
      :duplicate_name(name) => "two affixes are named {name}"
      :unknown_affix(name) => "a forbidden combination has {name}, but no affix is named that"
      :empty_combination => "a forbidden combination is empty, which would forbid every word"
      :vowel_in_digraph(digraph) => "{digraph} can't be a consonant, since it has a vowel"
    }
  }
}

pub type BuildError =
  | empty_root
  | unknown_affix(Text)
  | same_layer(Text, Text)
  | forbidden(List<Text>)
  | does_not_fit(Text)

BuildError is Shown {
  fn text(self) -> Text {
    match self {
      :empty_root => "the root is empty"
      :unknown_affix(name) => "no affix is named {name}"
      :same_layer(first, second) => "{first} and {second} are in the same layer"
      :forbidden(names) => "the combination of {names.join(" and ")} is forbidden"
      :does_not_fit(name) => "{name} doesn't fit the stem that it's added to"
    }
  }
}

// `layers` lists the affixes from the root outward. A word has at most one from each layer.
// Each item of `forbidden` names some affixes that no word may have all of.
pub fn Grammar.new(
  take sounds: Sounds,
  layers: [List<Affix>],
  forbidden: [List<Text>] = [],
) -> Grammar fails GrammarError {
  spec names = names_in(layers)

  claim terminates

  // A valid grammar is always accepted, and no other is.
  claim succeeds
    == ((old sounds).has_no_vowel_in_digraph()
      and (every name in names { names.count_of(name) == 1 })
      and every combination in forbidden {
        combination.size > 0 and every name in combination { names.has(name) }
      })

  // A refusal names a fault that's really there.
  claim if fails :duplicate_name(name) { names.count_of(name) > 1 }
  claim if fails :unknown_affix(name) {
    not names.has(name) and any combination in forbidden { combination.has(name) }
  }

  claim if fails :empty_combination {
    any combination in forbidden { combination.is_empty() }
  }

  claim if fails :vowel_in_digraph(_) { not (old sounds).has_no_vowel_in_digraph() }

  // The grammar has its sounds and just the affixes that were declared, each in its layer, and
  // forbids what it was told to.
  claim if succeeds { identical(result.sounds, old sounds) }
  claim if succeeds {
    result.forbidden == forbidden
      and every layered in result.layered_affixes { is_declared(layered, layers) }
  }

  claim if succeeds {
    every layer, affixes in layers {
      every each in affixes { has_in_layer(result.layered_affixes, each, layer) }
    }
  }

  // Counting vowels would find the one in such a digraph, and an infix would split it.
  if sounds.digraph_with_vowel() is some(digraph) { fail :vowel_in_digraph(digraph) }

  var layered_affixes = List<LayeredAffix>()
  for layer, affixes in layers {
    invariant is_well_formed(layered_affixes)
      and every layered in layered_affixes { layered.layer < layer }
    invariant layered_affixes.map(layered => layered.affix.name) == names_in(layers[..layer])

    for at, each in affixes {
      // The list has just the affixes declared so far. Without these, the proof takes a long
      // search.
      invariant is_well_formed(layered_affixes)
        and every layered in layered_affixes { layered.layer <= layer }
      invariant layered_affixes.map(layered => layered.affix.name)
        == names_in(layers[..layer]) + affixes[..at].map(other => other.name)
      invariant every layered in layered_affixes { is_declared(layered, layers) }
      invariant every done in 0..layer {
        every other in layers[done] { has_in_layer(layered_affixes, other, done) }
      }

      invariant every other in affixes[..at] { has_in_layer(layered_affixes, other, layer) }

      proof name_is_counted(layers, layer, at)
      if position_of(layered_affixes, each.name) is not none { fail :duplicate_name(each.name) }
      layered_affixes.push(LayeredAffix { affix: each, layer })
    }
  }

  for combination in forbidden {
    if combination.is_empty() { fail :empty_combination }

    // A misspelled name would quietly allow what it was meant to forbid.
    for name in combination {
      if position_of(layered_affixes, name) is none { fail :unknown_affix(name) }
    }
  }

  Grammar { sounds, layered_affixes, forbidden }
}

// Adds the named affixes to a root. They're added in the order of their layers, whatever order
// they're named in.
pub fn Grammar.build(self, root: Str, affixes: [Text]) -> Text fails BuildError {
  claim terminates

  // A word never has a forbidden combination, or two affixes from one layer.
  claim if succeeds { root != "" and not @is_forbidden(affixes) }
  claim if succeeds {
    @choose(affixes) returns chosen
      and @is_in_order(chosen)
      and @derive(chosen, root.char_list()) is some(letters)
      and spells(letters, result)
  }

  // Affixes that may go together, and that fit, are never refused, in whatever order they're named.
  claim every text: Text {
    if @makes_in_any_order(root, affixes, text) { succeeds and result == text }
  }

  // No other word is ever made.
  claim if succeeds { @makes_in_any_order(root, affixes, result) }

  // A refusal names a fault that's really there.
  claim if fails error {
    match error {
      :empty_root => root == ""
      :does_not_fit(name) =>
        @choose(affixes) returns chosen and @is_misfit(name, chosen, root.char_list())
      else => @is_bad_choice(error, affixes)
    }
  }

  if root.is_empty() { fail :empty_root }

  chosen = @choose(affixes)
  var word = root.char_list()
  prove every stem: List<Char> {
    if spells(stem, root) { stem == word }
  } by {
    spelling_is_unique(root, stem, root, word)
  }

  for at, position in chosen {
    invariant @derive(chosen[at..], word) == @derive(chosen, root.char_list())
    invariant every name: Text {
      @is_misfit(name, chosen[at..], word) == @is_misfit(name, chosen, root.char_list())
    }

    next = @layered_affixes[position].affix
    word = next.apply(word, @sounds) else fail :does_not_fit(next.name)
  }

  Text.from_chars(word)
}

// Returns the positions of the named affixes, from the root outward.
fn Grammar.choose(self, names: [Text]) -> List<Int> fails BuildError {
  claim if succeeds {
    @is_in_order(result) and is_permutation(@names_at(result), names) and not @is_forbidden(names)
  }

  claim every positions: List<Int> {
    if @is_in_order(positions)
        and is_permutation(@names_at(positions), names)
        and not @is_forbidden(names) {
      succeeds and result == positions
    }
  }

  claim if fails error { @is_bad_choice(error, names) }

  var chosen = List<Int>()
  for at, name in names {
    invariant chosen.size == at
    invariant every i, position in chosen {
      0 <= position < @layered_affixes.size and @layered_affixes[position].affix.name == names[i]
    }

    chosen.push(position_of(@layered_affixes, name) else fail :unknown_affix(name))
  }

  spec as_named = chosen
  prove @names_at(as_named) == names
  chosen.sort()
  prove every positions: List<Int> {
    if @is_in_order(positions) and is_permutation(@names_at(positions), names) {
      chosen == positions
    }
  } by {
    sorting_finds_the_order(self, positions, as_named, chosen)
  }

  for i in 1..chosen.size {
    inner = @layered_affixes[chosen[i - 1]]
    outer = @layered_affixes[chosen[i]]
    if inner.layer == outer.layer { fail :same_layer(inner.affix.name, outer.affix.name) }
  }

  if @forbidden_among(names) is some(combination) { fail :forbidden(combination) }
  chosen
}

// Returns a forbidden combination whose affixes are all among `names`, if there is one.
fn Grammar.forbidden_among(self, names: [Text]) -> read List<Text>? {
  claim (result is not none) == @is_forbidden(names)
  claim if result is some(found) {
    @forbidden.has(found) and every name in found { names.has(name) }
  }

  @forbidden.first_where(combination => combination.all(name => names.has(name)))
}

fn position_of(layered_affixes: [LayeredAffix], name: Str) -> Int? {
  layered_affixes.find_where(layered => layered.affix.name == name)
}

// The claims are written in terms of these definitions.

// The affixes are listed layer by layer, and no two have the same name.
spec fn is_well_formed(layered_affixes: [LayeredAffix]) -> Bool {
  every j in 0..layered_affixes.size {
    every i in 0..j {
      layered_affixes[i].layer <= layered_affixes[j].layer
        and layered_affixes[i].affix.name != layered_affixes[j].affix.name
    }
  }
}

spec fn names_in(layers: [List<Affix>]) -> [Text] {
  layers.flat_map(affixes => affixes.map(each => each.name))
}

spec fn is_declared(layered: LayeredAffix, layers: [List<Affix>]) -> Bool {
  0 <= layered.layer < layers.size
    and any each in layers[layered.layer] { identical(each, layered.affix) }
}

spec fn has_in_layer(layered_affixes: [LayeredAffix], declared: Affix, layer: Int) -> Bool {
  any layered in layered_affixes {
    identical(layered.affix, declared) and layered.layer == layer
  }
}

// Each position is that of an affix, in a later layer than the one before it.
spec fn Grammar.is_in_order(self, positions: [Int]) -> Bool {
  (every position in positions { 0 <= position < @layered_affixes.size })
    and every i in 1..positions.size {
      @layered_affixes[positions[i - 1]].layer < @layered_affixes[positions[i]].layer
    }
}

spec fn Grammar.is_forbidden(self, names: [Text]) -> Bool {
  any combination in @forbidden {
    every name in combination { names.has(name) }
  }
}

// Whether the error truly says why these affixes can't go together.
spec fn Grammar.is_bad_choice(self, error: BuildError, names: [Text]) -> Bool {
  match error {
    :unknown_affix(name) => names.has(name) and @layer_of(name) is none
    :same_layer(first, second) => names.has(first)
      and names.has(second)
      and (if first == second { names.count_of(first) > 1 })
      and @layer_of(first) is some(layer)
      and @layer_of(second) == layer
    :forbidden(combination) => @forbidden.has(combination)
      and every name in combination { names.has(name) }
    :empty_root | :does_not_fit(_) => false
  }
}

// Whether the named affix doesn't fit what the affixes before it made of the stem.
spec fn Grammar.is_misfit(self, name: Text, positions: [Int], stem: [Char]) -> Bool {
  first = positions.first() else return false
  layered = @layered_affixes.get(first) else return false
  word = layered.affix.word_from(stem, @sounds) else return layered.affix.name == name
  @is_misfit(name, positions[1..], word)
}

spec fn Grammar.layer_of(self, name: Text) -> Int? {
  @layered_affixes[try @layered_affixes.find_where(layered => layered.affix.name == name)].layer
}

spec fn Grammar.names_at(self, positions: [Int]) -> [Text] {
  positions.map(position => @layered_affixes.get(position)?.affix.name else "")
}

// What a stem is after each of the affixes at these positions in turn.
spec fn Grammar.derive(self, positions: [Int], stem: [Char]) -> [Char]? {
  first = positions.first() else return stem
  layered = try @layered_affixes.get(first)
  @derive(positions[1..], try layered.affix.word_from(stem, @sounds))
}

spec fn spells(letters: [Char], text: Str) -> Bool {
  utf8_chars(text) == letters.map(letter => Int(u32(letter)))
}

// Whether the affixes, named in any order, may go together and make `word` of `root` when they're
// added in layer order.
spec fn Grammar.makes_in_any_order(self, root: Str, names: [Text], word: Str) -> Bool {
  root != "" and not @is_forbidden(names) and any candidate: Candidate {
    spells(candidate.stem, root)
      and @is_in_order(candidate.removed)
      and is_permutation(@names_at(candidate.removed), names)
      and @derive(candidate.removed, candidate.stem) is some(letters)
      and spells(letters, word)
  }
}
