// Builds and takes apart words in languages such as Indonesian and Tagalog, where affixes merge
// with the root, sit inside it or repeat part of it.

pub module

part search

import ./affix
import ./form
import ./infix
import ./repetition
import ./sounds

pub type Affix = affix.Affix
pub type Form = form.Form
pub type Part = repetition.Part
pub type Place = infix.Place
pub type Sounds = sounds.Sounds

// A language's affixes, the order in which they may be added, and those that can't go together.
pub type Grammar { sounds: Sounds, entries: List<Entry>, forbidden: List<List<Text>> }

// Layers are numbered from the root outward.
type Entry { affix: Affix, layer: Int }

pub type GrammarError =
  | duplicate_name(Text)
  | unknown_affix(Text)
  | empty_combination
  | vowel_in_digraph(Text)

GrammarError is Shown {
  fn text(self) -> Text {
    match self {
      :duplicate_name(name) => "two affixes are named {name}"
      :unknown_affix(name) => "a forbidden combination has {name}, but no affix is named that"
      :empty_combination => "a forbidden combination is empty, which would forbid every word"
      :vowel_in_digraph(digraph) => "{digraph} can't be a consonant, since it has a vowel"
    }
  }
}

pub type BuildError =
  | empty_root
  | unknown_affix(Text)
  | same_layer(Text, Text)
  | forbidden(List<Text>)
  | does_not_fit(Text)

BuildError is Shown {
  fn text(self) -> Text {
    match self {
      :empty_root => "the root is empty"
      :unknown_affix(name) => "no affix is named {name}"
      :same_layer(first, second) => "{first} and {second} are in the same layer"
      :forbidden(names) => "the combination of {names.join(" and ")} is forbidden"
      :does_not_fit(name) => "{name} doesn't fit the stem that it's added to"
    }
  }
}

// `layers` lists the affixes from the root outward. A word has at most one from each layer.
// Each item of `forbidden` names some affixes that no word may have all of.
pub fn Grammar.new(
  take sounds: Sounds,
  layers: [List<Affix>],
  forbidden: [List<Text>] = [],
) -> Grammar fails GrammarError {
  // Counting vowels would find the one in such a digraph, and an infix would split it.
  if sounds.digraph_with_vowel() is some(digraph) { fail :vowel_in_digraph(digraph) }

  var entries = List<Entry>()
  for layer, affixes in layers {
    for each in affixes {
      if position_of(entries, each.name) is not none { fail :duplicate_name(each.name) }
      entries.push(Entry { affix: each, layer })
    }
  }

  for combination in forbidden {
    if combination.is_empty() { fail :empty_combination }

    // A misspelled name would quietly allow what it was meant to forbid.
    for name in combination {
      if position_of(entries, name) is none { fail :unknown_affix(name) }
    }
  }

  Grammar { sounds, entries, forbidden }
}

// Adds the named affixes to a root. They're added in the order of their layers, whatever order
// they're named in.
pub fn Grammar.build(self, root: Str, affixes: [Text]) -> Text fails BuildError {
  if root.is_empty() { fail :empty_root }

  var word = root.char_list()
  for position in @choose(affixes) {
    next = @entries[position].affix
    word = next.apply(word, @sounds) else fail :does_not_fit(next.name)
  }

  Text.from_chars(word)
}

// Returns the positions of the named affixes, from the root outward.
fn Grammar.choose(self, names: [Text]) -> List<Int> fails BuildError {
  var chosen = List<Int>()
  for name in names {
    chosen.push(position_of(@entries, name) else fail :unknown_affix(name))
  }

  chosen.sort()

  for i in 1..chosen.size {
    inner = @entries[chosen[i - 1]]
    outer = @entries[chosen[i]]
    if inner.layer == outer.layer { fail :same_layer(inner.affix.name, outer.affix.name) }
  }

  if @forbidden_among(names) is some(combination) { fail :forbidden(combination) }
  chosen
}

// Returns a forbidden combination whose affixes are all among `names`, if there is one.
fn Grammar.forbidden_among(self, names: [Text]) -> read List<Text>? {
  @forbidden.first_where(combination => combination.all(name => names.has(name)))
}

fn position_of(entries: [Entry], name: Str) -> Int? {
  entries.find_where(entry => entry.affix.name == name)
}
