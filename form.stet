// The shapes that a prefix or a suffix takes, by the stem that it's added to.

import ./sounds { Sounds }

// The end of a stem that a form is added to.
internal type Edge = start | end

// One shape of a prefix or a suffix, and the stems that it fits.
pub type Form {
  text: List<Char>,
  replaces: List<Char>,
  beside: List<List<Char>>?,
  stems: List<List<Char>>?,
  vowel_count: Size?,
}

// Makes a form that adds `text`. It fits a stem that meets all of the conditions that are given.
// - `replaces`: the stem has these letters at its edge, and the form swallows them.
// - `beside`: what's left of the stem then has one of these at that edge.
// - `stems`: the whole stem is one of these, which suits exceptions.
// - `vowel_count`: the whole stem has exactly this many vowels.
// No stem meets an empty `beside` or `stems`.
pub fn Form.new(
  text: Str,
  replaces: Str = "",
  beside: [Text]? = none,
  stems: [Text]? = none,
  vowel_count: Size? = none,
) -> Form {
  // The text and every condition are kept as they were declared.
  claim result.text == text.char_list() and result.replaces == replaces.char_list()
  claim result.beside == beside.map(listed => listed.map(each => each.char_list()))
  claim result.stems == stems.map(listed => listed.map(each => each.char_list()))
  claim result.vowel_count == vowel_count

  Form {
    text: text.char_list(),
    replaces: replaces.char_list(),
    beside: beside.map(listed => listed.map(each => each.char_list())),
    stems: stems.map(listed => listed.map(each => each.char_list())),
    vowel_count,
  }
}

internal fn Form.fits(self, edge: Edge, stem: [Char], sounds: Sounds) -> Bool {
  claim result == @suits(edge, stem, sounds)

  rest = edge.strip(stem, @replaces) else return false
  if @beside is some(neighbors) and neighbors.all(each => edge.strip(rest, each) is none) {
    return false
  }

  if @stems is some(listed) and listed.all(each => each != stem) { return false }
  @vowel_count is none or @vowel_count == sounds.vowel_count(stem)
}

// Swallows the letters that the form replaces, and adds its text.
internal fn Form.attach(self, edge: Edge, stem: [Char]) -> List<Char>? {
  claim if edge.has(stem, @replaces) { result == @added_to(edge, stem) }

  edge.join(try edge.strip(stem, @replaces), @text)
}

// Removes the form's text, and restores the letters that it swallowed. Returns none unless the form
// fits that stem.
internal fn Form.detach(self, edge: Edge, word: [Char], sounds: Sounds) -> List<Char>? {
  stem = edge.join(try edge.strip(word, @text), @replaces)
  if @fits(edge, stem, sounds) { stem } else { none }
}

fn Edge.strip(self, word: [Char], letters: [Char]) -> [Char]? {
  from word

  match self {
    :start => word.strip_prefix(letters)
    :end => word.strip_suffix(letters)
  }
}

fn Edge.join(self, rest: [Char], letters: [Char]) -> List<Char> {
  match self {
    :start => letters + rest
    :end => rest + letters
  }
}

// The claims are written in terms of these definitions.

// What the first form that suits the stem makes of it, if any does.
internal spec fn with_first_form(
  forms: [Form],
  edge: Edge,
  stem: [Char],
  sounds: Sounds,
) -> [Char]? {
  at = try forms.find_where(form => form.suits(edge, stem, sounds))
  forms[at].added_to(edge, stem)
}

// Whether the stem meets every condition that the form was given.
internal spec fn Form.suits(self, edge: Edge, stem: [Char], sounds: Sounds) -> Bool {
  rest = edge.without(stem, @replaces.size)

  edge.has(stem, @replaces)
    and (if @beside is some(neighbors) {
      any letters in neighbors { edge.has(rest, letters) }
    })
    and (if @stems is some(listed) {
      any each in listed { each == stem }
    })
    and (if @vowel_count is some(count) { sounds.vowels_in(stem).size == count })
}

// The stem with the form's text in place of the letters that it replaces.
internal spec fn Form.added_to(self, edge: Edge, stem: [Char]) -> [Char] {
  rest = edge.without(stem, @replaces.size)
  if edge is :start { @text + rest } else { rest + @text }
}

spec fn Edge.has(self, word: [Char], letters: [Char]) -> Bool {
  if letters.size > word.size { return false }
  letters == if self is :start { word[..letters.size] } else { word[word.size - letters.size..] }
}

spec fn Edge.without(self, word: [Char], count: Size) -> [Char] {
  if count > word.size { return [] }
  if self is :start { word[count..] } else { word[..word.size - count] }
}
