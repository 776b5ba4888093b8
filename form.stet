// The shapes that a prefix or a suffix takes, by the stem that it's added to.

import ./sounds { Sounds }

// The end of a stem that a form is added to.
internal type Edge = start | end

// One shape of a prefix or a suffix, and the stems that it fits.
pub type Form {
  text: List<Char>,
  replaces: List<Char>,
  beside: List<List<Char>>,
  stems: List<List<Char>>,
  vowel_count: Size?,
}

// Makes a form that adds `text`. It fits a stem that meets all of the conditions that are given.
// - `replaces`: the stem has these letters at its edge, and the form swallows them.
// - `beside`: what's left of the stem then has one of these at that edge.
// - `stems`: the whole stem is one of these, which suits exceptions.
// - `vowel_count`: the whole stem has exactly this many vowels.
pub fn Form.new(
  text: Str,
  replaces: Str = "",
  beside: [Text] = [],
  stems: [Text] = [],
  vowel_count: Size? = none,
) -> Form {
  Form {
    text: text.char_list(),
    replaces: replaces.char_list(),
    beside: beside.map(each => each.char_list()),
    stems: stems.map(each => each.char_list()),
    vowel_count,
  }
}

internal fn Form.fits(self, edge: Edge, stem: [Char], sounds: Sounds) -> Bool {
  edge.strip(stem, @replaces) is some(rest)
    and (@beside.is_empty() or @beside.any(letters => edge.strip(rest, letters) is not none))
    and (@stems.is_empty() or @stems.any(each => each == stem))
    and (@vowel_count is none or @vowel_count == sounds.vowel_count(stem))
}

// Swallows the letters that the form replaces, and adds its text.
internal fn Form.attach(self, edge: Edge, stem: [Char]) -> List<Char>? {
  edge.join(try edge.strip(stem, @replaces), @text)
}

// Removes the form's text, and restores the letters that it swallowed.
internal fn Form.detach(self, edge: Edge, word: [Char]) -> List<Char>? {
  edge.join(try edge.strip(word, @text), @replaces)
}

fn Edge.strip(self, word: [Char], letters: [Char]) -> [Char]? {
  from word

  match self {
    :start => word.strip_prefix(letters)
    :end => word.strip_suffix(letters)
  }
}

fn Edge.join(self, rest: [Char], letters: [Char]) -> List<Char> {
  match self {
    :start => letters + rest
    :end => rest + letters
  }
}
