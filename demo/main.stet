// Builds a few Indonesian and Tagalog words, and takes some others apart.

import affixes { Grammar }
import ./indonesian
import ./tagalog

fn show_built(grammar: Grammar, root: Str, affixes: [Text]) {
  outcome = grammar.build(root, affixes) catch e { "refused, as {e}" }
  Console.print("  {root} + {affixes.join(" + ")}: {outcome}")
}

fn show_analyses(grammar: Grammar, word: Str, roots: Set<Text>) {
  ways = grammar.analyze(word, roots).map(each => ([each.root] + each.affixes).join(" + "))
  Console.print("  {word}: {if ways.is_empty() { "unknown" } else { ways.join(", or ") }}")
}

fn show_indonesian() {
  grammar = indonesian.grammar()
  roots = Set<Text>.of(["beruang", "hasil", "kukur", "ruang", "tulis", "uang", "ukur"])

  Console.print("Indonesian")
  show_built(grammar, "tulis", ["meN-", "-kan"])
  show_built(grammar, "tulis", ["meN-", "-an"])
  for word in ["keberhasilan", "mengukur", "beruang", "mengunduh"] {
    show_analyses(grammar, word, roots)
  }

  terms =
    "penulisan hasilnya diunduh".words().list().flat_map(word => grammar.roots_of(word, roots))
  Console.print("  search terms: {terms.join(" ")}")
}

fn show_tagalog() {
  grammar = tagalog.grammar()
  roots = Set<Text>.of(["bili", "pili", "sulat", "trabaho"])

  Console.print("Tagalog")
  show_built(grammar, "sulat", ["-um-", "CV-"])
  for word in ["isinulat", "nagtatrabaho", "mamimili"] { show_analyses(grammar, word, roots) }
}

fn show_dictionaries() {
  Console.print("With a dictionary")
  Console.print("  mengukur: {indonesian.dictionary().roots_of("mengukur").join(" ")}")
  Console.print("  bibilhin: {tagalog.dictionary().roots_of("bibilhin").join(" ")}")
}

fn main() {
  show_indonesian()
  show_tagalog()
  show_dictionaries()
}
