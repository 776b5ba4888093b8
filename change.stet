// The single operations that affixes are made of. They work on letters and not on bytes, so none
// can cut a character in two.

internal type Change = prefix(List<Char>) | suffix(List<Char>)

// Returns what a stem becomes, or none if the change doesn't fit it.
internal fn Change.apply(self, stem: [Char]) -> List<Char>? {
  match self {
    :prefix(text) => text + stem
    :suffix(text) => stem + text
  }
}
