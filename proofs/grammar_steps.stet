// The lemmas behind the claims in affixes.stet.

part of affixes

// An affix's name is counted beside those of all the affixes that are declared before it.
proof fn name_is_counted(layers: [List<Affix>], layer: Int, at: Int) {
  require 0 <= layer < layers.size, 0 <= at < layers[layer].size

  spec name = layers[layer][at].name
  spec earlier = names_in(layers[..layer]) + layers[layer][..at].map(each => each.name)
  claim names_in(layers).count_of(name) > earlier.count_of(name)

  here = layers[layer].map(each => each.name)
  prove here == layers[layer][..at].map(each => each.name) + [name] + here[at + 1..]
}

// If the named affixes can be put in layer order, sorting their positions is what does it.
proof fn sorting_finds_the_order(
  grammar: Grammar,
  positions: [Int],
  as_named: [Int],
  sorted: [Int],
) {
  require grammar.is_in_order(positions)
  require every position in as_named { 0 <= position < grammar.layered_affixes.size }
  require is_permutation(grammar.names_at(positions), grammar.names_at(as_named))
  require is_permutation(sorted, as_named), every i in 1..sorted.size { sorted[i - 1] <= sorted[i] }
  claim sorted == positions

  prove grammar.names_at(positions).map(name => grammar.position_named(name)) == positions
  prove grammar.names_at(as_named).map(name => grammar.position_named(name)) == as_named

  permutation_map(
    grammar.names_at(positions),
    grammar.names_at(as_named),
    name => grammar.position_named(name),
  )
  permutation_sorted(sorted, positions, (a, b) => a < b)
}

spec fn Grammar.position_named(self, name: Text) -> Int {
  claim every position, layered in @layered_affixes {
    if layered.affix.name == name { result == position }
  }

  @layered_affixes.find_where(layered => layered.affix.name == name) else -1
}
