// The lemmas behind the claims in affixes.stet.

part of affixes

// An affix's name is counted beside those of all the affixes that are declared before it.
proof fn name_is_counted(layers: [List<Affix>], layer: Int, at: Int) {
  require 0 <= layer < layers.size, 0 <= at < layers[layer].size

  spec name = layers[layer][at].name
  spec earlier = names_in(layers[..layer]) + layers[layer][..at].map(each => each.name)
  claim names_in(layers).count_of(name) > earlier.count_of(name)

  here = layers[layer].map(each => each.name)
  prove layers == layers[..layer] + [layers[layer]] + layers[layer + 1..]
  prove names_in(layers) == names_in(layers[..layer]) + here + names_in(layers[layer + 1..])
  prove here == layers[layer][..at].map(each => each.name) + [name] + here[at + 1..]
}
