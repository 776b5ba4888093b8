test "the longest digraph counts, wherever it's listed" {
  digraphs: List<Text> = each(["ng", "ngh", "kh"], ["ngh", "ng", "kh"], ["kh", "ng", "ngh"])
  sounds = Sounds("aeiou", digraphs)
  sizes = "nghe ngiti khas nanas anak".words().map(word => sounds.consonant_size(word.char_list()))
  expect sizes == [3, 2, 2, 1, 0]
}

test "an empty digraph changes nothing" {
  expect Sounds("aeiou", digraphs: [""]).consonant_size("kata".char_list()) == 1
}
