// What a grammar knows about a language's spelling.

// Every character that isn't one of the vowels counts as a consonant.
pub type Sounds { vowels: List<Char>, digraphs: List<List<Char>> }

// Each character of `vowels` is one vowel, as in `Sounds("aeiou")`. `digraphs` are the
// consonants that are spelled with several characters, such as "ng".
pub fn Sounds.new(vowels: Str, digraphs: [Text] = []) -> Sounds {
  // Every vowel and digraph is kept as it was declared.
  claim result.vowels == vowels.char_list()
  claim result.digraphs == digraphs.map(each => each.char_list())

  Sounds { vowels: vowels.char_list(), digraphs: digraphs.map(each => each.char_list()) }
}

// Returns a digraph that has a vowel in it, if there is one.
internal fn Sounds.digraph_with_vowel(self) -> Text? {
  claim (result is none) == @has_no_vowel_in_digraph()

  Text.from_chars(try @digraphs.first_where(digraph => @vowel_count(digraph) > 0))
}

internal fn Sounds.vowel_count(self, letters: [Char]) -> Int {
  claim result == @vowels_in(letters).size

  letters.count(letter => @vowels.has(letter))
}

// Returns how many letters come before the first vowel, which is all of them if there's none.
internal fn Sounds.onset_size(self, letters: [Char]) -> Size {
  claim if @up_to_vowel(letters, 1) is some(start) {
    result == start.size - 1
  } else {
    result == letters.size
  }

  letters.find_where(letter => @vowels.has(letter)) else letters.size
}

// Returns how many letters spell the first consonant, or 0 if `letters` doesn't start with one.
internal fn Sounds.consonant_size(self, letters: [Char]) -> Size {
  claim result <= letters.size
  claim letters[..result] == @first_consonant(letters)
  claim result <= 1 or any digraph in @digraphs { result == digraph.size }

  if letters.is_empty() or @vowels.has(letters[0]) { return 0 }

  var size: Size = 1
  for digraph in @digraphs {
    if letters.starts_with(digraph) { size = max(size, digraph.size) }
  }

  size
}

// Returns the sizes that `size` letters and at most one more consonant could add up to.
internal fn Sounds.with_consonant(self, size: Size) -> List<Int> {
  claim result.has(size) and result.has(size + 1)
  claim every digraph in @digraphs { result.has(size + digraph.size) }

  var longest: Size = 1
  for digraph in @digraphs { longest = max(longest, digraph.size) }
  sizes: List<Int> = List.filled_by(longest + 1, extra => size + extra)
  prove every extra in 0..=longest { sizes[extra] == size + extra and sizes.has(size + extra) }
  prove every digraph in @digraphs { digraph.size <= longest }
  sizes
}

// Returns how many letters it takes to reach the end of the `count`th vowel, if there are that
// many.
internal fn Sounds.through_vowel(self, letters: [Char], count: Int) -> Size? {
  claim result == @up_to_vowel(letters, count)?.size
  claim if result is some(size) { @ends_vowel(letters, count, size) }
  claim every size in 0..=letters.size {
    if @ends_vowel(letters, count, size) { result == size }
  }

  var seen = 0
  for at, letter in letters {
    if not @vowels.has(letter) { continue }
    seen += 1
    if seen == count { return at + 1 }
  }

  none
}

// The claims are written in terms of these definitions.

internal spec fn Sounds.vowels_in(self, letters: [Char]) -> [Char] {
  letters.filter(letter => @vowels.has(letter))
}

internal spec fn Sounds.has_no_vowel_in_digraph(self) -> Bool {
  every digraph in @digraphs {
    every letter in digraph { not @vowels.has(letter) }
  }
}

// Whether the letters spell exactly one consonant.
spec fn Sounds.is_consonant(self, letters: [Char]) -> Bool {
  letters.size > 0
    and not @vowels.has(letters[0])
    and (letters.size == 1 or any digraph in @digraphs { digraph == letters })
}

// The longest beginning that spells one consonant, which is empty if there's none.
internal spec fn Sounds.first_consonant(self, letters: [Char]) -> [Char] {
  claim result.size <= letters.size and result == letters[..result.size]
  claim result.is_empty() or @is_consonant(result)
  claim every size in result.size + 1..=letters.size { not @is_consonant(letters[..size]) }

  if letters.is_empty() or @is_consonant(letters) { return letters }
  @first_consonant(letters[..letters.size - 1])
}

// The beginning that ends with the `count`th vowel, if there are that many.
internal spec fn Sounds.up_to_vowel(self, letters: [Char], count: Int) -> [Char]? {
  claim if result is some(start) {
    @ends_vowel(letters, count, start.size) and start == letters[..start.size]
  }

  claim if result is none {
    every size in 0..=letters.size { not @ends_vowel(letters, count, size) }
  }

  if letters.is_empty() { return none }
  if @ends_vowel(letters, count, letters.size) { return letters }
  @up_to_vowel(letters[..letters.size - 1], count)
}

// Whether the first `size` letters end with the `count`th vowel.
internal spec fn Sounds.ends_vowel(self, letters: [Char], count: Int, size: Int) -> Bool {
  1 <= size <= letters.size
    and @vowels.has(letters[size - 1])
    and letters[..size].count(each => @vowels.has(each)) == count
}
