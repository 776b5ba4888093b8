// What a grammar knows about a language's spelling.

// Every character that isn't one of the vowels counts as a consonant.
pub type Sounds { vowels: List<Char> }

// Each character of `vowels` is one vowel, as in `Sounds("aeiou")`.
pub fn Sounds.new(vowels: Str) -> Sounds { Sounds { vowels: vowels.char_list() } }

internal fn Sounds.vowel_count(self, letters: [Char]) -> Int {
  letters.count(letter => @vowels.has(letter))
}
