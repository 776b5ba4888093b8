import ./samples { check_round_trip }

test "infixes" {
  check_round_trip(grammar(), "sulat", ["-um-"], "sumulat")
  check_round_trip(grammar(), "inom", ["-um-"], "uminom")
  check_round_trip(grammar(), "sulat", ["-in-", "i-"], "isinulat")
}

test "a repeated syllable, alone and under other affixes" {
  check_round_trip(grammar(), "sulat", ["CV-"], "susulat")
  check_round_trip(grammar(), "ngiti", ["CV-", "-um-"], "ngumingiti")
  check_round_trip(grammar(), "trabaho", ["CV-", "nag-"], "nagtatrabaho")
  check_round_trip(grammar(), "aral", ["CV-", "mag-"], "mag-aaral")
}

test "a nasal replaces the first sound, in the copy too" {
  check_round_trip(grammar(), "bili", ["maN-"], "mamili")
  check_round_trip(grammar(), "sulat", ["paN-"], "panulat")
  check_round_trip(grammar(), "bili", ["maN-CV-"], "mamimili")
  check_round_trip(grammar(), "isda", ["maN-CV-"], "mangingisda")
}

test "a suffix changes the end of the root" {
  check_round_trip(grammar(), "sabi", ["-in"], "sabihin")
  check_round_trip(grammar(), "bago", ["-in"], "baguhin")
  check_round_trip(grammar(), "luto", ["-in", "CV-"], "lulutuin")
  check_round_trip(grammar(), "bayad", ["-an", "-in-"], "binayaran")
  check_round_trip(grammar(), "ganda", ["ka-an"], "kagandahan")
}

test "an o before the last consonant becomes u, unless it follows another o" {
  check_round_trip(grammar(), "sagot", ["-in"], "sagutin")
  check_round_trip(grammar(), "tanong", ["-in"], "tanungin")
  check_round_trip(grammar(), "tulong", ["-an"], "tulungan")
  check_round_trip(grammar(), "lungkot", ["ka-an"], "kalungkutan")
  check_round_trip(grammar(), "inom", ["-in", "CV-"], "iinumin")
  check_round_trip(grammar(), "bakod", ["-an"], "bakuran")
  check_round_trip(grammar(), "loob", ["ka-an"], "kalooban")
  expect grammar().roots_of("sagotin", Set<Text>.of(["sagot"])) == ["sagotin"]
}

test "a word keeps its o only if it's listed, whether or not it's a loanword" {
  check_round_trip(grammar(), "kontrol", ["-in"], "kontrulin")
  check_round_trip(grammar(), "suot", ["ka-an"], "kasuutan")
  for word in ["kontrolin", "kasuotan"] {
    expect grammar().roots_of(word, Set<Text>.of(["kontrol", "suot"])) == [word]
  }

  irregular: List<IrregularForm> = [IrregularForm { affixes: ["ka-an"], spelling: "kasuotan" }]
  listed = Dictionary(grammar(), [DictionaryEntry { root: "suot", irregular }])
  expect listed.roots_of("kasuotan") == ["suot"]
  expect listed.roots_of("kasuutan") == ["kasuutan"]
}

test "a root that ends in a glottal stop takes no h" {
  check_round_trip(grammar(), "laro", ["-an"], "laruan")
  check_round_trip(grammar(), "upo", ["-an"], "upuan")
  check_round_trip(grammar(), "bata", ["ka-an"], "kabataan")
  check_round_trip(grammar(), "luto", ["-in"], "lutuin")
}

// How a root is spelled before a suffix, worked out from its last letters and without any forms.
fn before_suffix(root: Str) -> Text {
  var letters = root.char_list()
  last = letters.size - 1
  if "aeiou".chars.has(letters[last]) {
    if letters[last] == 'o' { letters[last] = 'u' }
    if not ends_in_stop.has(root) { letters.push('h') }
  } else {
    at = last - if root.ends_with("ng") { 2 } else { 1 }
    if letters.get(at) == 'o' and letters.get(at - 1) != 'o' { letters[at] = 'u' }
    if letters[last] == 'd' { letters[last] = 'r' }
  }

  Text.from_chars(letters)
}

test "a suffix is spelled rightly after any two letters, and after each listed root" {
  (affix, front, back) = each(("-in", "", "in"), ("-an", "", "an"), ("ka-an", "ka", "an"))
  alphabet = "a b c d e f g h i j k l m n ñ ng o p q r s t u v w x y z".words().list()
  var roots = copy ends_in_stop
  for start in ["", "t", "ta", "to", "tot"] {
    for first in alphabet {
      roots.extend(alphabet.map(second => "{start}{first}{second}"))
    }
  }

  language = grammar()
  for root in roots {
    expect language.build(root, [affix]) == "{front}{before_suffix(root)}{back}"
  }
}

test "a root that starts with ma isn't mistaken for maN- under an infix" {
  expect grammar().roots_of("minamana", Set<Text>.of(["mana", "pana"])) == ["mana"]
}

test "-um- never goes with -an, though mag- and -in- do" {
  expect grammar().build("sulat", ["-um-", "-an"]) fails :forbidden(_)
  expect grammar().roots_of("sumulatan", Set<Text>.of(["sulat"])) == ["sumulatan"]
  check_round_trip(grammar(), "sulat", ["-an", "mag-"], "magsulatan")
  check_round_trip(grammar(), "sulat", ["-an", "-in-"], "sinulatan")
}

test "no verb has two voices" {
  actor: List<Text> = ["-um-", "mag-", "nag-", "maN-", "maN-CV-"]
  language = grammar()
  for first in actor {
    expect language.build("bili", [first]) succeeds

    // -in- marks the aspect of a verb in any voice but the actor's.
    for second in actor + ["-in", "i-", "-in-"] {
      expect language.build("bili", [first, second]) fails :same_layer(_, _) | :forbidden(_)
    }
  }
}

test "each suffix goes with just the voices that can have it" {
  (suffix, voices) = each(("-in", ""), ("-an", "mag- nag- maN- maN-CV- -in-"))
  language = grammar()
  for voice in ["-um-", "mag-", "nag-", "maN-", "maN-CV-", "-in-", "i-"] {
    if voices.words().has(voice) {
      expect language.build("sulat", [suffix, voice]) succeeds
    } else {
      expect language.build("sulat", [suffix, voice]) fails :forbidden(_)
    }
  }
}

test "the sample dictionary finds irregular words, and not those that an entry rules out" {
  sample = dictionary()
  expect sample.roots_of(each("bilhin", "bibilhin", "binilhan", "bumili")) == ["bili"]
  expect sample.roots_of("dumarating") == ["dating"]
  expect sample.roots_of("manggamit") == ["gamit"]
  expect sample.roots_of("sumulat") == ["sulat"]
  expect sample.analyze("umat") == []
}
