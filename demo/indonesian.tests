import affixes { Analysis }
import unicode
import ./samples { check_round_trip }

test "meN- swallows a k, p, s or t" {
  check_round_trip(grammar(), "kirim", ["meN-"], "mengirim")
  check_round_trip(grammar(), "pukul", ["meN-"], "memukul")
  check_round_trip(grammar(), "sapu", ["meN-"], "menyapu")
  check_round_trip(grammar(), "tulis", ["meN-"], "menulis")
}

test "meN- leaves other sounds, clusters and roots of one syllable as they are" {
  check_round_trip(grammar(), "ambil", ["meN-"], "mengambil")
  check_round_trip(grammar(), "baca", ["meN-"], "membaca")
  check_round_trip(grammar(), "cari", ["meN-"], "mencari")
  check_round_trip(grammar(), "nyanyi", ["meN-"], "menyanyi")
  check_round_trip(grammar(), "proses", ["meN-"], "memproses")
  check_round_trip(grammar(), "cat", ["meN-", "-kan"], "mengecatkan")
}

test "exceptions" {
  check_round_trip(grammar(), "punya", ["meN-", "-i"], "mempunyai")
  check_round_trip(grammar(), "ajar", ["ber-"], "belajar")
  check_round_trip(grammar(), "ajar", ["memper-", "-i"], "mempelajari")
  check_round_trip(grammar(), "kerja", ["per-an"], "pekerjaan")
  check_round_trip(grammar(), "renang", ["ber-"], "berenang")
}

test "paired affixes, alone and among others" {
  check_round_trip(grammar(), "tulis", ["peN-an"], "penulisan")
  check_round_trip(grammar(), "pimpin", ["peN-", "ke-an"], "kepemimpinan")
  check_round_trip(grammar(), "daya", ["ber-", "peN-an"], "pemberdayaan")
  check_round_trip(grammar(), "daya", ["member-kan", "-nya"], "memberdayakannya")
  check_round_trip(grammar(), "laku", ["diber-kan"], "diberlakukan")
  check_round_trip(grammar(), "hasil", ["ber-", "ke-an", "-nya", "-lah"], "keberhasilannyalah")
}

test "se- goes with -i and -kan" {
  check_round_trip(grammar(), "tuju", ["se-", "-i"], "setujui")
  check_round_trip(grammar(), "tuju", ["se-", "di-", "-i"], "disetujui")
  check_round_trip(grammar(), "tuju", ["se-", "meN-", "-i"], "menyetujui")
  check_round_trip(grammar(), "imbang", ["se-", "meN-", "-kan"], "menyeimbangkan")

  known = Set<Text>.of(["imbang", "tuju"])
  expect grammar().roots_of(each("disetujui", "menyetujui", "setujui"), known) == ["tuju"]
  expect grammar().roots_of("menyeimbangkan", known) == ["imbang"]
}

// Returns the word, or none if it's refused. An empty name stands for no affix.
fn built(language: Grammar, root: Str, affixes: [Text]) -> Text? {
  language.build(root, affixes.filter(name => name != "")) catch _ { none }
}

test "a stem with se- takes just the prefixes and suffixes that a root does" {
  language = grammar()
  prefixes = "meN- meN-doubled di- memper- diper- ke-an peN-an peN-doubled-an per-an".words().list()
  for prefix in [""] + prefixes {
    for suffix in ["", "-kan", "-i", "-an"] {
      expect built(language, "tuju", ["se-", prefix, suffix])
        == built(language, "setuju", [prefix, suffix])
    }
  }
}

test "repetition" {
  check_round_trip(grammar(), "lari", ["doubled", "ber-"], "berlari-lari")
  check_round_trip(grammar(), "baca", ["meN-doubled"], "membaca-baca")
  check_round_trip(grammar(), "sia", ["meN-doubled", "-kan"], "menyia-nyiakan")
  check_round_trip(grammar(), "kira", ["peN-doubled-an"], "pengira-ngiraan")
  check_round_trip(grammar(), "daun", ["Ce-", "-an"], "dedaunan")
}

test "a forbidden combination doesn't add a false root" {
  expect grammar().roots_of("memberikan", Set<Text>.of(["beri", "berik"])) == ["beri"]
}

test "meN- and di- go outside ber- only with -kan" {
  language = grammar()
  known = Set<Text>.of(["beri", "daya", "ikan", "laku"])
  expect language.roots_of(each("memberikan", "diberikan"), known) == ["beri"]
  expect language.roots_of("berikan", known) == ["beri", "ikan"]
  expect language.roots_of(each("memberlakukan", "diberlakukan"), known) == ["laku"]
  expect language.roots_of("memberdayakannya", known) == ["daya"]
}

test "a paired affix counts as one when the answers are put in order" {
  known = Set<Text>.of(["beres", "es"])
  expect grammar().analyze("membereskan", known) == [
    Analysis { root: "es", affixes: ["member-kan"] },
    Analysis { root: "beres", affixes: ["meN-", "-kan"] },
  ]
  expect grammar().roots_of(each("membereskan", "Membereskan"), known) == ["es", "beres"]
}

test "meN- and di- never go outside peN-" {
  language = grammar()
  known = Set<Text>.of(["tulis"])
  expect language.build("tulis", ["peN-", "meN-"]) fails :forbidden(_)
  for word in ["memenulis", "dipenulis"] { expect language.roots_of(word, known) == [word] }
  for word in ["penulis", "menulis"] { expect language.roots_of(word, known) == ["tulis"] }
}

// The words are spelled in two steps, so that this doesn't depend on the names of their affixes.
test "a verb has the root under its inner prefix just when those prefixes go together" {
  inner = each("ber-", "peN-", "peN-doubled", "ter-", "se-")
  outer = each("meN-", "meN-doubled", "di-")
  language = grammar()
  for root in ["laku", "ajar", "kerja", "renang"] {
    for copied in ["", "doubled", "Ce-"] {
      stem = built(language, root, [copied, inner]) else continue
      for suffix in ["", "-kan", "-i"] {
        goes_outside = match inner {
          "ber-" => suffix == "-kan"
          "peN-" | "peN-doubled" => false
          else => true
        }

        is_word = goes_outside and (copied != "doubled" or outer == "di-")
        word = built(language, stem, [outer, suffix, "-nya"]) else panic("these fit any stem")

        // Before an r, diper- is spelled like di- outside peN-.
        ways = language.analyze(word, Set<Text>.of([root]))
        expect ways.count(way => not way.affixes.has("diper-")) == if is_word { 1 } else { 0 }
      }
    }
  }
}

test "a doubled root keeps the nasal of meN- in both halves" {
  known = Set<Text>.of(["cat", "kira", "pukul", "tari"])
  expect grammar().roots_of("menari-nari", known) == ["tari"]
  expect grammar().roots_of("memukul-mukul", known) == ["pukul"]
  expect grammar().roots_of("mengira-ngira", known) == ["kira"]
  expect grammar().roots_of("mengecat-ngecat", known) == ["cat"]
  expect grammar().analyze("menari-tari", known) == []
}

test "under a nasal, the second half of a doubled word is the end of the first" {
  (affix, suffix) = each(("meN-", ""), ("peN-", ""), ("peN-an", "an"))
  language = grammar()
  for initial in "abcdefghijklmnopqrstuvwxyz".chars {
    for root in ["{initial}ala", "{initial}rala"] {
      known = Set<Text>.of([root])
      single = language.build(root, [affix])
      half = single.trim_suffix(suffix)
      if half.ends_with(root) {
        // Before an r, per-an is spelled like peN-an, so such a word has that analysis too.
        ways = if affix == "peN-an" and initial == 'r' { 2 } else { 1 }
        expect language.analyze("{half}-{root}{suffix}", known).size == ways
      } else {
        expect language.analyze("{half}-{root}{suffix}", known) == []
        expect language.analyze("{half}-{half[2..]}{suffix}", known).size == 1
      }
    }
  }
}

test "a hyphen that isn't exactly the joiner hides a word's root, even once it's normalized" {
  known = Set<Text>.of(["anak", "tulis"])
  expect grammar().roots_of("anak-anak", known) == ["anak"]

  // These have a non-breaking hyphen, an en dash and a soft hyphen.
  typeset = each("anak\u{2011}anak", "anak\u{2013}anak", "menu\u{ad}lis")
  word = each(Text(typeset), unicode.nfc(typeset))
  expect grammar().roots_of(word, known) == [word]
}

test "the sample dictionary finds irregular words, and not those that an entry rules out" {
  sample = dictionary()
  expect sample.roots_of("mengukur") == ["ukur"]
  expect sample.roots_of("kukurnya") == ["kukur"]
  expect sample.roots_of("berdasarkan") == ["dasar"]
  expect sample.roots_of(each("sayur-mayur", "sayur-sayuran")) == ["sayur"]
  expect sample.roots_of(each("mengetahui", "pengetahuan")) == ["tahu"]
  expect sample.roots_of("petani") == ["tani"]
  expect sample.analyze("berdatangkan") == []
  expect sample.analyze(each("memberdatangkan", "memberdatang-berdatangkan", "diberdatangkan"))
    == []
}
