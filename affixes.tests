fn layers() -> List<List<Affix>> {
  [
    [Affix("ber-").prefix("ber"), Affix("per-").prefix("per")],
    [Affix("-kan").suffix("kan"), Affix("-i").suffix("i")],
    [Affix("di-").prefix("di"), Affix("ke-an").prefix("ke").suffix("an")],
    [Affix("-nya").suffix("nya")],
  ]
}

fn grammar() -> Grammar {
  Grammar(layers(), forbidden: [["ke-an", "-kan"], ["ber-", "-i", "-nya"]])
}

test "a root with no affixes is a word" { expect grammar().build("hasil", []) == "hasil" }

test "a paired affix goes around the affixes of earlier layers" {
  expect grammar().build("hasil", ["ber-", "ke-an", "-nya"]) == "keberhasilannya"
}

test "affixes are added in the order of their layers, however they're named" {
  expect grammar().build("baik", ["-nya", "di-", "-i", "per-"]) == "diperbaikinya"
}

test "a word has at most one affix from a layer" {
  expect grammar().build("baik", ["-i", "di-", "-kan"]) fails :same_layer("-kan", "-i")
  expect grammar().build("baik", ["di-", "di-"]) fails :same_layer("di-", "di-")
}

test "an unknown affix and an empty root are refused" {
  expect grammar().build("baik", ["ke-"]) fails :unknown_affix("ke-")
  expect grammar().build("", ["di-"]) fails :empty_root
}

test "two affixes can't share a name" {
  expect Grammar([[Affix("di-").prefix("di")], [Affix("di-").prefix("de")]]) fails :duplicate_name(
    "di-"
  )
}

test "a forbidden combination is refused, whatever comes between its affixes" {
  expect grammar().build("baik", ["-kan", "ke-an"]) fails :forbidden(["ke-an", "-kan"])
  expect grammar().build("baik", ["-nya", "di-", "-i", "ber-"]) fails :forbidden([
    "ber-", "-i", "-nya",
  ])
}

test "part of a forbidden combination is allowed" {
  expect grammar().build("baik", ["ber-", "-i"]) == "berbaiki"
}

test "a forbidden combination has to name affixes that exist" {
  expect Grammar(layers(), forbidden: [["di-", "-an"]]) fails :unknown_affix("-an")
  expect Grammar(layers(), forbidden: [[]]) fails :empty_combination
}
