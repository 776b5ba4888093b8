fn fits(form: Form, edge: Edge, stem: Str) -> Bool {
  form.fits(edge, stem.char_list(), Sounds("aeiou"))
}

test "a form fits only a stem that has the letters that it replaces, at the right edge" {
  expect fits(Form("mem", replaces: "p"), :start, "pukul")
  expect not fits(Form("mem", replaces: "p"), :start, "tutup")
  expect fits(Form("uin", replaces: "o"), :end, "luto")
  expect not fits(Form("uin", replaces: "o"), :end, "oras")
}

test "what a form is beside is judged after it has swallowed its letters" {
  form = Form("mem", replaces: "p", beside: ["a", "u"])
  expect fits(form, :start, "pukul")
  expect not fits(form, :start, each("proses", "p"))
}

test "a form for listed stems doesn't fit one that only starts like them" {
  expect fits(Form("bel", stems: ["ajar"]), :start, "ajar")
  expect not fits(Form("bel", stems: ["ajar"]), :start, "ajaran")
}

test "a form can count the stem's vowels" {
  expect fits(Form("menge", vowel_count: 1), :start, "cat")
  expect not fits(Form("menge", vowel_count: 1), :start, each("catat", "sms"))
}

test "a form replaces several letters only where the stem has them all" {
  expect fits(Form("m", replaces: "ng"), :start, "ngiti")
  expect not fits(Form("m", replaces: "ng"), :start, "nanas")
  expect fits(Form("m", replaces: "ng"), :end, "uang")
  expect not fits(Form("m", replaces: "ng"), :end, each("makan", "bedug"))
}

test "a form fits each of its listed stems" {
  expect fits(Form("bel", stems: ["ajar", "unjur", "agu"]), :start, each("ajar", "unjur", "agu"))
}

test "a listed stem still has to meet the form's other conditions" {
  stems: List<Text> = ["pel", "pukul", "pres", "cat"]
  form = Form("mem", replaces: "p", beside: ["a", "e", "u"], stems: stems, vowel_count: 1)
  expect fits(form, :start, "pel")
  expect not fits(form, :start, each("pukul", "pres", "cat", "pak"))
}
