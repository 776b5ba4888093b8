fn fits(form: Form, edge: Edge, stem: Str) -> Bool {
  form.fits(edge, stem.char_list(), Sounds("aeiou"))
}

test "a form fits only a stem that has the letters that it replaces, at the right edge" {
  expect fits(Form("mem", replaces: "p"), :start, "pukul")
  expect not fits(Form("mem", replaces: "p"), :start, "tutup")
  expect fits(Form("uin", replaces: "o"), :end, "luto")
  expect not fits(Form("uin", replaces: "o"), :end, "oras")
}

test "what a form is beside is judged after it has swallowed its letters" {
  form = Form("mem", replaces: "p", beside: ["a", "u"])
  expect fits(form, :start, "pukul")
  expect not fits(form, :start, each("proses", "p"))
}

test "a form for listed stems doesn't fit one that only starts like them" {
  expect fits(Form("bel", stems: ["ajar"]), :start, "ajar")
  expect not fits(Form("bel", stems: ["ajar"]), :start, "ajaran")
}

test "a form can count the stem's vowels" {
  expect fits(Form("menge", vowel_count: 1), :start, "cat")
  expect not fits(Form("menge", vowel_count: 1), :start, each("catat", "sms"))
}
