test of {
  " aNN "              => "ann"
  "Ann B"              => "annb"
  "Straße"             => "strasse"
  "折紙"               => "折紙"
  "Zoe\u{200B}\u{308}" => "zoë"
  "\u{3164}\u{2800}"   => ""
}

const unseen =
  " \t\n\u{0}\u{7F}\u{A0}\u{AD}\u{34F}\u{115F}\u{180E}\u{2003}\u{200B}\u{200D}\u{2028}\u{202E}"
    + "\u{2060}\u{2800}\u{3000}\u{3164}\u{FE0F}\u{FEFF}\u{FFA0}\u{FFF9}\u{1D159}\u{E0041}"

test "no space or invisible character makes a name new, wherever it goes" (
  before: Text,
  after: Text,
) {
  for character in unseen.chars {
    expect of("{before}{character}{after}") == of("{before}{after}")
  }
}

test "the nine direction marks are found wherever they are, and their neighbors aren't" {
  for mark in "\u{202A}\u{202B}\u{202C}\u{202D}\u{202E}\u{2066}\u{2067}\u{2068}\u{2069}".chars {
    expect ["{mark}Ann", "A{mark}nn", "Ann{mark}"].all(name => has_direction_mark(name))
  }

  expect not has_direction_mark("דנה\u{200E}\u{200F}\u{2029}\u{202F}\u{2065}\u{206A}")
}
