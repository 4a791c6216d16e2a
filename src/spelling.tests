test of {
  " aNN "              => "ann"
  "Ann B"              => "annb"
  "Straße"             => "strasse"
  "折紙"               => "折紙"
  "Zoe\u{200B}\u{308}" => "zoë"
  "\u{3164}\u{2800}"   => ""
}

const unseen =
  " \t\n\u{0}\u{7F}\u{A0}\u{AD}\u{34F}\u{115F}\u{180E}\u{2003}\u{200B}\u{200D}\u{2028}\u{202E}"
    + "\u{2060}\u{2800}\u{3000}\u{3164}\u{FE0F}\u{FEFF}\u{FFA0}\u{FFF9}\u{1D159}\u{E0041}"

test "no space or invisible character makes a name new, wherever it goes" (
  before: Text,
  after: Text,
) {
  for character in unseen.chars {
    expect of("{before}{character}{after}") == of("{before}{after}")
  }
}
