// The part of two names that a comparison skips, where ch and ll are contractions.
fn skipped(a: Str, b: Str) -> Text {
  seams = Seams(["ch", "ll"].map(text => Spelling { text, elements: [] }))
  a[..seams.back_up(a, b, a.bytes.common_prefix(b).size)]
}

test skipped {
  "", "a"                  => ""
  "Upper Ash", "Upper Elm" => "Upper "
  "Ash", "Ashford"         => "Ash"
  "Loch", "Lock"           => "Lo"
  "Loc", "Loch"            => "Lo"
  "Lock", "Locs"           => "Loc"
  "Alllla", "Allllla"      => "A"
  "Gate 109", "Gate 1000"  => "Gate "
  "Gate 10", "Gate 1a"     => "Gate "
  "Gate 10a", "Gate 10b"   => "Gate 10"
  "ᚠᚡ", "ᚠᚢ"               => "ᚠ"
}

test "no contraction is cut when more bytes can continue one than there are bits" {
  contractions = List.filled_by(60, index => "{Char(u8(125 - index))}{Char(u8(60 + index))}")
  seams = Seams(contractions.map(text => Spelling { text, elements: [] }))
  for text in contractions {
    expect seams.back_up(text, text[..1], 1) == 0
    expect not seams.can_cut_both(text[0], ' ', text[1])
  }
}
