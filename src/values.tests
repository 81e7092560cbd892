// The ways in which two cells are the same.
fn likenesses(a: Str, b: Str) -> Text {
  ways: List<(Str, Bool)> = [
    ("is_same", is_same(a, b)),
    ("shows_same", shows_same(a, b)),
    ("loose", loose(a) == loose(b)),
    ("bare", bare(a) == bare(b)),
  ]

  ways.filter(way => way.1).map(way => way.0).join(" ")
}

test likenesses {
  "12.50", "12.5"  => "is_same shows_same loose bare"
  "041", "41"      => "loose bare"
  "£9", "9"        => "shows_same bare"
  "1.2E+3", "1200" => "shows_same bare"
  "2", "2.000"     => "bare"
  "1,250", "1,25"  => "shows_same"
  "9", "10"        => ""
}

test shows_same {
  "9.45", "£9.45"                    => true
  "9.45", " $9.450 "                 => true
  "9.45", "9,45 €"                   => true
  "-1250.5", "-£1,250.50"            => true
  "£-1250", "-1.250,00\u{a0}€"       => true
  "2000", "2,000"                    => true
  "1234567", "1’234’567"             => true
  "2", "2.00"                        => true
  "2.00", "2.000"                    => true
  "1,5", "1,500"                     => true
  "5.01123E+12", "5,011,230,000,000" => true
  "5.01123E+12", "5,01123e+012"      => true
  "5E+11", "500.0E9"                 => true
  "-9.45E-02", "-0.0945"             => true
  "0.00E+00", "0"                    => true
  "5.01123E+12", "5.01E+12"          => false
  "5.01123E+12", "5011234567810"     => false
  "5.01123E+12", "5.01123E-12"       => false
  "12E3", "12000"                    => false
  "1E+9999999999", "10E+9999999998"  => false
  "2", "2,000"                       => false
  "£2", "2.000"                      => false
  "2.00", "2,000"                    => false
  "2,000", "2,000,000"               => false
  "1.5", "1,500"                     => false
  "1.250", "1,250"                   => false
  "450", "0.450"                     => false
  "125", "1,25"                      => false
  "110", "0110"                      => false
  "9.45", "£9"                       => false
  "5", "5%"                          => false
  "", "£"                            => false
}
