// What each reader makes of a cell, with a dash if it refuses it. They're in the order written_out,
// rounded, exact, for_sorting and from_code, and the first three are given a decimal point.
fn readings(text: Str) -> Text {
  found: List<Text?> = [
    written_out(text, '.')?.key(),
    rounded(text, '.').map(number => "{number.value}"),
    exact(text, '.')?.key(),
    for_sorting(text).map(number => "{number}"),
    from_code(text).map(number => "{number}"),
  ]

  found.map(reading => reading else "-").join(" ")
}

test readings {
  "12.50"     => "12.5 12.5 12.5 12.5 12.5"
  "0041"      => "0041. 41 0041. 41 41"
  "£1,200.50" => "1200.5 1200.5 1200.5 1200.5 -"
  "1.200,5 €" => "- - - 1200.5 -"
  "1,200"     => "1200. 1200 1200. 1200 1.2"
  "12,5"      => "- - - 12.5 12.5"
  "1 250"     => "1250. 1250 1250. 1250 -"
  "1'250"     => "1250. 1250 1250. - -"
  "5%"        => "- - - 5 -"
  ".5"        => "- - - 0.5 0.5"
  "1.2E+3"    => "- - 1200. - 1200"
  "12E3"      => "- - - - 12000"
  "A12"       => "- - - - -"
  ""          => "- - - - -"
}

expect last_place("5.01123E+12") == 1e7 and last_place("5E+11") == 1e11
expect last_place("5011230000") is none
