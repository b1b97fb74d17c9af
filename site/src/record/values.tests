test may_have_comma_in_number {
  "X,0,2,047"           => false
  "X, 0, 2, 047"        => false
  "X 0.5 12,13"         => false
  "0.5 12,13,14"        => false

  // Spaces set two counts apart.
  "X 0.5 12 13,14"      => true
  "0.5 12 13,14"        => true

  // Commas join two numbers before the last word.
  "X 0,5 12"            => true
  "X,0 12"              => false

  // The last word reads as one count, in a count's place.
  "X 0.5 2,047"         => true
  "X 0.5 2,047 ,"       => true
  "X 0.5 2,47"          => false
  "X 0.5 3,000,000,000" => false
  "0.5 2,047,047"       => false
}

test "commas that only pad a line's end split no number" {
  expect split_values("X 0.5 12 13,,").join(" ") == "X 0.5 12 13"
}
