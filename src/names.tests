test ordinary {
  "MARY" => "MARY"
  "WM"   => "WILLIAM"
  "IAS"  => "JAMES"
  "BENI" => "BENJAMIN"
  "IVDD" => "JUDD"
  "JVDD" => "JUDD"
  "HILL" => "HILL"
  // No carver puts J for I, or shortens a name in these ways.
  "HJLL" => none
  "WILL" => none
  "MARG" => none
  "IVAN" => none
  "IV.D" => none
  "YE"   => none
  ""     => none
}

test "every name is found again from its spelling in every hand" {
  for name in stock(each(:forename, :surname)) {
    for carver in hand.all { expect ordinary(carver.spell(name).join(" ")) == name }
  }
}
