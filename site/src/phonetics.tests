test "a name stands for its own character, in any case" {
  for c in "ABCDEFGHIJKLMNOPQRSTUVWXYZ0123456789.,:/-'".chars {
    expect character_named(name(c).upper_ascii()) == c
    expect character_named(name(c).lower_ascii()) == c
  }
}

test character_named {
  "alpha"  => 'A'
  "juliet" => 'J'
  "whisky" => 'W'
  "xray"   => 'X'
  "nine"   => '9'
  "ten"    => none
  "a"      => none
  "5"      => none
  ""       => none
}
