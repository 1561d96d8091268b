test key_starts {
  "Sn Vi"     => ["sanvi", "san6", "san7", "san8"]
  "Zone II B" => ["zone2b"]
  "?"         => [""]
}

test "a slip or two is close, and another name isn't" {
  expect is_close("sanisidro", each("sanysidro", "sanisdro", "sanisirdo", "sanisidroo"))
  expect not is_close("sanisidro", each("sanpedro", "sanjose", ""))
  expect is_close("rizal", "risal") and not is_close("rizal", "real")
}

expect edit_distance("kitten", "sitting") == 3
