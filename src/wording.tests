test excerpt {
  "Brgy. Sto. Niño, Norte", "santonino" => "Santo Niño"
  "Jose P. Rizal II Sur", "joserizal2"  => "Jose Rizal II"
  "Tab-i Norte", "tabi"                 => "Tabi"
  "Tab-i Norte", "i"                    => none
  "Santa Cruz", "cru"                   => none
}
