// The 82 provinces, and Metro Manila, which isn't in any. An independent city goes under the
// province around it, as people would say it.
import ./spelling

pub table Islands | label: Str {
  luzon           | "Luzon"
  visayas         | "Visayas"
  mindanao        | "Mindanao"
}

// `also` is another name that senders still use.
pub table Province      | label: Str              | islands: Islands | also: Str? {
  abra                  | "Abra"                  | :luzon           | none
  agusan_del_norte      | "Agusan del Norte"      | :mindanao        | none
  agusan_del_sur        | "Agusan del Sur"        | :mindanao        | none
  aklan                 | "Aklan"                 | :visayas         | none
  albay                 | "Albay"                 | :luzon           | none
  antique               | "Antique"               | :visayas         | none
  apayao                | "Apayao"                | :luzon           | none
  aurora                | "Aurora"                | :luzon           | none
  basilan               | "Basilan"               | :mindanao        | none
  bataan                | "Bataan"                | :luzon           | none
  batanes               | "Batanes"               | :luzon           | none
  batangas              | "Batangas"              | :luzon           | none
  benguet               | "Benguet"               | :luzon           | none
  biliran               | "Biliran"               | :visayas         | none
  bohol                 | "Bohol"                 | :visayas         | none
  bukidnon              | "Bukidnon"              | :mindanao        | none
  bulacan               | "Bulacan"               | :luzon           | none
  cagayan               | "Cagayan"               | :luzon           | none
  camarines_norte       | "Camarines Norte"       | :luzon           | none
  camarines_sur         | "Camarines Sur"         | :luzon           | none
  camiguin              | "Camiguin"              | :mindanao        | none
  capiz                 | "Capiz"                 | :visayas         | none
  catanduanes           | "Catanduanes"           | :luzon           | none
  cavite                | "Cavite"                | :luzon           | none
  cebu                  | "Cebu"                  | :visayas         | none
  cotabato              | "Cotabato"              | :mindanao        | "North Cotabato"
  davao_de_oro          | "Davao de Oro"          | :mindanao        | "Compostela Valley"
  davao_del_norte       | "Davao del Norte"       | :mindanao        | none
  davao_del_sur         | "Davao del Sur"         | :mindanao        | none
  davao_occidental      | "Davao Occidental"      | :mindanao        | none
  davao_oriental        | "Davao Oriental"        | :mindanao        | none
  dinagat_islands       | "Dinagat Islands"       | :mindanao        | none
  eastern_samar         | "Eastern Samar"         | :visayas         | none
  guimaras              | "Guimaras"              | :visayas         | none
  ifugao                | "Ifugao"                | :luzon           | none
  ilocos_norte          | "Ilocos Norte"          | :luzon           | none
  ilocos_sur            | "Ilocos Sur"            | :luzon           | none
  iloilo                | "Iloilo"                | :visayas         | none
  isabela               | "Isabela"               | :luzon           | none
  kalinga               | "Kalinga"               | :luzon           | none
  la_union              | "La Union"              | :luzon           | none
  laguna                | "Laguna"                | :luzon           | none
  lanao_del_norte       | "Lanao del Norte"       | :mindanao        | none
  lanao_del_sur         | "Lanao del Sur"         | :mindanao        | none
  leyte                 | "Leyte"                 | :visayas         | none
  maguindanao_del_norte | "Maguindanao del Norte" | :mindanao        | none
  maguindanao_del_sur   | "Maguindanao del Sur"   | :mindanao        | none
  marinduque            | "Marinduque"            | :luzon           | none
  masbate               | "Masbate"               | :luzon           | none
  metro_manila          | "Metro Manila"          | :luzon           | "NCR"
  misamis_occidental    | "Misamis Occidental"    | :mindanao        | none
  misamis_oriental      | "Misamis Oriental"      | :mindanao        | none
  mountain_province     | "Mountain Province"     | :luzon           | none
  negros_occidental     | "Negros Occidental"     | :visayas         | none
  negros_oriental       | "Negros Oriental"       | :visayas         | none
  northern_samar        | "Northern Samar"        | :visayas         | none
  nueva_ecija           | "Nueva Ecija"           | :luzon           | none
  nueva_vizcaya         | "Nueva Vizcaya"         | :luzon           | none
  occidental_mindoro    | "Occidental Mindoro"    | :luzon           | none
  oriental_mindoro      | "Oriental Mindoro"      | :luzon           | none
  palawan               | "Palawan"               | :luzon           | none
  pampanga              | "Pampanga"              | :luzon           | none
  pangasinan            | "Pangasinan"            | :luzon           | none
  quezon                | "Quezon"                | :luzon           | none
  quirino               | "Quirino"               | :luzon           | none
  rizal                 | "Rizal"                 | :luzon           | none
  romblon               | "Romblon"               | :luzon           | none
  samar                 | "Samar"                 | :visayas         | "Western Samar"
  sarangani             | "Sarangani"             | :mindanao        | none
  siquijor              | "Siquijor"              | :visayas         | none
  sorsogon              | "Sorsogon"              | :luzon           | none
  south_cotabato        | "South Cotabato"        | :mindanao        | none
  southern_leyte        | "Southern Leyte"        | :visayas         | none
  sultan_kudarat        | "Sultan Kudarat"        | :mindanao        | none
  sulu                  | "Sulu"                  | :mindanao        | none
  surigao_del_norte     | "Surigao del Norte"     | :mindanao        | none
  surigao_del_sur       | "Surigao del Sur"       | :mindanao        | none
  tarlac                | "Tarlac"                | :luzon           | none
  tawi_tawi             | "Tawi-Tawi"             | :mindanao        | none
  zambales              | "Zambales"              | :luzon           | none
  zamboanga_del_norte   | "Zamboanga del Norte"   | :mindanao        | none
  zamboanga_del_sur     | "Zamboanga del Sur"     | :mindanao        | none
  zamboanga_sibugay     | "Zamboanga Sibugay"     | :mindanao        | none
}

pub fn Province.all_names(self) -> List<Text> {
  if @also is some(other) { [Text(@label), Text(other)] } else { [Text(@label)] }
}

pub fn Province.named(name: Str) -> Province? {
  claim if spelling.names_a_city(name) { result is none }

  if spelling.is_a_city(name) { return none }
  wanted = spelling.key(name)
  Province.all.first_where(it => it.all_names().any(known => spelling.key(known) == wanted))
}

expect Province.all.size == 83
expect Province.named("compostela valley") == :davao_de_oro
expect Province.named("Leyt") is none

test "no two provinces share a name" {
  for province in Province.all {
    for name in province.all_names() { expect Province.named(name) == province }
  }
}
