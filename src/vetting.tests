test "a correction leaves alone two saved nicknames that have come to be one" {
  was = Entry { name: "Luna", nicknames: ["Barrio Obrero", "Bo. Obrero"] }
  wanted = Entry { ..was, landmark: "Chapel" }
  expect vetted(State {}, wanted, was) == wanted
  repeated = Entry { ..was, nicknames: was.nicknames + [each("Obrero", "Bo. Obrero")] }
  expect vetted(State {}, repeated, was) == was
}
