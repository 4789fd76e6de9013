import ./rules/permission { all_permissions, pairings }

test "topics that have the same channels are said together" {
  listed = pairings([:events, :newsletters], [:post, :email]) + pairings([:appeals], [:text])
  expect permissions(listed) == "newsletters and events by email or post; appeals by text"
  expect permissions(pairings(Topic.all, [:post])) == "everything by post"
  expect permissions(pairings([:appeals], Channel.all)) == "appeals"
  expect permissions(all_permissions) == "everything"
}

test "a long list of names is cut short" {
  expect first_few(["A", "B", "C", "D", "E"]) == "A, B, C, D and E"
  expect first_few(["A", "B", "C", "D", "E", "F"]) == "A, B, C, D and 2 others"
}
