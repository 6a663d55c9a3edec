import ./sketch { audit_rows, shown }

test "a reader with no path from its producer races with it" {
  [race] = audit_rows(["setup|||", "make|||x", "use|setup|x|", "ship|make use||"]).races
    else panic("expected one race")
  expect race.first == "make" and race.second == "use" and race.hazards == [:early_read("x")]
  expect race.example_order() == ["setup", "use", "make", "ship"]
}

test "the producer is meant to go first, even if its trace comes last" {
  expect shown(audit_rows(["use||x|", "make|||x"]).races)
    == ["use may run before make, and read x too early"]
}

test "each pair of unordered writers competes" {
  expect shown(audit_rows(["a|||log", "b|a||log", "c|||log"]).races) == [
    "c may run before a, and lose its write to log",
    "c may run before b, and lose its write to log",
  ]
}

test "a later writer races with the readers of an earlier one" {
  expect shown(audit_rows(["make|||x", "use|make|x|", "clean|make||x"]).races)
    == ["clean may run before use, and overwrite x too early"]
}

test "a pair is one race, however many resources it shares" {
  expect audit_rows(["a|||x y", "b||x|y"]).races.map(race => race.hazards)
    == [[:early_read("x"), :competing_writes("y")]]
}

test "steps that a chain orders don't race, in either direction" {
  expect audit_rows(["a||y|x", "b|a||", "c|b||", "d|c|x|x y"]).races.is_empty()
}

test "readers don't race with each other, nor a step with itself" {
  expect audit_rows(["a||x tmp|tmp", "b||x|"]).races.is_empty()
}

test "a race with all three hazards prints them on one line" {
  expect shown(audit_rows(["a||s|x y", "b||x|y s"], ["s"]).races) == [
    "b may run before a, and read x too early, and lose its write to y, and overwrite s too early",
  ]
}
