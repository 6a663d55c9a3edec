// How naming a resource's winner turns its races.
import stepaudit { audit, rewire }
import ./sketch { audit_rows, parse_rows, parse_winners, rewire_rows, shown }

// What the audit adds. In these pipelines a rewiring adds the same.
fn additions(rows: [Str], winners: [Str], sources: [Text] = []) -> List<Text> {
  added = shown(audit_rows(rows, sources, winners).additions).sorted()
  expect shown(rewire_rows(rows, sources, winners).added).sorted() == added
  added
}

test "the winner goes last, though it was traced first" {
  (steps, traces) =
    parse_rows(["site|||cfg|200", "defaults|||cfg|100", "pack|site defaults|cfg|app|50"])
  winners = parse_winners(["site wins cfg"])
  report = audit(steps, traces, winners: winners)
  expect "{report}" == """
    Races:
      site may run before defaults, and lose its write to cfg
    Dependencies to add:
      site needs defaults
    """
  expect report.races[0].example_order() == ["site", "defaults", "pack"]

  rewiring = rewire(steps, traces, winners: winners)
  expect "{rewiring}" == """
    Dependencies to add:
      site needs defaults
    As declared: 250 ms (site, pack)
    Rewired: 350 ms (defaults, site, pack)
    """
  expect audit(rewiring.steps, traces, winners: winners).is_clean()
}

test "a winner that was traced last changes nothing" {
  rows: [Str] = ["site|||cfg|200", "defaults|||cfg|100", "pack|site defaults|cfg|app|50"]
  expect "{audit_rows(rows, winners: ["defaults wins cfg"])}" == "{audit_rows(rows)}"
  expect rewire_rows(rows, winners: ["defaults wins cfg"]) == rewire_rows(rows)
  expect additions(rows, ["defaults wins cfg"]) == ["defaults needs site"]
}

test "the other writers keep the traces' order" {
  rows: [Str] = ["a|||x", "b|||x", "c|||x"]
  expect audit_rows(rows, winners: ["a wins x"]).races.size == 3
  expect additions(rows, ["a wins x"]) == ["a needs c", "c needs b"]
}

test "a reader goes after the winner" {
  rows: [Str] = ["site|||cfg", "pack||cfg|app", "defaults|||cfg"]
  expect additions(rows, ["site wins cfg"]) == ["pack needs site", "site needs defaults"]

  races = audit_rows(rows, winners: ["site wins cfg"]).races.filter(race => race.second == "pack")
  expect races.size == 2 and races.all(race => race.hazards == [:early_read("cfg")])
}

test "a reader goes after the winner, even if it was traced between another writer and that one" {
  expect additions(["defaults|||cfg", "pack||cfg|app", "site|||cfg"], ["site wins cfg"])
    == ["pack needs site", "site needs defaults"]
}

test "a source's reader keeps its place in the traces" {
  expect additions(["backup||db|copy", "migrate|||db", "seed|||db"], ["migrate wins db"], ["db"])
    == ["migrate needs seed", "seed needs backup"]
  expect additions(["migrate|||db", "seed|||db", "backup||db|copy"], ["migrate wins db"], ["db"])
    == ["backup needs migrate", "migrate needs seed"]
}

test "each resource can have its own winner" {
  expect additions(["a|||x", "b|||x y", "c|||y"], ["a wins x", "b wins y"])
    == ["a needs b", "b needs c"]
}

test "a step that edited the winner's version still does, though another maker could feed it" {
  expect additions(["site|||cfg", "patch||cfg|cfg", "defaults|||cfg"], ["site wins cfg"])
    == ["patch needs site", "site needs defaults"]
}

test "a loser stays after the winner that fed it, though there's another producer" {
  expect additions(["a|||x y", "b||y|x", "c|||y"], ["a wins x"]) == ["b needs a", "c needs b"]
}

test "steps that are already ordered against the winner stay so" {
  expect additions(["a|||x", "b|a||x", "c|||x"], ["a wins x"]) == ["a needs c"]
  expect additions(["use||x|", "a|use||x", "b|||x"], ["a wins x"]) == ["use needs b"]
}

test "a winner gives way to a writer that needs its output, and to no other" {
  expect additions(["strip||app|app", "link|||app"], ["link wins app"]) == ["strip needs link"]
  expect additions(["a|||x y", "b||y|x", "c|||x"], ["a wins x"]) == ["a needs c", "b needs a"]
}

test "a winner gives way to a reader whose output it needs" {
  expect additions(["a||y|x", "use||x|y", "b|||x"], ["a wins x"]) == ["a needs use", "use needs b"]
}

test "where winners clash, the traces' order decides" {
  expect additions(["a|||x y", "b|||x y"], ["a wins x", "b wins y"]) == ["b needs a"]
  expect additions(["b|||x y", "a|||x y"], ["a wins x", "b wins y"]) == ["a needs b"]
}

test "only one winner of a ring gives way" {
  expect additions(["a|||x z", "b|||x y", "c|||y z"], ["a wins x", "b wins y", "c wins z"])
    == ["a needs b", "c needs a"]
}

test "of two steps that feed each other, the first goes without, whoever wins" {
  rows: List<Str> = each(["a||y|x", "b||x|y"], ["b||x|y", "a||y|x"])
  expect "{audit_rows(rows, winners: ["b wins y"])}" == "{audit_rows(rows)}"
}

test "a ring of feeds is cut in the same place, though another would let the winner go last" {
  report = audit_rows(["a||z|x log", "b||x|y", "c||y|z log"], winners: ["a wins log"])
  expect report.races.any(race => race.first == "a" and race.second == "c")
  expect shown(report.conflicts) == ["a reads z, but can't wait for c: c needs b needs a"]
}

test "a conflict stays where it is, if each step of its cycle wins its own file" {
  rows: [Str] = ["a||y|x", "b||x|y"]
  expect "{audit_rows(rows, winners: ["a wins x", "b wins y"])}" == "{audit_rows(rows)}"
}

test "a step that edits the winner's file isn't put between clean and the winner" {
  rest: [Str] = ["strip||app|app", "pack||app|tar"]
  expect additions(["clean|||app", "link|clean||app"] + rest, ["link wins app"])
    == ["pack needs strip", "strip needs link"]
  expect additions(["clean|||app", "link|||app"] + rest, ["link wins app"])
    == ["link needs clean", "pack needs strip", "strip needs link"]
}

test "a reader isn't put between clean and build for another file's winner" {
  rows: [Str] = ["clean|||app", "build|clean||app cfg", "test||app|log", "defaults|||cfg log"]
  expect additions(rows, ["build wins cfg"]) == ["build needs defaults", "test needs build"]
}

test "a source's reader stays after the writer that it followed" {
  expect additions(["migrate|||db", "report||db|out", "seed|||db"], ["migrate wins db"], ["db"])
    == ["migrate needs seed", "report needs migrate"]
}

test "a step that edits a file without declaring it stays after the writer that it followed" {
  (steps, _) = parse_rows(["link|||app", "strip|||app"])
  (_, traces) = parse_rows(["link|||app", "strip||app|app"])
  report = audit(steps, traces, winners: parse_winners(["link wins app"]))
  expect shown(report.additions) == ["strip needs link"]
}

test "a winner doesn't trade one conflict for two others" {
  rows: [Str] = ["b||v|w", "a||u w|u v", "c||w|u"]
  report = audit_rows(rows, winners: ["a wins v"])
  expect report.conflicts.map(it => (it.reader, it.resource)) == [("b", "v")]
  expect "{report}" == "{audit_rows(rows)}"
}

test "the order of a step's files doesn't decide a clash" {
  rows: [Str] = [each("a|||u v", "a|||v u"), "b||u|v", "c|||u", "d|||u"]
  winners: [Str] = ["c wins u", "a wins v"]
  expect additions(rows, winners) == ["b needs c", "c needs d", "d needs a"]

  defeats = audit_rows(rows, winners: winners).defeats
  expect shown(defeats) == ["a should win v, but b writes it later"]
  expect rewire_rows(rows, winners: winners).defeats == defeats
}

test "the order of a step's files doesn't decide a clash that either winner could win" {
  rows: [Str] = [each("a|||u v", "a|||v u"), "b|||u", "c|||v", "d|c||u", "e|b||v"]
  expect shown(audit_rows(rows, winners: ["b wins u", "c wins v"]).defeats)
    == ["c should win v, but e writes it later"]
}

test "a winner that can't turn any race leaves the other writers as they were" {
  rows: [Str] = ["a||y x|", "b||x|y", "c||y|y", "d||x|y", "e|||x y", "f|b||y x", "g|f|x|"]
  expect shown(audit_rows(rows, ["y"], ["e wins x"]).races) == shown(audit_rows(rows, ["y"]).races)
}
