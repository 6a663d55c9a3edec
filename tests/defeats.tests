// The winners that don't win, which an audit and a rewiring both list.
import stepaudit { Defeat, audit }
import ./sketch { audit_rows, parse_rows, parse_winners, rewire_rows }

fn defeats(rows: [Str], winners: [Str], sources: [Text] = []) -> List<Defeat> {
  found = audit_rows(rows, sources, winners).defeats
  expect rewire_rows(rows, sources, winners).defeats == found
  found
}

test "a winner that's declared before another writer doesn't win, and that isn't clean" {
  rows: [Str] = ["site|||cfg|200", "defaults|site||cfg|100", "pack|defaults|cfg|app|50"]
  report = audit_rows(rows, winners: ["site wins cfg"])
  expect not report.is_clean()
  expect "{report}" == """
    Winners that don't win:
      site should win cfg, but defaults writes it later
    """
  expect "{rewire_rows(rows, winners: ["site wins cfg"])}" == """
    Nothing to rewire.
    Winners that don't win:
      site should win cfg, but defaults writes it later
    As declared: 350 ms (site, defaults, pack)
    Rewired: 350 ms (site, defaults, pack)
    """
}

test "a winner that gives way in a clash doesn't win" {
  rows: [Str] = ["a|||x y", "b|||x y"]
  winners: [Str] = ["a wins x", "b wins y"]
  ending = """
    Dependencies to add:
      b needs a
    Winners that don't win:
      a should win x, but b writes it later
    """
  expect "{audit_rows(rows, winners: winners)}".ends_with(ending)
  expect "{rewire_rows(rows, winners: winners)}" == ending
}

test "a winner can lose to an unneeded dependency, and wins once that's removed" {
  rows: [Str] = ["site|||cfg", "keygen|site||key", "defaults||key|cfg"]
  expect "{audit_rows(rows, winners: ["site wins cfg"])}" == """
    Races:
      defaults may run before site, and lose its write to cfg
      defaults may run before keygen, and read key too early
    Dependencies to add:
      defaults needs keygen
      defaults needs site
    Dependencies that no access needed:
      keygen needs site
    Winners that don't win:
      site should win cfg, but defaults writes it later
    """
  expect "{rewire_rows(rows, winners: ["site wins cfg"])}" == """
    Dependencies to drop:
      keygen needs site
    Dependencies to add:
      defaults needs site
      defaults needs keygen
    Winners that don't win:
      site should win cfg, but defaults writes it later
    """
  expect "{rewire_rows([rows[0], "keygen|||key", rows[2]], winners: ["site wins cfg"])}" == """
    Dependencies to add:
      site needs defaults
      defaults needs keygen
    """
}

test "they follow the order of the winners, and then that in which the steps were declared" {
  expect defeats(["a|||x y", "c|b||x y", "b|a||y"], ["a wins y", "a wins x"]) == [
    Defeat { resource: "y", winner: "a", later_writer: "c" },
    Defeat { resource: "y", winner: "a", later_writer: "b" },
    Defeat { resource: "x", winner: "a", later_writer: "c" },
  ]
}

test "a declared edit isn't listed, even of a source, or of a file that every writer edits" {
  rows: [Str] = ["clean|||app", "link|clean||app", "strip||app|app", "pack||app|tar"]
  expect defeats(rows, ["link wins app"]).is_empty()
  expect defeats(["site|||cfg", "patch||cfg|cfg", "defaults|||cfg"], ["site wins cfg"]).is_empty()
  expect defeats(["a|||x", "b|a|x|x"], ["a wins x"], ["x"]).is_empty()
  expect defeats(["a||x|x", "b|a|x|x"], ["a wins x"]).is_empty()
}

test "a write is only an edit if the input is both declared and read" {
  lost = [Defeat { resource: "x", winner: "a", later_writer: "b" }]
  expect defeats(["a|||x", "b|a|x?|x"], ["a wins x"]) == lost

  (steps, _) = parse_rows(["a|||x", "b|a||x"])
  (_, traces) = parse_rows(["a|||x", "b|a|x|x"])
  expect audit(steps, traces, winners: parse_winners(["a wins x"])).defeats == lost
}

test "a step that didn't write its output isn't listed" {
  expect defeats(["a|||x", "b|a||x?"], ["a wins x"]).is_empty()
}
