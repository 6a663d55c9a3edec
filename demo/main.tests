import system { FakeLog, FakeStdout }

test "the demo shows each kind of finding" {
  var stdout = FakeStdout.new()
  code = with Console = edit stdout, Log = FakeLog.new() { main() }
  expect code == 0
  expect stdout.out.utf8_lossy().trim_end() == """
    Declarations that don't match:
      compile read api.h, which isn't one of its inputs
      compile read app.profile, which isn't one of its inputs
      smoke wrote results.xml, which isn't one of its outputs
      smoke wrote app.profile, which isn't one of its outputs
    Races:
      compile may run before generate, and read api.h too early
      smoke may run before unit, and lose its write to results.xml
    Dependencies to add:
      compile needs generate
      smoke needs unit
    Conflicts that would need a cycle:
      compile reads app.profile, but can't wait for smoke: smoke needs compile
    Dependencies that no access needed:
      docs needs compile
    Orders that expose the races:
      compile before generate: compile, generate, docs, unit, smoke
      smoke before unit: compile, smoke, unit, generate, docs
    """
}
