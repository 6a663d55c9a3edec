// Steps that read one of their inputs, and write it too.
import ./sketch { audit_rows, shown }

test "a step that updates a file waits for the one that makes it" {
  expect shown(audit_rows(["strip||app|app", "link|||app"]).additions) == ["strip needs link"]
}

test "it's a conflict if it's declared to run first" {
  expect shown(audit_rows(["strip||app|app", "link|strip||app"]).conflicts)
    == ["strip reads app, but can't wait for link: link needs strip"]
}
