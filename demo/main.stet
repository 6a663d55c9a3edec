// Audits a small build that passes when it's run one step at a time, and fails now and then when
// it's run in parallel.
import stepaudit { Step, Trace }

fn main() {
  steps = [
    Step { name: "generate", inputs: ["api.proto"], outputs: ["api.h"] },
    Step { name: "compile", inputs: ["main.c"], outputs: ["app"] },
    Step { name: "docs", needs: ["compile"], inputs: ["guide.md"], outputs: ["guide.html"] },
    Step { name: "unit", needs: ["compile"], inputs: ["app"], outputs: ["results.xml"] },
    Step { name: "smoke", needs: ["compile"], inputs: ["app"] },
  ]

  traces = [
    Trace { step: "generate", reads: ["api.proto"], writes: ["api.h"] },
    Trace { step: "compile", reads: ["main.c", "api.h", "app.profile"], writes: ["app"] },
    Trace { step: "docs", reads: ["guide.md"], writes: ["guide.html"] },
    Trace { step: "unit", reads: ["app"], writes: ["results.xml"] },
    Trace { step: "smoke", reads: ["app"], writes: ["results.xml", "app.profile"] },
  ]

  report = stepaudit.audit(steps, traces)
  Console.print("{report}")
  Console.print("Orders that expose the races:")
  for race in report.races {
    Console.print("  {race.second} before {race.first}: {race.example_order().join(", ")}")
  }
}
