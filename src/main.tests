// Runs the real main on a simulated machine. These tests are about its options and exit codes, and
// those in command/ about what it prints.
import server/scenarios { CommandResult, run_command }
import ./drafts { Draft, Input, row, scale }
import ./samples { chairs, too_many_chairs, two_regions }

// Runs the scene on a machine that has this text in the file "plan".
pub fn with_source(source: Str, scene: fn()) {
  scenarios.run(main, autostart: false, files: [("plan", source)], scene)
}

pub fn with_plan(draft: Draft, scene: fn()) { with_source(draft.source(), scene) }

// Runs a command that has to be refused, and returns its message.
pub fn refusal(arguments: Str) -> Text {
  result = run_command(arguments)
  expect result.exit_code == 2 and result.stdout == ""
  result.stderr
}

test "the options override the plan" with scenarios {
  with_source(chairs, () => {
    output = run_command("plan --workers 1 --budget 0").stdout
    expect output.contains("revision 1, ready at 0:04:30")
    expect output.contains("Copies, with a budget of 0 rows: none")
  })
}

test "losing every worker is a failure, but finished forecasts are still printed" with scenarios {
  with_source(chairs, () => {
    result = run_command("plan --crash 1@500+10 --crash 1@900 --cut 2@900")
    expect result.exit_code == 1
    expect result.stderr == "forecast: every worker was lost before the forecast was finished\n"
    expect result.stdout.contains("leg         48")
    expect result.stdout.contains("revision 2: unfinished")
  })
}

test "a figure that's too large is a failure" with scenarios {
  with_plan(too_many_chairs(), () => {
    expect run_command("plan") == CommandResult {
      exit_code: 1,
      stderr: "forecast: a figure in parts[south] r1 is too large\n",
    }
  })
}

test "a mistake in the options or the plan exits with 2" with scenarios {
  with_source(chairs, () => {
    expect refusal("missing") == "forecast: \"missing\": no such file or folder\n"
    expect refusal("plan --cut 3@5") == "forecast: 3@5: the workers are numbered from 1 to 2\n"
    expect refusal("plan --crash 0@5+1")
      == "forecast: 0@5+1: the workers are numbered from 1 to 2\n"
    expect refusal("plan --loss 100").contains("--loss")
    for outage in ["1", "1@", "@5", "1@5+", "1@-5", "1@5+2+3", "1@4294967296"] {
      expect refusal("plan --crash {outage}").contains("--crash must be WORKER@START")
    }
  })
}

test "a mistake in the plan names the file" with scenarios {
  var draft = Draft.read(chairs)
  draft.step("order").by = ["color"]
  with_plan(draft, () => {
    expect refusal("plan") == "forecast: plan: step order: there's no column color\n"
  })
}

test "a damaged plan is refused or runs, and never panics" (position: u16, new_byte: u8?) {
  var source = copy chairs.bytes
  at = Int(position) % source.size
  if new_byte is some(byte) { source[at] = byte } else { source.truncate(at) }
  damaged = plan.parse(source) catch _ { return }
  expect simulation.run(damaged, splitting.split(damaged), Faults {}).is_complete()
}

test "a figure that's scaled just past the largest is a failure" with scenarios {
  sales = Input { name: "sales", columns: ["product"], rows: [row("chair", 1 << 62)] }
  draft = Draft { inputs: [sales], steps: [scale("regional", 100, of: "sales", times: 2)] }
  with_plan(draft, () => {
    expect run_command("plan --delay 0")
      == CommandResult { exit_code: 1, stderr: "forecast: a figure in regional r1 is too large\n" }
  })
}

test "a plan with one worker has no second one to cut off" with scenarios {
  with_plan(two_regions(workers: 1, budget_rows: 0), () => {
    expect refusal("plan --cut 2@5 --delay 0")
      == "forecast: 2@5: the workers are numbered from 1 to 1\n"
  })
}
