// Runs the real main on a simulated machine, for the tests in command/, which has a file for each
// subject.
import server/scenarios { CommandResult, run_command }

pub fn with_town(town: Str, scene: fn()) {
  scenarios.run(main, autostart: false, files: [("town", town)], scene)
}

pub fn with_proposal(town: Str, proposal: Str, scene: fn()) {
  scenarios.run(main, autostart: false, files: [("town", town), ("proposal", proposal)], scene)
}

// The result of a successful run, with each run of spaces made into one.
pub fn lines_of(arguments: Str) -> List<Text> {
  result = run_command(arguments)
  expect result.exit_code == 0 and result.stderr == ""
  result.stdout.lines().map(line => line.words().list().join(" "))
}

pub fn expect_ending(town: Str, proposal: Str, ending: [Text]) {
  with_proposal(town, proposal, () => {
    expect lines_of("town proposal").last_items(ending.size) == ending
  })
}

pub fn expect_report(town: Str, proposal: Str, options: Str, expected: Str) {
  with_proposal(town, proposal, () => {
    expect run_command("town proposal {options}") == CommandResult { stdout: expected }
  })
}
