// Runs the real main on a simulated machine, for the tests in command/, which has a file for each
// subject. A test there shows the lines of a report that it's about, and may then compare all of
// the report with a file in command/reports/.
import server/scenarios { run_command }

// Running the command

pub fn with_town(town: Str, scene: fn()) {
  scenarios.run(main, autostart: false, files: [("town", town)], scene)
}

pub fn with_proposal(town: Str, proposal: Str, scene: fn()) {
  scenarios.run(main, autostart: false, files: [("town", town), ("proposal", proposal)], scene)
}

pub fn report_on_town(town: Str, options: Str = "") -> Text {
  var report = ""
  with_town(town, () => { report = output_of("town {options}") })
  report
}

pub fn report_on(town: Str, proposal: Str, options: Str = "") -> Text {
  var report = ""
  with_proposal(town, proposal, () => { report = output_of("town proposal {options}") })
  report
}

pub fn lines_of(arguments: Str) -> List<Text> { plain_lines(output_of(arguments)) }

pub fn expect_ending(town: Str, proposal: Str, ending: [Text]) {
  expect plain_lines(report_on(town, proposal)).last_items(ending.size) == ending
}

// The run has to succeed.
fn output_of(arguments: Str) -> Text {
  result = run_command(arguments)
  expect result.exit_code == 0 and result.stderr == ""
  result.stdout
}

// Reading a report

const saved_reports = embed "command/reports/"

pub fn saved_report(name: Str) -> Text {
  saved = saved_reports.first_where(file => file.0 == "{name}.txt") else panic("it isn't saved")
  saved.1.utf8_lossy()
}

// Returns the lines of the first section that starts with these words, if there's one.
pub fn section(report: Str, start: Str) -> List<Text> { plain_lines(section_text(report, start)) }

pub fn rows_under(report: Str, title: Str) -> List<Text> { copy section(report, title)[1..] }

pub fn verdicts_with_rest(report: Str) -> List<Text> { verdicts_under(report, "Each added road,") }

pub fn verdicts_alone(report: Str) -> List<Text> { verdicts_under(report, "Each added road alone") }

// Returns the first line of each verdict.
fn verdicts_under(report: Str, title: Str) -> List<Text> {
  section_text(report, title)
    .lines()
    .filter(line => not line.starts_with(title) and not line.starts_with(" "))
    .map(line => "{line}")
}

fn section_text(report: Str, start: Str) -> Text {
  report.split_text("\n\n").first_where(text => text.starts_with(start)) else ""
}

// Each run of spaces is made into one.
fn plain_lines(text: Str) -> List<Text> { text.lines().map(line => line.words().list().join(" ")) }
