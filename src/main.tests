// Runs the real main on a simulated machine. The tests that do so are in cases/, where they're
// worked by hand for each feature, and in drawn/, where they're made up at random.
import server/scenarios { CommandResult, run_command }
import ./cases/count_rows { header }
import ./drawn/surveys { Survey }
import ./samples { three_classes, two_sites }

// Each file is given as its name and its text.
pub fn run_with(files: [(Text, Text)], arguments: Str) -> CommandResult {
  var outcome = CommandResult {}
  contents = files.map(file => (file.0[..], file.1.bytes))
  scenarios.run(main, autostart: false, files: contents, () => { outcome = run_command(arguments) })
  outcome
}

// `counted` has the rows of the one file of counts, without its header.
pub fn run_on(counted: Str, options: Str = "", layout: Str = two_sites) -> CommandResult {
  run_with(
    [("layout.json", layout), ("weights.csv", three_classes), ("counts.csv", header + counted)],
    "--layout layout.json --weights weights.csv counts.csv {options}",
  )
}

pub fn run_survey(survey: Survey, options: Str = "") -> CommandResult {
  run_with(survey.files(), "{survey.arguments()} {options}")
}
