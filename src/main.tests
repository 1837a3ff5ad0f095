// These tests, and those in main_*.tests, run the real main on a simulated machine.
import server/scenarios { CommandResult, run_command, write_file }
import ./inputs { Input }
import ./studies { StudyFiles, small_study }

// Runs the command on a new machine that has just this study, in a folder named "study".
fn run_with(study: StudyFiles, arguments: Str) -> CommandResult {
  var outcome = CommandResult {}
  scenarios.run(main, autostart: false, () => {
    for input in Input.all { write_file("study/{input.file_name}", study.text(input)) }
    outcome = run_command(arguments)
  })

  outcome
}

pub fn output_of(study: StudyFiles, options: Str) -> Text {
  run_with(study, "study {options}").stdout
}

// Runs the study on every engine, with and without `--books`. If `expected` stops before the books,
// they only have to be the same on both engines that keep them.
pub fn expect_report(study: StudyFiles, options: Str, expected: Str) {
  (summary, books) = expected.cut_text("\nanimals  ")
  expect run_with(study, "study {options}") == CommandResult { stdout: summary }
  expect run_with(study, "study {options} --plain") == CommandResult { stdout: summary }

  with_books = run_with(study, "study {options} --books")
  expect with_books == run_with(study, "study {options} --books --plain")
  expect with_books.stdout.starts_with("{summary}\nanimals  ")
  if books is not none { expect with_books == CommandResult { stdout: expected } }
}

pub fn expect_refusal(study: StudyFiles, message: Str) {
  expect run_with(study, "study") == CommandResult { exit_code: 1, stderr: "payouts: {message}\n" }
}

// What `--books --plain` should print, worked out without main.
pub fn plain_report(study: comparison.Study, sampling: Sampling) -> Text {
  compared = comparison.compare(study, sampling, :plain)
  "{report.summary(study, sampling, compared)}\n{report.books(compared)}"
}

test "each option reaches the futures that are drawn" with scenarios {
  study = small_study().parse()
  printed = plain_report(study, Sampling { futures: 9, seasons: 5, block: 3, seed: 8 })
  expect_report(small_study(), "--futures 9 --seasons 5 --block 3 --seed 8", printed)

  // Another block or seed would have shown.
  expect printed != plain_report(study, Sampling { futures: 9, seasons: 5, block: 4, seed: 8 })
  expect printed != plain_report(study, Sampling { futures: 9, seasons: 5, block: 3, seed: 1 })
}

test "a mistake in a file exits with 1, and one on the command line with 2" with scenarios {
  expect_refusal(
    small_study().changed(:herds, "40", "many"),
    "herds.csv: animals: must be a whole number, on line 3",
  )

  expect run_with(small_study(), "elsewhere") == CommandResult {
    exit_code: 2,
    stderr: "payouts: \"elsewhere/pasture.csv\": no such file or folder\n",
  }

  expect run_with(small_study(), "study --seasons 0").exit_code == 2
  expect run_with(small_study(), "--help").stdout.contains("usage")
}

test "a study that lacks one of its files exits with 2" with scenarios {
  missing = each(Input.all)
  scenarios.run(main, autostart: false, () => {
    for input in Input.all {
      if input != missing {
        write_file("study/{input.file_name}", small_study().text(input))
      }
    }

    expect run_command("study") == CommandResult {
      exit_code: 2,
      stderr: "payouts: \"study/{missing.file_name}\": no such file or folder\n",
    }
  })
}
