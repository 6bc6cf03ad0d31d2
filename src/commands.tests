// Runs the real command on a simulated machine.
import server/scenarios { CommandResult, run_command }
import ./main

// Each text is a whole file, and they're named on the command line in the order that they're given.
// The manifests are m1.csv, m2.csv and so on, the logs start at s1.csv, and the directory at
// t1.csv.
pub fn mailroom(
  manifests: [Text],
  logs: [Text],
  options: Str = "",
  directory: [Text] = [],
) -> CommandResult {
  var ended = CommandResult {}
  scenarios.run(main.main, autostart: false, () => {
    files = write_files("m", manifests, "")
      + write_files("s", logs, "--scans")
      + write_files("t", directory, "--tenants")
    ended = run_command("{files} {options}")
  })

  ended
}

// Returns the arguments that name the files.
fn write_files(letter: Str, texts: [Text], option: Str) -> Text {
  var arguments = ""
  for at, text in texts {
    name = "{letter}{at + 1}.csv"
    scenarios.write_file(name, text)
    arguments += " {option} {name}"
  }

  arguments
}

pub fn printed(report: Str, exit_code: Int) -> CommandResult {
  CommandResult { exit_code, stdout: report }
}

pub fn refused(message: Str) -> CommandResult {
  CommandResult { exit_code: 2, stderr: "mailroom: {message}\n" }
}
