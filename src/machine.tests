// Helpers for the tests that run the real main on a simulated machine.
import server/scenarios { read_file, run_command, write_file }
import ./main

// Each file's name and text.
pub type Files = List<(Text, Text)>

// The supervisor's children are the real main too.
pub fn on_machine(scene: fn()) {
  scenarios.run(main.main, autostart: false, other_programs: _ => main.main(), scene)
}

// Runs the scene on a machine that has these files, and expects that it leaves them as they were.
pub fn with_files(files: Files, scene: fn()) {
  on_machine(() => {
    for (name, text) in files { write_file(name, text) }
    scene()
    for (name, text) in files { expect read_file(name) == text }
  })
}

// Returns what `flowsup report` prints.
pub fn report(arguments: Str) -> Text {
  result = run_command("report {arguments}")
  expect result.exit_code == 0 and result.stderr == ""
  result.stdout
}

// Returns the message with which `flowsup report` refuses.
pub fn refusal(arguments: Str) -> Text {
  result = run_command("report {arguments}")
  expect result.exit_code == 2 and result.stdout == ""
  result.stderr
}
