// Helpers for the tests that run the real main on a simulated machine.
import server/scenarios { main_host, run_command }

// All that a sitting prints, which has to end well.
pub fn sit(arguments: Str, lines: Str) -> Text {
  result = run_command(arguments, input: lines)
  expect result.exit_code == 0 and result.stderr == ""
  result.stdout
}

pub fn file_names() -> List<Text> { main_host().edit_disk(disk => disk.files.keys().sorted()) }
