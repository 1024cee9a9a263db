// Runs the real main on a simulated machine. Its options are tested here, and its rules in
// src/end_to_end, which shares these helpers.
import server/scenarios { HostProcess, becomes_true, read_file, run_command, start_command }

pub const arguments = "--journal j --today 2027-01-06"
pub const journal_path = "j/journal.json"

// For a second journal, to compare the first with.
pub const control_arguments = "--journal control --today 2027-01-06"

pub fn with_tool(scene: fn()) {
  scenarios.run(main, autostart: false, settings: ["TZ=UTC"], scene)
}

// Types the lines in one sitting, and returns what's printed, with the wrapping undone.
pub fn sitting(input: Str, exit_code: Int = 0) -> Text {
  outcome = run_command(arguments, input: input)
  expect outcome.exit_code == exit_code and outcome.stderr == ""
  unwrapped(outcome.stdout)
}

pub fn unwrapped(shown: Str) -> Text { shown.words().list().join(" ") }

// Begins a sitting, and leaves it waiting once it has printed `until`.
pub fn open_window(input: Str, until: Str) -> HostProcess {
  window = start_command(arguments)
  window.type_text(input)
  expect becomes_true(1s, () => window.stdout().contains(until))
  window
}

// Types the lines and then wake, and returns the exit code.
pub fn close_window(window: HostProcess, input: Str) -> Int? {
  window.type_text("{input}\nwake\n")
  window.wait_for_exit(1m)
}

pub fn saved_journal() -> Text? { read_file(journal_path) }

// The names that `town` lists in a new sitting, in alphabetical order.
pub fn landmarks() -> List<Text> {
  shown = run_command(arguments, input: "town").stdout
  var names = List<Text>()
  for line in shown.lines().filter(line => line.starts_with("  ")) {
    for name in (line.cut(':').1 else line).split(',') { names.push(name.trim()) }
  }

  names.sorted()
}

test "with no options, the journal is under XDG_DATA_HOME and not under HOME" with scenarios {
  with_tool(() => {
    folders = "HOME=/home/me XDG_DATA_HOME=/srv/dreams"
    scenarios.main_host().edit_disk((edit disk) => {
      disk.folders["/home/me"] = true
      disk.folders["/srv/dreams"] = true
    })

    expect run_command(folders, input: "A heron stood there.\n\n").exit_code == 0
    expect (read_file("/srv/dreams/dreamtown/journal.json") else "").contains(
      "A heron stood there."
    )
    scenarios.main_host().edit_disk((edit disk) => {
      names = disk.files.keys() + disk.folders.keys()
      expect names.any(name => name.starts_with("/srv/dreams/"))
      expect not names.any(name => name.starts_with("/home/me/"))
    })

    expect run_command(folders).stdout.contains("This morning's dream is written down.")
  })
}

test "an impossible --today is refused, and saves nothing" with scenarios {
  with_tool(() => {
    outcome = run_command("--journal j --today 2027-13-01", input: "A heron stood there.\n\n")
    expect outcome.exit_code == 2 and outcome.stderr.contains("--today must be a date")
    expect outcome.stdout == "" and saved_journal() is none
  })
}
