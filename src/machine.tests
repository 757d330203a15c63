// Lets a test run the real program on a simulated machine, where the records are t.json.
import json
import extra/tui
import server/scenarios {
  HostProcess, becomes_true, read_file, run_command, start_command, write_file,
}
import ./keys { ctrl_q, escape }
import ./register
import ./samples { columns }

pub fn screen(program: HostProcess) -> Text {
  var pane = tui.Pane.new(80, 24, 0)
  _ = pane.push(program.terminal_output().bytes)
  pane.frame(0).text()
}

pub fn shows(program: HostProcess, text: Str) -> Bool {
  becomes_true(10s, () => screen(program).contains(text))
}

// Types the keys, and waits for the screen to show the text.
pub fn press(program: HostProcess, keys: Str, text: Str) {
  program.type_text(keys)
  expect shows(program, text)
}

pub fn open_form() -> HostProcess {
  program = start_command("t.json", has_terminal: true)
  expect shows(program, "New encounter")
  program
}

pub fn open_review() -> HostProcess {
  program = open_form()
  press(program, "{escape}r", "Waiting for review")
  program
}

pub fn quit(program: HostProcess) {
  program.type_text(ctrl_q)
  expect program.wait_for_exit(1s) == 0
}

pub fn write_sheet(path: Str, rows: Str) { write_file(path, "{columns}\n{rows}\n") }

// Returns the report's lines.
pub fn import_file(path: Str, options: Str = "") -> List<Text> {
  done = run_command("t.json --import {path}{options}")
  expect done.exit_code == 0 and done.stderr == ""
  report = done.stdout.strip_suffix("\n") else panic("the report's last line isn't ended")
  report.split('\n').map(line => "{line}")
}

// Writes the rows as a sheet, and imports that.
pub fn import_rows(rows: Str, path: Str = "a.csv") -> List<Text> {
  write_sheet(path, rows)
  import_file(path)
}

// Returns what's said on standard error.
pub fn refused_import(path: Str) -> Text {
  before = read_file("t.json")
  refused = run_command("t.json --import {path}")
  expect refused.exit_code == 1 and refused.stdout == "" and read_file("t.json") == before
  refused.stderr
}

pub fn exported() -> Text { run_command("t.json --export").stdout }

pub fn saved_tags() -> List<Text> {
  saved = json.decode_saved<register.Saved>(read_file("t.json") else return []) catch e {
    panic("the file is damaged: {e}")
  }

  saved.encounters.flat_map(each => each.sighting.readings.map(reading => "{reading.tag}"))
}
