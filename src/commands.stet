// What the program does without a terminal. Each command returns its exit code.
import io
import printf
import time { Date }
import ./intake { Report }
import ./records { Records }
import ./sheet { Sheet }

pub fn import_sheet(take records: Records, path: Path, is_dry_run: Bool, latest_night: Date) -> u8 {
  // The whole sheet is one change, so it's saved whole or not at all.
  claim io.update.calls.size <= 1
  claim if is_dry_run { io.update never called }
  claim if result == 0 and not is_dry_run { io.update returned _ }

  contents = io.read(path) catch e { return refuse(["can't read the sheet: {e}"]) }
  name = "{path.name() else panic("a file that was read has a name")}"
  Sheet { rows, ignored } = Sheet.parse(contents, latest_night) catch bad {
    return refuse(["nothing is saved, since {name} needs mending:"] + bad.mistakes)
  }

  var lines = List<Text>()
  report = if is_dry_run {
    lines.push("This is a dry run, so nothing is saved.")
    var trial = copy records.register.value
    intake.import_rows(edit trial, name, rows)
  } else {
    records.change((edit register) => intake.import_rows(edit register, name, rows)) catch e {
      return refuse([
        match e {
          :reloaded =>
            "nothing is saved, since the records were changed elsewhere. Import it again."
          :failed(reason) => "can't save the records: {reason}"
        },
      ])
    }
  }

  if not ignored.is_empty() { lines.push("ignored columns: {ignored.join(", ")}") }
  what = if is_dry_run { "the report" } else { "the report, though the import is saved" }
  print("{safe_to_show(lines + report.lines())}\n", what)
}

pub fn export(records: Records) -> u8 {
  if not records.has_file() { return refuse(["there are no such records"]) }
  print(sheet.export(records.register), "the records")
}

fn print(text: Str, what: Str) -> u8 {
  io.write_stdout(text) catch e { return refuse(["can't print {what}: {e}"]) }
  0
}

fn refuse(lines: [Text]) -> u8 {
  claim result == 1

  io.print_error("turtles: {safe_to_show(lines)}")
  1
}

// A line may quote a cell, which could hold a line break or a terminal's escape code.
fn safe_to_show(lines: [Text]) -> Text {
  lines.map(line => printf.replace_control_chars(line)).join("\n")
}
