// Importing and exporting with the real program.
import server/scenarios { CommandResult, read_file, run_command, start_command, write_file }
import ./machine { exported, import_file, refused_import, saved_tags, write_sheet }
import ./main { after_the_season }
import ./samples { columns, merged_in_version_1 }

const two_rows = "2026-07-02,green,,BB2,,,,,,yes\n2026-07-02,green,,,,,,,,no"
const sample_sheet: Str = embed "../docs/july.csv"

test "the sample sheet gives the report that README.md shows" with scenarios {
  after_the_season(() => {
    write_file("july.csv", sample_sheet)
    expect import_file("july.csv") == [
      "row 5: Nests 3 days apart, on 2026-07-15 and 2026-07-18. She needs 12 or more.",
      "filed 3, for review 1, repeats 0, new turtles 2",
    ]
  })
}

// What a sheet may be like

test "a chain of tags is followed through a sheet that's out of order" with scenarios {
  after_the_season(() => {
    write_sheet(
      "a.csv",
      """
        2026-07-25,green,,,yes,VA2004,,,104,yes
        2026-07-13,Green,va-1003,,,,VA2004,,,yes
        2026-07-01,green,,VA1003,,,,,104.5,yes
        """,
    )

    expect import_file("a.csv", " --dry-run").last()
      == "filed 3, for review 0, repeats 0, new turtles 1"
    expect read_file("t.json") is none
    expect import_file("a.csv").last() == "filed 3, for review 0, repeats 0, new turtles 1"
    expect exported() == """
      turtle,night,species,left_found,left_new,left_scar,right_found,right_new,right_scar,shell,nested
      1,2026-07-01,green,,VA1003,no,,,no,104.5,yes
      1,2026-07-13,green,VA1003,,no,,VA2004,no,,yes
      1,2026-07-25,green,,,yes,VA2004,,no,104.0,yes

      """
  })
}

test "a dry run prints the same report as an import, and saves nothing" with scenarios {
  after_the_season(() => {
    write_file("a.csv", "{columns},Notes,\"\x1b[2J\nx\"\n2026-07-01,green,,,,,,,140,no,,")
    report: List<Text> = [
      "ignored columns: Notes, \u{fffd}[2J\u{fffd}x",
      "row 2: Is 140.0 cm right? Nesting greens are 65 to 130 cm.",
      "filed 0, for review 1, repeats 0, new turtles 0",
    ]

    expect import_file("a.csv", " --dry-run")
      == ["This is a dry run, so nothing is saved."] + report
    expect read_file("t.json") is none
    expect import_file("a.csv") == report
  })
}

test "a sheet is read as a Spanish spreadsheet writes it" with scenarios {
  after_the_season(() => {
    lines = """
      \u{feff}Notes;Nested;Night;Species;Left_Found;Left_New;Left_Scar;Right_Found;Right_New;Right_Scar;Shell
      "near the ""boca""; rain
      all night";UNSURE;2026-07-01;Olive Ridley;;aa 1;;;;Yes;65,5
      ;;;;;;;;;;

      """

    write_file("a.csv", lines.replace("\n", "\r\n"))
    expect import_file("a.csv")
      == ["ignored columns: Notes", "filed 1, for review 0, repeats 0, new turtles 1"]
    expect exported() == "turtle,{columns}\n1,2026-07-01,olive ridley,,AA1,no,,,yes,65.5,unsure\n"
  })
}

test "a note of two lines, or with a quote in it, is still read" with scenarios {
  after_the_season(() => {
    rows = [
      "{columns},notes",
      `2026-07-01,green,,AA1,,,,,100.0,yes,"rain, wind`,
      `and a high tide"`,
      `2026-07-02,green,,AA2,,,,,100.0,yes,""""`,
      `2026-07-03,green,,AA3,,,,,100.0,yes,track 30"`,
    ]

    write_file("a.csv", rows.join("\n"))
    expect import_file("a.csv").last() == "filed 3, for review 0, repeats 0, new turtles 3"
  })
}

// Sheets that are refused

test "a sheet with bad rows or a missing column makes no records" with scenarios {
  after_the_season(() => {
    write_sheet(
      "a.csv",
      """
        2026-07-01,green,,AA1,,,,,,yes
        2026-02-30,green,,BB2,,,,,,yes

        2026-07-02,green,none,,,,,,,yes
        2026-07-03,green,,CC3,,,,,104,5,yes
        2026-07-04,,,DD4,,,,,,yes
        """,
    )

    expect refused_import("a.csv").lines() == [
      "turtles: nothing is saved, since a.csv needs mending:",
      "row 3, night: Write the night as a date, like 2027-01-06.",
      `row 5, left_found: "none" isn't a tag number. Leave it out if there was none, or it was unreadable.`,
      "row 6: 11 cells, not 10",
      "row 7, species: Write one of green, leatherback, olive ridley, hawksbill, loggerhead.",
    ]

    write_file("a.csv", "{columns.replace("right_new,", "")}\n2026-07-01,green,,AA1,,,,,yes\n")
    expect refused_import("a.csv").contains("row 1 has no column right_new")
    expect read_file("t.json") is none
  })
}

test "a sheet whose quotes may have swallowed rows is refused, and makes no records"
    with scenarios {
  after_the_season(() => {
    (notes, number) = each((["rain", `"`, `"`], 3), ([`"big one`, "", `track 30"`], 2))
    rows = """
      {columns},notes
      2026-07-01,green,,AA1,,,,,100.0,yes,{notes[0]}
      2026-07-02,green,,AA2,,,,,100.0,yes,{notes[1]}
      2026-07-03,green,,AA3,,,,,100.0,yes,{notes[2]}

      """

    for separator in [",", ";"] {
      write_file("a.csv", rows.replace(",", separator))
      for options in ["", " --dry-run"] {
        [_, mistake] = refused_import("a.csv{options}").lines() else panic("one row is bad")
        expect mistake.starts_with("row {number}: a quote may have swallowed rows")
      }
    }

    expect read_file("t.json") is none
  })
}

test "each bad row is listed with its first mistake, even past swallowed rows" with scenarios {
  after_the_season(() => {
    lines = [
      "{columns},notes",
      "2026-07-01,green,none,,maybe,,,,,yes,",
      `2026-07-02,green,,AA2,,,,,,yes,"`,
      `2026-07-03,green,,AA3,,,,,,yes,"`,
      "2026-07-04,green,,AA4,maybe,,,,0,yes,",
      "2026-07-05,green,,AA5,,,,,,yes",
    ]

    write_file("a.csv", lines.join("\n"))
    expect refused_import("a.csv").lines()[1..] == [
      `row 2, left_found: "none" isn't a tag number. Leave it out if there was none, or it was unreadable.`,
      "row 3: a quote may have swallowed rows, since a cell has a line break and a whole row's separators",
      "row 4, left_scar: Write yes or no, or leave it blank.",
      "row 5: 10 cells, not 11",
    ]

    expect read_file("t.json") is none
  })
}

test "an unreadable sheet, a night to come or damaged records save nothing" with scenarios {
  after_the_season(() => {
    write_sheet("old/a.csv", "2027-01-06,green,,,,,,,,no")
    write_sheet("early.csv", "2027-01-07,green,,,,,,,,no")
    for path in ["missing.csv", "old", "."] {
      expect refused_import(path).contains("can't read the sheet")
    }

    expect refused_import("early.csv").contains("row 2, night: The night of 2027-01-07 hasn't")
    write_file("t.json", "[")
    expect refused_import("old/a.csv").contains("can't read the records")
  })
}

// Saving an import

test "whatever fails, an import is saved whole or not at all" with scenarios {
  after_the_season(() => {
    write_file("t.json", merged_in_version_1)
    write_sheet("a.csv", two_rows)
    scenarios.check_all_or_nothing("t.json --import a.csv", reads: ["t.json --export"])
  })
}

test "of two imports at once, one gives way and saves nothing" with scenarios {
  after_the_season(() => {
    write_sheet("a.csv", two_rows)
    write_sheet("b.csv", "{two_rows}\n2026-07-03,green,,CC3,,,,,,yes")
    scenarios.check_concurrent(
      "t.json --import a.csv",
      "t.json --import {each("a.csv", "b.csv")}",
      reads: ["t.json --export"],
      // One that's paused in the middle of its save outlasts the other's wait for a turn.
      busy: ["changed elsewhere", "it's busy"],
    )
  })
}

test "an import that can't be saved says so, and reports nothing as filed" with scenarios {
  after_the_season(() => {
    write_sheet("a.csv", two_rows)
    scenarios.set_disk_fault(:full)
    expect refused_import("a.csv").contains("can't save the records")
    scenarios.set_disk_fault(:ok)
    expect import_file("a.csv").last() == "filed 2, for review 0, repeats 0, new turtles 2"
  })
}

test "an import whose report is lost says that it's saved" with scenarios {
  after_the_season(() => {
    write_sheet("a.csv", two_rows)
    program = start_command("t.json --import a.csv", has_piped_output: true)
    program.close_output()
    expect program.wait_for_exit(10s) == 1 and program.stderr().contains("the import is saved")
    expect saved_tags() == ["BB2"]
  })
}

// Exporting

test "records are exported with no terminal, and left as they are" with scenarios {
  after_the_season(files: [("t.json", merged_in_version_1)], () => {
    expect run_command("t.json --export") == CommandResult {
      stdout: """
        turtle,{columns}
        1,2026-07-01,green,A1,,no,,,no,,no
        1,2026-07-13,hawksbill,B2,,no,,,no,,no
        1,2026-07-25,green,"A1, B2",,no,,,no,,no

        """,
    }

    expect read_file("t.json") == merged_in_version_1
  })
}

test "records that are missing or damaged aren't exported" with scenarios {
  after_the_season(files: [("bad.json", "[")], () => {
    for (name, reason) in [("t.json", "no such records"), ("bad.json", "can't read the records")] {
      refused = run_command("{name} --export")
      expect refused.exit_code == 1 and refused.stdout == "" and refused.stderr.contains(reason)
    }

    expect read_file("t.json") is none
  })
}
