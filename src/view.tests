import system { FakeDisk }
import ./driver { Driver, entry }
import ./records { Records }
import ./samples { seen }

with Fs, Disk, FileInfo, FileControl = FakeDisk.new()

// Single keys seldom get as far as a change, so most moves are several.
table Move    | keys: Str {
  escape      | "\x1b"
  enter       | "\r"
  tab         | "\t"
  down        | "\x1b[B"
  form        | "\x1bn"
  history     | "\x1bt\r"
  search      | "\x1bt/1"
  review      | "\x1br"
  merges      | "\x1bm"
  accept      | "ay"
  undo        | "uy"
  remove      | "xy"
  correct     | "c"
  retag       | "\r\x15a13\x13"
  save        | "\x13"
  save_anyway | "\x13s"
  hold        | "\x13r"
  suggestion  | "\x131"
}

type Step = press(Move) | enter_tag(Bool) | resize(u8, u8) | other_copy_saves

test "whatever is pressed, nothing crashes and the file has what the screen has" (
  steps: List<Step>,
) {
  set_time_limit(120s)
  var user = Driver.new(["A13", "A18", "B2", "A13/B2", "A18/B2"].map(tags => seen(0, tags)))
  var is_stale = false
  for step in steps.first_items(30) {
    match step {
      :press(move) => _ = user.press(move.keys)
      :enter_tag(is_known) => _ = user.press(entry(if is_known { "a18" } else { "a81" }, "99", "y"))
      :resize(columns, rows) => user.session.resize((columns % 100, rows % 30))
      :other_copy_saves => {
        _ = Driver.new([seen(0, "Z9")])
        is_stale = true
      }
    }

    is_current = Records.open("t.json").register.to_saved() == user.app.register().to_saved()
    expect is_current or is_stale
    if is_current { is_stale = false }
  }
}
