// The form as it's been typed so far, and how it becomes a Sighting.
import time { Date }
import ./sighting { Centimeters, Nesting, Night, Reading, ShellLength, Side, Sighting }
import ./species { Species }
import ./tag

pub data Flipper { found: Text = "", new: Text = "", has_scar: Bool = false }

// The species and the nesting have no default, so that neither is recorded without being chosen.
pub data Draft {
  night: Text,
  species: Species? = none,
  left: Flipper = Flipper {},
  right: Flipper = Flipper {},
  shell: Text = "",
  nested: Nesting? = none,
}

pub type Field = night | species | found(Side) | new(Side) | scar(Side) | shell | nested

// Why a draft can't be saved, and where to mend it.
pub data Mistake { field: Field, message: Text }

// The form that would give this sighting.
pub fn Draft.of(sighting: Sighting) -> Draft {
  Draft {
    night: "{sighting.night}",
    species: sighting.species,
    left: Flipper.of(sighting, :left),
    right: Flipper.of(sighting, :right),
    shell: if sighting.shell is some(length) { "{length}" } else { "" },
    nested: sighting.nested,
  }
}

fn Flipper.of(sighting: Sighting, side: Side) -> Flipper {
  Flipper {
    found: sighting.tags_on(side, is_new: false).join(", "),
    new: sighting.tags_on(side, is_new: true).join(", "),
    has_scar: sighting.scars.has(side),
  }
}

pub fn Draft.flipper(self, side: Side) -> edit Flipper {
  match side {
    :left => @left
    :right => @right
  }
}

// The night doesn't count, since it's carried over from one turtle to the next.
pub fn Draft.is_blank(self) -> Bool { self == Draft { night: @night } }

pub fn Draft.readings(self) -> List<Reading> {
  var readings = List<Reading>()
  for side in Side.all {
    add_readings(edit readings, @flipper(side).found, side, is_new: false)
    add_readings(edit readings, @flipper(side).new, side, is_new: true)
  }

  readings
}

fn add_readings(edit readings: List<Reading>, typed: Str, side: Side, is_new: Bool) {
  field: Field = if is_new { :new(side) } else { :found(side) }
  tags = tag.parse_list(typed) catch e {
    message = match e {
      tag.NotATag(wrong) => "\"{wrong.typed}\" isn't a tag number. Leave it out if there was none, or it was unreadable."
      tag.SpaceBetweenDigits(wrong) =>
        "Put a comma between two tags, or leave the space out. \"{wrong.typed}\" could be either."
    }

    fail Mistake { field, message }
  }

  for code in tags {
    if readings.any(reading => reading.tag == code) {
      fail Mistake { field, message: "{code} is entered twice." }
    }

    readings.push(Reading { tag: code, side, is_new })
  }
}

// Fails with the first mistake, from the top of the form.
pub fn Draft.sighting(self, latest_night: Date) -> Sighting {
  Sighting {
    night: parse_night(@night, latest_night),
    species: @species else fail Mistake { field: :species, message: "Choose her species." },
    readings: @readings(),
    scars: Side.all.filter(side => @flipper(side).has_scar),
    shell: parse_shell(@shell),
    nested: @nested else fail Mistake { field: :nested, message: "Say whether she nested." },
  }
}

fn parse_night(typed: Str, latest_night: Date) -> Night {
  date = Date.parse(typed.trim())
    else fail Mistake { field: :night, message: "Write the night as a date, like {latest_night}." }
  if date > latest_night {
    fail Mistake { field: :night, message: "The night of {date} hasn't begun yet." }
  }

  Night.of(date) else fail Mistake { field: :night, message: "Check the year of {date}." }
}

// A decimal comma is as good as a point.
fn parse_shell(typed: Str) -> ShellLength? {
  if typed.is_blank() { return none }
  if Centimeters.read(typed.trim().replace(",", ".")) is some(number)
      and ShellLength.of(number) is some(length) {
    return length
  }

  message = "Write the length in centimeters up to 300, like 104.5, or leave it blank."
  fail Mistake { field: :shell, message }
}
