// Short ways for tests to write sightings.
import time { Date }
import ./register { Register, TurtleId }
import ./sighting { Nesting, Night, Reading, ShellLength, Side, Sighting }
import ./species { Species }
import ./tag { Tag }

// Day 0 is 2026-07-01.
pub fn night(day: Int) -> Night {
  date = Date.of(2026, 7, 1)?.plus_days(day) else panic("that's a date")
  Night.of(date) else panic("that's a night")
}

// "A1 +B2/C3" is A1 found and B2 put on at the left, and C3 found at the right.
pub fn readings(tags: Str) -> List<Reading> {
  var all = List<Reading>()
  for index, flipper in tags.split('/').list() {
    for word in flipper.words() {
      all.push(Reading {
        tag: Tag.of(word.trim_prefix("+")) else panic("that's a tag"),
        side: if index == 0 { :left } else { :right },
        is_new: word.starts_with("+"),
      })
    }
  }

  all
}

pub fn seen(
  day: Int,
  tags: Str,
  shell: ShellLength? = none,
  nested: Nesting = :no,
  species: Species = :green,
) -> Sighting {
  Sighting { night: night(day), species, readings: readings(tags), shell, nested }
}

// Any sighting that the form can give, for a test to draw. `places` has the side of each tag, and
// whether it's new.
pub data AnySighting {
  night: Night,
  species: Species,
  places: List<(Side, Bool)>,
  has_scar: (Bool, Bool),
  shell: ShellLength?,
  nested: Nesting,
}

pub fn AnySighting.sighting(self) -> Sighting {
  var all = List<Reading>()
  for number, (side, is_new) in @places.sorted_by(((side, is_new)) => (Int(side), is_new)) {
    all.push(Reading { tag: Tag.of("A{number + 1}") else panic("that's a tag"), side, is_new })
  }

  scars = Side.all.filter(side => if side is :left { @has_scar.0 } else { @has_scar.1 })
  Sighting {
    night: @night,
    species: @species,
    readings: all,
    scars,
    shell: @shell,
    nested: @nested,
  }
}

pub fn turtle(number: Int) -> TurtleId { TurtleId(number) }

pub fn register_of(sightings: [Sighting], held: [Sighting] = []) -> Register {
  var register = Register.new()
  for sighting in sightings { _ = register.record(sighting) }
  for sighting in held { register.hold(sighting) }
  register
}

// As the file's first version saved it: a green with A1 on July 1 and a hawksbill with B2 on July
// 13, merged by both tags on July 25.
pub const merged_in_version_1 = `
  {"last_turtle":2,"encounters":[
  {"sighting":{"night":"2026-07-01","species":"green","scars":[],"nested":"no",
    "readings":[{"tag":"A1","side":"left","is_new":false}]},
    "status":{"filed":1},"before_merge":[[0,1]]},
  {"sighting":{"night":"2026-07-13","species":"hawksbill","scars":[],"nested":"no",
    "readings":[{"tag":"B2","side":"left","is_new":false}]},
    "status":{"filed":1},"before_merge":[[0,2]]},
  {"sighting":{"night":"2026-07-25","species":"green","scars":[],"nested":"no",
    "readings":[{"tag":"A1","side":"left","is_new":false},{"tag":"B2","side":"left","is_new":false}]},
    "status":{"filed":1},"before_merge":[]}],
  "merges":[{"kept":1,"absorbed":[2],"joined":[0,1],"is_undone":false,
    "evidence":{"night":"2026-07-25","species":"green","scars":[],"nested":"no",
    "readings":[{"tag":"A1","side":"left","is_new":false},{"tag":"B2","side":"left","is_new":false}]}}]}
  `

// Row 1 of a sheet.
pub const columns =
  "night,species,left_found,left_new,left_scar,right_found,right_new,right_scar,shell,nested"

// Rows of a sheet: two turtles, and then five rows that are each held for a different reason.
pub const doubtful_rows = """
  2026-07-01,green,,VA1003,,,,,100.0,yes
  2026-07-01,green,,,,,BB2,,,yes
  2026-07-04,green,VA1003,,,,,,,yes
  2026-07-13,hawksbill,,,,BB2,,,,yes
  2026-07-25,green,VA1003,,,BB2,,,,yes
  2026-07-26,green,VA1003,,,,,,96.0,no
  2026-08-07,green,VA1008,,,,,,,yes
  """
