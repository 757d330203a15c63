// Short ways for tests to write sightings.
import time { Date }
import ./register { Register, TurtleId }
import ./sighting { Nesting, Night, Reading, ShellLength, Sighting }
import ./species { Species }
import ./tag { Tag }

// Day 0 is 2026-07-01.
pub fn night(day: Int) -> Night {
  date = Date.of(2026, 7, 1)?.plus_days(day) else panic("that's a date")
  Night.of(date) else panic("that's a night")
}

// "A1 +B2/C3" is A1 found and B2 put on at the left, and C3 found at the right.
pub fn readings(tags: Str) -> List<Reading> {
  var all = List<Reading>()
  for index, flipper in tags.split('/').list() {
    for word in flipper.words() {
      all.push(Reading {
        tag: Tag.of(word.trim_prefix("+")) else panic("that's a tag"),
        side: if index == 0 { :left } else { :right },
        is_new: word.starts_with("+"),
      })
    }
  }

  all
}

pub fn seen(
  day: Int,
  tags: Str,
  shell: ShellLength? = none,
  nested: Nesting = :no,
  species: Species = :green,
) -> Sighting {
  Sighting { night: night(day), species, readings: readings(tags), shell, nested }
}

pub fn turtle(number: Int) -> TurtleId { TurtleId(number) }

pub fn register_of(sightings: [Sighting]) -> Register {
  var register = Register.new()
  for sighting in sightings { _ = register.record(sighting) }
  register
}
