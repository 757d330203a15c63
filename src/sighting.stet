// What a patroller saw of one turtle on one night, before anyone knows which turtle she is.
import json { Json }
import time { Date }
import ./species { Species }
import ./tag { Tag }

// A night is named for the evening on which its patrol began.
pub type Night = Date where 1900 <= it.year <= 9000

pub type Centimeters = Decimal(1)

// The curved length of the shell. No turtle has been measured at 3 meters.
pub type ShellLength = Centimeters where 0 < it <= 300

pub type Side = left | right
pub type Nesting = yes | no | unsure

// A tag that she arrived with, or a new one that the patroller put on.
pub data Reading { tag: Tag, side: Side, is_new: Bool = false }

pub data Sighting {
  night: Night,
  species: Species,
  readings: List<Reading> = [],
  scars: List<Side> = [],
  shell: ShellLength? = none,
  nested: Nesting,
}

pub Sighting is Json

pub fn Sighting.has_tag(self, tag: Tag) -> Bool { @readings.any(reading => reading.tag == tag) }

pub fn Sighting.tags_on(self, side: Side, is_new: Bool) -> List<Tag> {
  @readings.filter(each => each.side == side and each.is_new == is_new).map(each => each.tag)
}

// A sighting with its tags and scars in a fixed order. Two are identical if their values are equal.
pub type Values = distinct Sighting

pub fn Sighting.values(self) -> Values {
  Values(Sighting {
    ..self,
    readings: @readings.sorted_by(each => (Int(each.side), each.is_new, each.tag[..])),
    scars: Side.all.filter(side => @scars.has(side)),
  })
}

// A tag that was put on that night counts too.
pub fn Values.has_tags(self) -> Bool { not @value.readings.is_empty() }

pub fn Sighting.shell_text(self) -> Text {
  if @shell is some(length) { "{length} cm" } else { "" }
}

// She arrived with no tag, whatever was put on her.
pub spec fn is_untagged(readings: [Reading]) -> Bool {
  every reading in readings { reading.is_new }
}

pub spec fn is_in_order_of_night(history: [Sighting]) -> Bool {
  every i in 0..history.size {
    every j in 0..i { history[j].night <= history[i].night }
  }
}

// Costa Rica keeps this offset all year.
const behind_utc = 6h
const patrols_begin = 18h

// The latest night whose patrol has begun. That's last night until 6 p.m. on the beach.
pub fn latest_night(now: Moment) -> Date { time.date(now - behind_utc - patrols_begin) }
