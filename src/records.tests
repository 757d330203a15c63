import system { FakeDisk }
import ./samples { merged_in_version_1, register_of, seen, turtle }
import ./sighting { Sighting }

with Fs, Disk, FileInfo, FileControl = FakeDisk.new()

fn Records.add(edit self, sighting: Sighting) { _ = @change((edit r) => r.record(sighting)) }
fn Records.sightings(self) -> List<Sighting> { @register.encounters.map(each => each.sighting) }

test "what's saved reads back" {
  sightings = [seen(0, "+A1", 101.5, :yes), seen(0, "/B1"), seen(9, "A1/B1"), seen(9, "")]
  var records = Records.open("t.json")
  for sighting in sightings { records.add(sighting) }
  expect Records.open("t.json").register.to_saved() == register_of(sightings).to_saved()
}

test "a merge can be undone after the file is opened again" {
  var records = Records.open("t.json")
  for tags in ["A1", "B1", "A1/B1"] { records.add(seen(0, tags)) }
  before = copy records.register.encounters
  _ = records.change((edit r) => r.merge(2))

  records = Records.open("t.json")
  records.change((edit r) => r.undo_merge(0))
  expect Records.open("t.json").register.encounters == before
}

test "a file is refused if undoing its merge would make no sense" {
  var records = Records.open("t.json")
  for tags in ["A1", "B1", "A1/B1"] { records.add(seen(0, tags)) }
  _ = records.change((edit r) => r.merge(2))
  (good, bad) = each(
    ("B1", "A1"),
    (`"originals":[[0,`, `"originals":[[3,`),
    (`"absorbed":[2]`, `"absorbed":[]`),
    (`"last_turtle":2`, `"last_turtle":1`),
  )

  io.save("t.json", io.read_text("t.json").replace(good, bad))
  expect Records.open("t.json") fails Unreadable { .. }
}

test "a file of the first version is refused if undoing its merge would make no sense" {
  (good, bad) = each(("B2", "A1"), ("[[0,2]]", "[[1,2]]"), ("[[0,2]]", "[[0,3]]"))
  io.save("t.json", merged_in_version_1.replace(good, bad))
  expect Records.open("t.json") fails Unreadable { .. }
}

test "a save that fails changes nothing, and trying again saves it once" {
  var records = Records.open("t.json")
  records.add(seen(0, ""))
  Fs.failing_changes = [each(0..12)]
  records.add(seen(1, "")) catch _ {
    expect records.sightings() == [seen(0, "")]
    records.add(seen(1, ""))
  }

  expect Records.open("t.json").sightings() == [seen(0, ""), seen(1, "")]
}

test "one copy doesn't save over what another has saved" {
  var first = Records.open("t.json"), second = Records.open("t.json")
  first.add(seen(0, ""))
  expect second.add(seen(0, "")) fails :reloaded
  second.add(seen(0, ""))
  expect Records.open("t.json").sightings().size == 2
}

test "an encounter that one copy failed to save, and another then saved, isn't saved over" {
  var first = Records.open("t.json")
  Fs.free_bytes = 0
  expect first.add(seen(0, "A1")) fails :failed(_)

  Fs.free_bytes = 1 << 20
  var second = Records.open("t.json")
  second.add(seen(0, "A1"))
  first.add(seen(0, "B2")) catch :reloaded { first.add(seen(0, "B2")) }
  expect Records.open("t.json").sightings() == [seen(0, "A1"), seen(0, "B2")]
}

// There are only two sightings, so that the copies often write the same bytes.
data Attempt { is_first_copy: Bool, is_tagged: Bool, failing_change: ChangeNumber? }

type ChangeNumber = Int where 0 <= it < 12

test "whichever saves fail, no copy erases what one has said is saved" (attempts: List<Attempt>) {
  var first = Records.open("t.json"), second = Records.open("t.json")
  var acknowledged = List<Sighting>()
  for attempt in attempts.first_items(20) {
    edit records = if attempt.is_first_copy { first } else { second }
    Fs.failing_changes = if attempt.failing_change is some(number) { [number] } else { [] }
    var is_saved = true
    records.add(seen(0, if attempt.is_tagged { "A1" } else { "" })) catch _ { is_saved = false }
    Fs.failing_changes = []

    in_file = Records.open("t.json").sightings()
    expect in_file.first_items(acknowledged.size) == acknowledged
    if is_saved {
      acknowledged = records.sightings()
      expect in_file == acknowledged
    }
  }
}

test "a file that was removed is made again, with all that it had" {
  var records = Records.open("t.json")
  records.add(seen(0, "A1"))
  io.remove("t.json")
  records.add(seen(1, "B1"))
  expect Records.open("t.json").sightings().size == 2
}

test "a damaged file is refused, and never saved over" {
  var records = Records.open("t.json")
  records.add(seen(0, "A1"))
  records.add(seen(0, "B1"))
  (good, bad) = each(
    ("B1", "A1"),
    ("B1", "b 1"),
    (`"last_turtle":2`, `"last_turtle":1`),
    (`"last_turtle"`, `"from_a_later_version":1,"last_turtle"`),
    ("]", ""),
  )
  damaged = io.read_text("t.json").replace(good, bad)
  io.save("t.json", damaged)
  expect Records.open("t.json") fails Unreadable { .. }
  expect records.add(seen(1, "")) fails :failed(_)
  expect io.read_text("t.json") == damaged
}

test "a merge in a file from before merges listed their encounters can be undone" {
  io.save("t.json", merged_in_version_1.replace(`"joined":[0,1],`, ""))
  var records = Records.open("t.json")
  expect records.register.left_out_of_undo(0).is_empty()
  records.change((edit r) => r.reopen(0, seen(0, "A1")))
  expect records.register.left_out_of_undo(0) == [0]
  records.change((edit r) => r.undo_merge(0))
  expect records.register.history(turtle(2)) == [seen(12, "B2", species: :hawksbill)]
}

test "a file that can't be read isn't taken for an empty one" {
  io.make_folders("t.json")
  expect Records.open("t.json") fails Unreadable { .. }
}

test "where an encounter came from is saved, and outlasts a correction" {
  var records = Records.open("t.json")
  records.add(seen(0, ""))
  _ = records.change((edit r) => r.import_row("north.csv", seen(0, "B2 A1"), each(false, true)))
  _ = records.change((edit r) => r.correct(1, seen(1, "C3")))
  origin = register.Origin { sheet: "north.csv", row: seen(0, "A1 B2").values() }
  expect Records.open("t.json").register.origins == Map.of_pairs([(Size(1), origin)])

  io.save("t.json", io.read_text("t.json").replace(`"origins":[[1,`, `"origins":[[2,`))
  expect Records.open("t.json") fails Unreadable { .. }
}

test "a file from before imports opens, and its encounters count as typed" {
  io.save(
    "t.json",
    `
      {"stet_version":2,"last_turtle":1,"encounters":[{"sighting":{"night":"2026-07-01",
      "species":"green","readings":[],"scars":[],"nested":"no"},"status":{"filed":1}}],"merges":[]}
      `,
  )

  records = Records.open("t.json")
  expect records.sightings() == [seen(0, "")] and records.register.origins.is_empty()
}
