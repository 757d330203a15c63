import ./samples { columns, register_of, seen }
import ./sighting { Sighting }

test "an export has each encounter that isn't discarded, by night and then as entered" {
  var register = register_of([
    Sighting { ..seen(12, "B2 A1/+C3", 104.0, :yes), scars: [:right] },
    seen(0, "+D4", 65.5, :unsure, :olive_ridley),
    seen(0, "Z9"),
  ])

  register.discard(2)
  register.hold(Sighting { ..seen(0, "/E5"), scars: [:left] })
  expect export(register) == """
    turtle,{columns}
    2,2026-07-01,olive ridley,,D4,no,,,no,65.5,unsure
    review,2026-07-01,green,,,yes,E5,,no,,no
    1,2026-07-13,green,"B2, A1",,no,,C3,yes,104.0,yes

    """
}
