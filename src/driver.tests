// Lets a test type into the program's screens, and read them.
import io
import json
import extra/term_ui as ui
import extra/tui
import ./app { App }
import ./records { Records }
import ./register { Status }
import ./samples { night, register_of }
import ./sighting { Sighting }
import ./view

pub data Driver { app: App, session: ui.Session }

// The latest night is 2026-10-09. Those that are `held` wait for review, whatever their tags say.
pub fn Driver.new(sightings: [Sighting] = [], held: [Sighting] = []) -> Driver {
  io.save("t.json", json.encode(register_of(sightings, held).to_saved()))
  Driver.start()
}

// Starts the program on the file as it is.
pub fn Driver.start() -> Driver {
  Driver { app: App.new(Records.open("t.json"), night(100)), session: ui.Session.new((80, 24)) }
}

// Returns the text on the screen after these keys.
pub fn Driver.press(edit self, keys: Str) -> Text {
  @session.send_keys(keys, uses_alt: false)
  @frame().text()
}

pub fn Driver.frame(edit self) -> tui.Frame {
  edit app = @app
  @session.render((edit provider) => with ui.View = edit provider { view.show(edit app) })
}

pub fn Driver.sightings(self) -> List<Sighting> {
  @app.register().encounters.map(encounter => encounter.sighting)
}

pub fn Driver.statuses(self) -> List<Status> {
  @app.register().encounters.map(encounter => encounter.status)
}

// What's on the screen after this title, or end of a title, of the dialog that has to be open.
pub fn dialog_in(screen: Str, title: Str) -> Text {
  screen.cut_text(title).1 else panic("no dialog says {title} on\n{screen}")
}

// The words on each line of that dialog, if it's drawn over a panel.
pub fn dialog_lines(screen: Str, title: Str) -> List<Text> {
  dialog = dialog_in(screen, title)
  dialog.lines().filter_map(line => line.split_text("││").get(1)?.words().list().join(" "))
}
