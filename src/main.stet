// turtles FILE [--import SHEET [--dry-run] | --export]
//
// A full-screen form for the turtles that a beach patrol met.
import cli
import io
import screen_io { ScreenIo }
import system
import terminal
import extra/term_ui as ui
import ./app { App }
import ./commands
import ./form_view
import ./intake
import ./records { Records }
import ./register
import ./review_view
import ./sighting
import ./view

// An encounter is only filed or merged by way of these, which have claims on what's asked first.
claim never uses register.Register.record except [app.store, register.Register.import_row]
claim never uses register.Register.import_row except [intake.add_row]
claim never uses register.Register.correct except [app.store]
claim never uses app.store except [App.save_draft]
claim never uses App.save_draft except [App.submit, form_view.confirm_dialog]
claim never uses register.Register.merge except [App.accept]
claim never uses register.Register.accept except [App.accept]
claim never uses App.accept except [review_view.weigh]
claim never uses register.Register.accept_all except [App.accept_all]
claim never uses App.accept_all except [review_view.small_shrinks_dialog]

// Records turtle encounters in FILE, which is made at the first save.
data Options {
  file: cli.File,
  sheet: cli.File?,  // add the encounters in this CSV file
  dry_run: Bool,     // report what an import would do, and save nothing
  export: Bool,      // print the records as CSV
}
  where sheet is none or not export, "--import and --export can't be given together",
    sheet is not none or not dry_run, "--dry-run needs --import"

Options is cli.Cli { file as "FILE", sheet as "--import SHEET" }

// How long the program has to finish after a signal such as SIGTERM.
const time_to_stop = 5s

// Takes over the terminal, runs the view until it ends, and then puts the terminal back.
fn run_on_screen(edit app: App) -> ui.Ending {
  (ending, received) = terminal.full_screen(time_to_stop, screen => with ScreenIo = screen.io() {
    // Esc and then a letter changes screens, however quickly they're typed.
    options = ui.Options { uses_alt: false }
    ui.run(edit app, options, (edit draft, edit provider) => with ui.View = edit provider {
      // A screen that's left open is redrawn for a new night, with no key pressed.
      _ = ui.every("clock", 1m)
      draft.set_latest_night(sighting.latest_night(Clock.now()))
      view.show(edit draft)
    })
  })

  // If a signal stopped the program, it exits by that signal once main has returned.
  if received is some(signal) { Signals.exit_with_signal(signal) }
  ending
}

fn main() -> u8 {
  options = cli.read<Options>("turtles") catch e { return cli.report(e) }
  records = Records.open(options.file.path()) catch e {
    return io.report(1, "turtles: can't read the records: {system.unquoted_line(e.reason)}")
  }

  if options.export { return commands.export(records) }
  latest_night = sighting.latest_night(Clock.now())
  if options.sheet is some(sheet) {
    return commands.import_sheet(records, sheet.path(), options.dry_run, latest_night)
  }

  var app = App.new(records, latest_night)
  ending = run_on_screen(edit app) catch e {
    return io.report(1, "turtles: can't use the terminal: {e}")
  }

  match ending {
    :quit => 0
    :interrupted => 130  // as a shell reports Ctrl-C
  }
}
