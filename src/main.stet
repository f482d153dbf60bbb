// stripes FILE
//
// Lays out the stalls of a school's parking lot.
import cli
import io
import json
import screen_io { ScreenIo }
import terminal
import extra/term_ui as ui
import ./comparison
import ./history { History }
import ./plan { Plan }
import ./project { Name, Project }
import ./project_file { ProjectFile }
import ./sheet { crew_sheet }
import ./view { App }

// Lays out the stalls of a school's parking lot. The drawing and its saved layouts are kept in
// FILE.
data Options {
  file: cli.File,
  sheet: cli.File?,  // write the crew's sheet here, instead of to crew-sheet.txt
  print: Name?,      // print the crew's sheet for the saved layout NAME, and exit
  compare: Bool,     // print the counts of the saved layouts, and exit
}
  where [sheet is not none, print is not none, compare].count(is_given => is_given) <= 1,
    "give only one of --sheet, --print and --compare"

Options is cli.Cli {
  file as "FILE", sheet as "--sheet OUT", print as "--print NAME"
}

fn Options.sheet_path(self) -> Path {
  if @sheet is some(chosen) { chosen.path() } else { "crew-sheet.txt" }
}

// How long the program has to finish after a signal such as SIGTERM.
const time_to_stop = 5s

const retry_delay = 250ms

// What's still being drawn or moved isn't saved.
fn work_in(history: History) -> read Project { history.committed.value }

type Session { app: App, file: ProjectFile }
  // Whenever the screen is painted or a key is read, the file has all of the work, or else the
  // planner is told that it hasn't.
  claim @file.holds(work_in(@app.editor.history)) or @app.editor.messages.save_failure is not none

// A change is saved before it's painted, since the next key may take long. After a failure the
// planner can go on working, and this keeps trying.
fn Session.show(edit self, options: Options) {
  view.show(edit @app, options.sheet_path())
  edit editor = @app.editor
  if editor.messages.save_failure is none or ui.every("save", retry_delay) {
    editor.messages.save(work_in(editor.history), edit @file, options.file.path())
  }
}

fn run_on_screen(edit session: Session, options: Options) -> ui.Ending {
  input = ui.Options { uses_mouse: false, uses_alt: false }
  (ending, received) = terminal.full_screen(time_to_stop, screen => with ScreenIo = screen.io() {
    ui.run(edit session, input, (edit draft, edit provider) => with ui.View = edit provider {
      draft.show(options)
    })
  })

  // If a signal stopped the program, it exits by that signal once main has returned.
  if received is some(signal) { Signals.exit_with_signal(signal) }
  ending
}

fn exit_code(ending: ui.Ending) -> u8 {
  match ending {
    :quit => 0
    :interrupted => 130  // as a shell reports Ctrl-C
  }
}

// Puts work that couldn't be saved somewhere else, without replacing an earlier rescue.
fn rescue(unsaved: Project) -> u8 {
  contents = json.pretty(json.encode(unsaved))
  io.save_new("rescued-lot.json", contents) catch e {
    Console.print(contents)
    return io.report(1, "stripes: your work is printed above, since a copy failed too: {e}")
  }

  io.report(1, "stripes: your work is in rescued-lot.json")
}

fn edit_project(take file: ProjectFile, options: Options) -> u8 {
  require file.holds(file.saved)

  var session = Session { app: App(file.saved), file }
  code = exit_code(run_on_screen(edit session, options)) catch e {
    io.report(1, "stripes: can't use the terminal: {e}")
  }

  work = work_in(session.app.editor.history)
  var last_file = copy session.file
  last_file.save(options.file.path(), work) catch e {
    Log.line("stripes: can't save the project: {e}")
    return rescue(work)
  }

  code
}

fn main() -> u8 {
  options = cli.read<Options>("stripes") catch e { return cli.report(e) }
  file = ProjectFile.open(options.file.path()) catch e {
    return io.report(1, "stripes: can't open the project: {e}")
  }

  if options.print is some(name) {
    layout =
      file.saved.layouts.get(name) else return io.report(1, "stripes: no layout is saved as {name}")
    Console.print(crew_sheet(name, Plan(layout)).trim_end())
    return 0
  }

  if options.compare {
    if file.saved.layouts.is_empty() { return io.report(1, "stripes: there are no saved layouts") }
    Console.print(comparison.as_text(comparison.compare(file.saved)).trim_end())
    return 0
  }

  edit_project(file, options)
}
