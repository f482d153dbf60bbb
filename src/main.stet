// stripes FILE
//
// Lays out the stalls of a school's parking lot.
import cli
import io
import screen_io { ScreenIo }
import terminal
import extra/term_ui as ui
import ./project_file { ProjectFile }
import ./view { App }

// Lays out the stalls of a school's parking lot. The drawing and its saved layouts are kept in
// FILE.
data Options { file: cli.File }

Options is cli.Cli { file as "FILE" }

// How long the program has to finish after a signal such as SIGTERM.
const time_to_stop = 5s

fn run_on_screen(edit app: App) -> ui.Ending {
  options = ui.Options { uses_mouse: false, uses_alt: false }
  (ending, received) = terminal.full_screen(time_to_stop, screen => with ScreenIo = screen.io() {
    ui.run(edit app, options, (edit draft, edit provider) => with ui.View = edit provider {
      view.show(edit draft)
    })
  })

  // If a signal stopped the program, it exits by that signal once main has returned.
  if received is some(signal) { Signals.exit_with_signal(signal) }
  ending
}

fn main() -> u8 {
  options = cli.read<Options>("stripes") catch e { return cli.report(e) }
  file = ProjectFile.open(options.file.path()) catch e {
    return io.report(1, "stripes: can't open the project: {e}")
  }

  var app = App(file.saved)
  ending = run_on_screen(edit app) catch e {
    return io.report(1, "stripes: can't use the terminal: {e}")
  }

  match ending {
    :quit => 0
    :interrupted => 130  // as a shell reports Ctrl-C
  }
}
