// switchmap FILE
//
// Draws switches and cables on the terminal, and shows where each virtual network reaches.
import cli
import io
import screen_io { ScreenIo }
import system
import terminal
import extra/term_ui as ui
import ./app { App }
import ./diagram { Diagram }
import ./file_format
import ./view

// Draws switches and cables, and shows where each virtual network reaches. The diagram is kept in
// FILE, which needn't exist yet.
data Options { file: cli.File }

Options is cli.Cli { file as "FILE" }

// How long the program has to finish after a signal such as SIGTERM.
const time_to_stop = 5s

type Failure { message: LogLine }

fn load(path: Path) -> Diagram {
  bytes = io.read(path) catch e {
    if e.reason is :missing { return Diagram.new() }
    fail Failure { message: "can't read the diagram: {e}" }
  }

  file_format.decode(bytes) catch e {
    fail Failure { message: "that file isn't a valid diagram: {system.unquoted_line(e.message)}" }
  }
}

fn run(file: cli.File) -> ui.Ending {
  var app = App.new(load(file.path()))
  options = ui.Options { uses_mouse: false, uses_alt: false }
  (ending, received) = terminal.full_screen(time_to_stop, screen => with ScreenIo = screen.io() {
    ui.run(edit app, options, (edit draft, edit provider) => with ui.View = edit provider {
      view.show(edit draft, file.text())
    })
  }) catch e {
    fail Failure { message: "can't use the terminal: {e}" }
  }

  // If a signal stopped the program, it exits by that signal once main has returned.
  if received is some(signal) { Signals.exit_with_signal(signal) }
  ending
}

fn main() -> u8 {
  options = cli.read<Options>("switchmap") catch e { return cli.report(e) }
  ending = run(options.file) catch failure { return io.report(1, "switchmap: {failure.message}") }
  match ending {
    :quit => 0
    :interrupted => 130  // as a shell reports Ctrl-C
  }
}
