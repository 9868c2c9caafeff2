// switchmap FILE
//
// Draws switches and cables on the terminal, and shows where each virtual network reaches.
import cli
import cores
import file_changes { Snapshot }
import file_details
import io
import screen_io { ScreenIo }
import system
import tasks
import terminal
import extra/term_ui as ui
import ./app { App, Export }
import ./diagram { Refusal }
import ./file_format
import ./notices { Notice }
import ./storage { Storage }
import ./view

// Nothing is removed or renamed. Apart from an export, a file is written only if it's new, or is as
// this program last saw it.
claim never uses files except [
  file_changes.snapshot,
  Snapshot.replace_if_unchanged,
  file_details.resolve_link,
  io.save_new,
  io.save,
  io.is_same_file,
  io.is_within,
]

claim never uses io.save except [storage.write_export]

// This input hides text with no mark.
claim never uses ui.text_input

// Draws switches and cables, and shows where each virtual network reaches. The diagram is kept in
// FILE, which needn't exist yet.
data Options { file: cli.File }

Options is cli.Cli { file as "FILE" }

// How long the program has to finish after a signal such as SIGTERM.
const time_to_stop = 5s

// A change is saved within this long, and a save that fails is tried again this often.
const save_interval = 250ms

type Failure { message: LogLine }

type State { app: App, storage: Storage, saved_revision: Size = 0 }

fn load(path: Path) -> State {
  (diagram, kept) = storage.load(path) catch e {
    fail Failure {
      message: match e {
        io.Error(problem) => "can't read the diagram: {problem}"
        Refusal(refusal) =>
          "that file isn't a valid diagram: {system.unquoted_line(refusal.message)}"
      },
    }
  }

  State { app: App.new(diagram), storage: kept }
}

fn State.is_saved(self) -> Bool { @saved_revision == @app.revision }

fn State.save(edit self, path: Path) {
  @storage.save(path, @app.diagram())
  @saved_revision = @app.revision
}

fn State.save_or_warn(edit self, path: Path) {
  @app.save_problem = none
  @save(path) catch e { @app.save_problem = "{e.unquoted()}" }
}

fn State.autosave(edit self, path: Path) {
  if not @is_saved() and ui.every("save", save_interval) { @save_or_warn(path) }
}

// A signal cancels the task. A terminal that's closed doesn't always send one.
fn is_stopping() -> Bool { tasks.is_canceled() or not Terminal.is_terminal(:output) }

// Does long work on another thread, and goes on saving meanwhile. Once the program is stopping, it
// returns none, so that the program can leave as it always does.
fn State.wait_for<R: Copy + Owned>(edit self, path: Path, work: pure fn() -> R) -> R? {
  if is_stopping() { return none }
  (_, outcome) = tasks.race(
    () => while tasks.sleep(save_interval) is :woke and not is_stopping() {
      if not @is_saved() { as_cleanup(() => @save_or_warn(path)) }
    },
    () => cores.compute(work),
  )
  outcome
}

fn State.work_if_busy(edit self, path: Path) {
  if not @app.is_busy() { return }
  app = copy @app
  (done, export) = @wait_for(path, () => app.after_work()) else {
    // Keys that were typed ahead still make their edits, unless they follow a job. Those may have
    // been meant for its page or its question.
    if app.job is not none { ui.quit() }
    return
  }

  @app = App { ..done, save_problem: @app.save_problem }
  if export is some(file) { @write_export(file, path) }
}

fn State.write_export(edit self, file: Export, diagram_path: Path) {
  Export { name, text, may_replace } = file
  is_written = storage.write_export(name, text, may_replace, diagram_path) catch e {
    reason: Text = match e {
      io.Error(problem) => "{problem.unquoted()}"
      Refusal(refusal) => refusal.message
    }

    @app.notice = Notice { text: "Not exported: {reason}", is_problem: true }
    return
  }

  if is_written {
    @app.notice = Notice { text: "Exported to {name}." }
  } else {
    @app.dialog = :confirming_export(name)
  }
}

// If the file lacks the work at the end and can't be written, the work goes to another, or else to
// standard output.
fn State.save_or_rescue(edit self, path: Path) {
  claim if succeeds and (old self).app.revision > 0 {
    Storage.save returned _ or ((old self).is_saved() and storage.holds returned true)
  }

  if @app.revision == 0 { return }

  // Another program may have replaced or removed the file since the last save.
  if @is_saved() and storage.holds(path, @app.diagram()) { return }
  @save(path) catch e {
    name = storage.rescue(@app.diagram()) catch _ {
      Console.print(file_format.encode(@app.diagram()))
      fail Failure { message: "can't save the diagram, so it's printed above: {e}" }
    }

    fail Failure { message: "can't save the diagram, so it's in {name} instead: {e}" }
  }
}

fn run(file: cli.File) -> ui.Ending {
  claim if succeeds { State.save_or_rescue returned _ }

  var state = load(file.path())
  options = ui.Options { uses_mouse: false, uses_alt: false }
  (ending, received) = terminal.full_screen(time_to_stop, screen => with ScreenIo = screen.io() {
    ui.run(edit state, options, (edit draft, edit provider) => with ui.View = edit provider {
      view.show(edit draft.app, file.text())
      draft.work_if_busy(file.path())
      draft.autosave(file.path())
    })
  }) catch e {
    state.save_or_rescue(file.path())
    fail Failure { message: "can't use the terminal: {e}" }
  }

  // If a signal stopped the program, it exits by that signal once main has returned.
  if received is some(signal) { Signals.exit_with_signal(signal) }
  state.save_or_rescue(file.path())
  ending
}

fn main() -> u8 {
  options = cli.read<Options>("switchmap") catch e { return cli.report(e) }
  ending = run(options.file) catch failure { return io.report(1, "switchmap: {failure.message}") }
  match ending {
    :quit => 0
    :interrupted => 130  // as a shell reports Ctrl-C
  }
}
