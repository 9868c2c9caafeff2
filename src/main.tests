// These tests run the real main on a fake terminal. Time is simulated, so waiting takes no time.
import file_details
import sim
import sockets { FakeSignals }
import system { FakeDisk, FakeEnv, FakeLog, FakeStdin, FakeStdout }
import tasks
import unix { FakeTerminal }
import ./desk { Desk }
import ./plan { Plan }
import ./plan_text
import ./report
import ./scene
import ./samples { cable_in, closets, hospital, relabel, repaired_hospital, triangle }

with Env = FakeEnv { vars: Map(), arguments: ["site.json"] },
  Fs, Disk, FileInfo, FileControl = FakeDisk.new(),
  Log = FakeLog.new(),
  Signals = FakeSignals.new(),
  Stdin = FakeStdin { input: [], stays_open: true },
  Stdout, Console = FakeStdout.new(),
  Terminal = FakeTerminal.new()

test "a file is shown, q quits, and the terminal is put back" {
  run_as_written()  // If the q were lost, the program would rightly keep running.
  io.save("site.json", file_format.encode(triangle()))
  Stdin.after(1s, "q")
  expect main() == 0 and Terminal.mode is :normal
  expect Stdout.out.contains("pump")
}

test "a file that isn't a diagram is left alone" {
  run_as_written()
  io.save("site.json", "shopping list")
  expect main() == 1 and Fs.files["site.json"] == "shopping list"
  expect Log.lines.any(line => line.contains("isn't a valid diagram"))
}

test "Ctrl-C isn't a success" {
  run_as_written()
  Stdin.after(1s, "\x03")
  expect main() == 130
}

test "the terminal is put back after SIGTERM" {
  run_as_written()
  Signals.after(1s, :term)
  _ = main()
  expect Terminal.mode is :normal and Signals.exit_signal == :term
}

test "it says so if there's no terminal" {
  Terminal.attached = false
  expect main() == 1 and Log.lines.any(line => line.contains("can't use the terminal"))
}

fn saved(name: Str) -> diagram.Diagram { file_format.decode(Fs.files[name]) }

fn triangle_with_cut(cable: Size) -> diagram.Diagram {
  var cut = triangle()
  cut.set_cut(cable, true)
  cut
}

// Runs the program, and looks at the disk or changes it after `delay`. Returns its exit code.
fn run_beside(delay: Duration, action: concurrent fn() fails io.Error | Refusal) -> u8 {
  codes = tasks.map([true, false], is_main => {
    if is_main { return main() }
    _ = tasks.sleep(delay)
    action()
    0
  })

  codes[0]
}

test "a change is saved while the program runs" {
  run_as_written()
  io.save("site.json", file_format.encode(triangle()))
  Stdin.after(1s, "\tx")
  Stdin.after(3s, "q")
  code = run_beside(2s, () => { expect saved("site.json") == triangle_with_cut(0) })
  expect code == 0
}

test "a change is saved however soon the program ends" {
  run_as_written()
  io.save("site.json", file_format.encode(triangle()))
  Stdin.after(1s, each("\txq", "\tx\x03", "\tx"))
  Signals.after(1100ms, :hup)
  _ = main()
  expect saved("site.json") == triangle_with_cut(0)
}

test "just looking makes no file" {
  run_as_written()
  Stdin.after(1s, "jl0q")
  expect main() == 0 and Fs.files.is_empty()
}

test "a diagram that can't be saved anywhere is printed" {
  run_as_written()
  io.save("site.json", file_format.encode(triangle()))
  Fs.free_bytes = 0
  Stdin.after(1s, "\tx")
  Stdin.after(2s, "q")
  expect main() == 1 and saved("site.json") == triangle()
  expect Stdout.out.contains("Not saved")
    and Stdout.out.contains(file_format.encode(triangle_with_cut(0)))
}

test "a file that another program has changed is kept, and so is this diagram" {
  run_as_written()
  io.save("site.json", file_format.encode(triangle()))
  io.save("unsaved-1.json", "an earlier rescue")
  Stdin.after(2s, "\tx")
  Stdin.after(3s, "q")
  code = run_beside(1s, () => {
    var (_, other) = storage.load("site.json")
    other.save("site.json", triangle_with_cut(1))
  })

  expect code == 1
  expect Stdout.out.contains("Not saved") and Log.lines.any(line => line.contains("unsaved-2.json"))
  expect saved("site.json") == triangle_with_cut(1)
    and saved("unsaved-2.json") == triangle_with_cut(0)
  expect Fs.files["unsaved-1.json"] == "an earlier rescue"
}

test "work that another program overwrites after its last save is rescued" {
  run_as_written()
  io.save("site.json", file_format.encode(triangle()))
  Stdin.after(1s, "\tx")
  Stdin.after(3s, "q")
  expect run_beside(2s, () => io.save("site.json", file_format.encode(triangle()))) == 1

  expect saved("site.json") == triangle() and saved("unsaved-1.json") == triangle_with_cut(0)
}

test "whatever is done to the file, and whenever, the work is rescued and the file left alone" {
  run_as_written()
  io.save("site.json", file_format.encode(triangle()))
  (later_keys, cut) = each(("j", 0), ("u\t\tx", 2))
  Stdin.after(2s, "\tx")
  Stdin.after(4s, later_keys)
  Stdin.after(6s, each("q", "\x03"))

  theirs: Text? = each(file_format.encode(triangle_with_cut(3)), "", none)
  code = run_beside(each(1s, 3s, 5s), () => {
    if theirs is some(text) { io.save("site.json", text) } else { io.remove("site.json") }
  })

  expect code == 1 and Log.lines.any(line => line.contains("it's in unsaved-1.json"))
  expect saved("unsaved-1.json") == triangle_with_cut(Size(cut))
  expect file_changes.snapshot("site.json").bytes == theirs.map(text => copy text.bytes)
}

test "someone who only looked has nothing to rescue" {
  run_as_written()
  io.save("site.json", file_format.encode(triangle()))
  Stdin.after(2s, "1\tq")
  expect run_beside(1s, () => io.remove("site.json")) == 0 and Fs.files.is_empty()
}

test "whatever the disk does, the work is saved, or the user is told where it is" {
  run_as_written()
  io.save("site.json", file_format.encode(triangle()))
  var state = load("site.json")
  is_taken = each(false, true)
  if is_taken {
    io.save("site.json", file_format.encode(triangle_with_cut(1)))
  }

  // One change is saved as the program runs, and another as it ends.
  told = simulate(() => {
    state.app.cable = 0
    state.app.toggle_cut()
    state.save("site.json") catch _ {}
    state.app.mend_all()
    state.app.cable = 2
    state.app.toggle_cut()
    state.save_or_rescue("site.json") catch failure { return Text("{failure.message}") }
    Text("")
  })

  Disk.restart(Sim.below(3))
  work = triangle_with_cut(2)
  if is_taken {
    expect saved("site.json") == triangle_with_cut(1)
  } else {
    expect [triangle(), triangle_with_cut(0), work].has(saved("site.json"))
  }

  if told.is_empty() {
    expect saved("site.json") == work
  } else if told.contains("it's in unsaved-1.json") {
    expect saved("unsaved-1.json") == work
  } else {
    expect told.contains("printed above") and Stdout.out.contains(file_format.encode(work))
  }
}

test "saving recovers from a save that replaced the file and then failed" {
  run_as_written()
  io.save("site.json", file_format.encode(triangle()))
  var (_, kept) = storage.load("site.json")
  Fs.syncs_before_failure = 1  // The file's own sync works, and its folder's doesn't.
  expect kept.save("site.json", triangle_with_cut(0)) fails io.Error { .. }
  expect saved("site.json") == triangle_with_cut(0)

  Fs.syncs_before_failure = none
  cable = each(0, 1)
  kept.save("site.json", triangle_with_cut(cable))
  expect saved("site.json") == triangle_with_cut(cable)
}

test "after a panic in the view, what's saved is what was shown" {
  run_as_written()
  io.save("site.json", file_format.encode(triangle()))
  Stdin.after(1s, "\t")
  Stdin.after(2s, "x")
  Stdin.after(3s, "0")
  Stdin.after(5s, "\x03")
  expect simulate(only: [:task_panic], () => main()) == 130

  // A panic may undo the Tab or the x, but nothing undoes a cut that has been shown.
  is_cut = Stdout.out.contains("·")  // Only a cut cable is dotted.
  expect saved("site.json") == if is_cut { triangle_with_cut(0) } else { triangle() }
}

test "of three copies that save at once, one succeeds and the others are told" {
  run_as_written()
  if each(true, false) { io.save("site.json", file_format.encode(triangle())) }
  copies = List.filled_by(3, _ => storage.load("site.json").1)
  outcomes = simulate(only: [], () => tasks.map_index(3, at => {
    var kept = copy copies[at]
    kept.save("site.json", triangle_with_cut(at)) catch io.Error { reason: :changed, .. } {
      return false
    }

    true
  }))

  expect outcomes.count(is_saved => is_saved) == 1
  expect outcomes.find(true) is some(at) and saved("site.json") == triangle_with_cut(at)
}

// Runs the program on a diagram, with each group of keys a second after the last.
fn run_with_keys(groups: [Str], drawn: diagram.Diagram = triangle()) {
  run_as_written()
  io.save("site.json", file_format.encode(drawn))
  for at, keys in groups { Stdin.after(1s * (at + 1), keys) }
  expect main() == 0
}

test "an undo and a redo are saved like any other change" {
  is_redone = each(false, true)
  run_with_keys(["\tx", "u", if is_redone { "U" } else { "j" }, "q"])
  expect saved("site.json") == if is_redone { triangle_with_cut(0) } else { triangle() }
}

test "w exports the lit diagram with its port list" {
  run_with_keys(["2w\r", "q"])
  expect Fs.files["site.txt"] == report.export(scene.Scene.new(triangle(), 20))
  expect Stdout.out.contains("Exported to site.txt.")
}

// These keys go to wards in the sample, and select wards:3 ↔ radiology:2.
const to_spare = "/wards\r\t\t\t"

test "a lock is still there when the file is opened again, and isn't in the export" {
  run_with_keys(["2{to_spare}L", "x", "X", "w\r", "q"], hospital())
  var locked = hospital()
  locked.set_locked(cable_in(locked, "wards", 3), true)
  expect saved("site.json") == locked
  expect Fs.files["site.txt"] == report.export(scene.Scene.new(hospital(), 20))

  Stdin.after(1s, "{to_spare}Lq")
  expect main() == 0 and saved("site.json") == hospital()
}

test "an export replaces a file only after y" {
  io.save("site.txt", "my notes")
  keys = each("y", "n2\r")
  run_with_keys(["w\r", keys, "q"])
  expect (Fs.files["site.txt"] == "my notes") == (keys != "y")
  expect Fs.files[if keys == "y" { "site.txt" } else { "site.txt2" }].contains("PORTS")
}

test "an export never replaces the diagram, or leaves the working folder" {
  run_with_keys(["w\x15{each("site.json", "../site.txt", "..", "")}\r", "yq"])
  expect Fs.files.size == 1 and saved("site.json") == triangle()
  expect Stdout.out.contains("Not exported")
}

test "an export doesn't take the name of a diagram that isn't saved yet" {
  run_as_written()
  Stdin.after(1s, "w\x15site.json\r")
  Stdin.after(2s, "score\rq")
  expect main() == 0 and saved("site.json").nodes.size == 1
  expect Stdout.out.contains("Not exported")
}

test "nor the name that a link to that diagram leads to" {
  run_as_written()
  file_details.make_symlink("real.json", "site.json")
  Stdin.after(1s, "w\x15real.json\r")
  Stdin.after(2s, "score\rq")
  expect main() == 0 and saved("real.json").nodes.size == 1
  expect Stdout.out.contains("Not exported")
}

test "a plan that's applied is saved, and so is its undo" {
  is_undone = each(false, true)
  run_with_keys(["2fy", if is_undone { "u" } else { "j" }, "q"], hospital())
  expect saved("site.json") == if is_undone { hospital() } else { repaired_hospital() }
}

fn whole_plan(drawn: diagram.Diagram) -> Text {
  plan_text.page(Plan.new(drawn, drawn.networks), "every network")
}

test "w writes the whole plan, however long, and changes nothing" {
  var closed = hospital()
  relabel(edit closed, "wards", 3, "none")
  drawn = each(closed, closets(30, 10))
  run_with_keys(["fw\r", "\x1b", "q"], drawn)
  expect Fs.files["site-repairs.txt"] == whole_plan(drawn) and saved("site.json") == drawn
  expect Stdout.out.contains("Exported to site-repairs.txt.")
}

test "a plan's file ends with the locked cables" {
  run_with_keys(["2{to_spare}L", "fw\r", "\x1b", "q"], hospital())
  locked = saved("site.json")
  page = plan_text.page(Plan.new(locked, locked.networks[1..2]), "network 20 Imaging")
  expect Fs.files["site-repairs.txt"] == page
  expect page.ends_with("\nLocked cables (1)\n  wards:3 ↔ radiology:2\n")
}

test "a plan replaces a file only after y, and that y doesn't apply it" {
  io.save("site-repairs.txt", "my notes")
  is_replaced = each(true, false)
  run_with_keys(["fw\r", if is_replaced { "y" } else { "n\x1b" }, "\x1b", "q"])
  expect Fs.files["site-repairs.txt"]
    == if is_replaced { whole_plan(triangle()) } else { "my notes" }
  expect saved("site.json") == triangle()
}

test "a plan is never written over the diagram, or outside the working folder" {
  run_with_keys(["fw\x15{each("site.json", "../site.txt", "")}\r", "\x1b", "q"])
  expect Fs.files.size == 1 and saved("site.json") == triangle()
  expect Stdout.out.contains("Not exported")
}

test "the plan is back after a write, whether that works, fails or is canceled" {
  run_with_keys(["fw", each("\r", "\rw\ry", "\x15site.json\r", "\x1b"), "y", "q"])
  expect saved("site.json").cables[2].allows(20)
}

test "once a plan is left, w exports the diagram again" {
  run_with_keys(["f", "\x1b", "w\r", "q"])
  expect Fs.files["site.txt"] == report.export(scene.Scene.new(triangle(), none))
}

test "exports are named after a diagram in another folder, and go in the working one" {
  run_as_written()
  io.make_folders("plans")
  io.save("plans/east.json", file_format.encode(hospital()))
  Env.arguments = ["plans/east.json"]

  // The y applies the plan, which shows that it's still open after the refusal.
  for at, keys in ["w\r", "fw\r", "w\x15\r", "y", "q"] { Stdin.after(1s * (at + 1), keys) }
  expect main() == 0 and Fs.files.size == 3
  expect Fs.files["east.txt"] == report.export(scene.Scene.new(hospital(), none))
  expect Fs.files["east-repairs.txt"] == whole_plan(hospital())
  expect Stdout.out.contains(
    "Not exported: Give just a file's name. It goes in the working folder."
  )
  expect saved("plans/east.json") == repaired_hospital()
}

test "the README's first run goes as shown" {
  groups = ["2", "\x1b[C\x1b[C\t\tx", "f", "w\r", "y", "w\r", "q"]
  var desk = Desk.new(hospital())
  screens = groups.map(keys => desk.press(keys))
  expect screens[0].contains("Network 20 Imaging, from pacs")
  expect screens[1].contains("Cut. Stranded from 20 Imaging: radiology, ct-scanner.")
  expect screens[2].contains("7 ports to change.") and screens[4].contains("Nobody is stranded.")

  run_with_keys(groups, hospital())
  expect Fs.files["site-repairs.txt"].starts_with("""
    7 ports to change.

    core-a:2 (riser A) goes from 10,30 to 10,20,30
      20 Imaging is for ct-scanner, if core-a:3 ↔ wards:1 is cut.
    """)
  expect Fs.files["site.txt"] == report.export(scene.Scene.new(saved("site.json"), 20))
}
