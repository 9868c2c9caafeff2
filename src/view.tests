// Getting around: the cursor, the selection, the lit network and the pages.
import ./desk { Desk, back_tab, clear, escape, screen_after }
import ./diagram { Spot }
import ./samples { hospital, triangle }

test "Tab goes through a node's cables, and back to the node" {
  expect screen_after("\t").contains("core:1 ↔ east:1  1G  active")
  expect screen_after("\t\t").contains("east:2 allows 10,20.   west:2 allows 10.")
  expect screen_after(back_tab).contains("east:3 ↔ pump:1")
  expect screen_after(each("\t\t\t\t", "\t" + escape)) == screen_after("")
  expect screen_after("jl\t").contains("Put the cursor on a switch or a device first.")
}

test "a digit or a bracket lights one network" {
  expect screen_after(each("1", "]", "[[")).contains("Network 10, from core")
  expect screen_after(each("10", "]]]", "3 ")) == screen_after("")
  expect screen_after("3").contains("The list has no network at 3.")
}

test "the sheet scrolls with the cursor, as far as its edge" {
  var desk = Desk.new(triangle())
  expect desk.press("l".repeat(105)).contains("▛")
    and desk.app.cursor == Spot { column: 99, row: 0 }
  expect desk.press("h".repeat(105)) == screen_after("")
}

test "a screen of any size can be drawn" (columns: u8, rows: u8) {
  var desk = Desk.new(triangle(), (Int(columns), Int(rows) / 4))
  expect desk.press("2\t") succeeds
}

test "the port list and the help are pages that scroll" {
  var desk = Desk.new(triangle())
  expect desk.press("p").contains("NETWORK 20, from core")
  expect desk.press("\x1b[F").contains("west     2         10      1G     idle    east:2  10,20")
  expect desk.press("\x1b[C").contains("2         10") and not desk.press("").contains("west     2")
  expect desk.press("q") == screen_after("") and not desk.session.has_quit()
  expect desk.press("?").contains("place a switch, or a device")
}

test "a node is found by part of its name" {
  expect screen_after("/ST\r").contains("west  switch")
  expect screen_after("/st\r/st\r") == screen_after("")
  expect screen_after("/icu\r").contains("No name has icu in it.")
}

test "a whole name always finds its own node, and anything else goes on to the next match" {
  var desk = Desk.new(hospital())
  desk.press("e{clear}icu-desk\r")
  for _ in 0..2 { expect desk.press("/icu\r").contains("icu  switch") }
  expect desk.press("/ICU\r").contains("icu-desk  device")
  expect desk.press("/ICU\r").contains("icu  switch")
}

test "the keys' hints and the help fit in 80 columns" {
  hints = screen_after(each("", "jl", "\tx\t", "\tx" + escape)).trim_end().cut_last('\n').1
  expect hints is some(line) and line.contains("] light") and line.ends_with("q quit")
  expect help_text.lines().all(line => tui.display_width(line) <= 74)
}
