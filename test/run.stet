// Types into the built program, PROGRAM, on a terminal of its own, and checks what it draws.
//
// It plays the longest week that there is, with the notebook as full of readings as it can be.
// Then it plays another, and moves one pot as often as it can be moved.
import exec
import net
import settings
import tasks
import extra/tui

const mornings: List<Text> = ["Tue 07:00", "Wed 07:00", "Thu 07:00", "Fri 07:00", "Sat 07:00"]

// Plays the program's output on `screen`, which is a terminal emulator, until that shows `text`.
fn wait_for(terminal: net.Conn, edit screen: tui.Pane, text: Str) {
  // The steam keeps the output coming, so a limit on each wait isn't enough.
  deadline = Clock.monotonic() + 30s
  while not screen.frame(0).text().contains(text) {
    if Clock.monotonic() > deadline { panic("it didn't show {text}, but {screen.frame(0).text()}") }
    output = tasks.limit_waits(10s, () => terminal.next()) catch _ { none }
    _ = screen.push(output else panic("it didn't show {text}, but {screen.frame(0).text()}"))
  }
}

// `play` takes over a step from the hut, at 08:05 on Monday, and goes on until the feast.
fn play_a_week<E>(play: fn(net.Conn, edit tui.Pane) fails E) {
  program = settings.program("PROGRAM") else panic("PROGRAM isn't set")
  options = exec.Start {
    input: :terminal,
    output: :terminal,
    rows: 24,
    columns: 80,
    input_permit: exec.any_input(),
  }

  :started(child) = exec.start(program, options) else panic("it didn't start")
  terminal = Exec.stream(child, :input) else panic("it has no terminal")
  var screen = tui.Pane.new(80, 24, 0)
  wait_for(terminal, edit screen, "BREAD IN THE GROUND")
  terminal.add(" ".bytes)
  wait_for(terminal, edit screen, "Mon 08:00")
  terminal.add("k".bytes)
  wait_for(terminal, edit screen, "Mon 08:05")
  play(terminal, edit screen)
  wait_for(terminal, edit screen, "THE FEAST")
  terminal.add("n".bytes)
  wait_for(terminal, edit screen, "n close")
  last_note = copy screen.frame(0).text().lines()[22]
  if not (last_note.starts_with("Sat ") and last_note.contains(" 18:00 ")) {
    panic("the notebook didn't open at its end, but at {last_note}")
  }

  terminal.add("nq".bytes)

  // Read to the end, since it can't end while the terminal's buffer is full.
  while tasks.limit_waits(10s, () => terminal.next()) is not none {}
  if not exec.wait_for_end(child) is :exited(0) { panic("it didn't end cleanly") }
}

fn probe_all_week(terminal: net.Conn, edit screen: tui.Pane) {
  for next_morning in mornings {
    terminal.add("p".repeat(84).bytes)
    wait_for(terminal, edit screen, " 21:0")
    terminal.add("z".bytes)
    wait_for(terminal, edit screen, next_morning)
  }

  terminal.add("p".repeat(66).bytes)
}

// A move takes 25 minutes, and its burial has to begin before dark.
fn move_a_pot_all_week(terminal: net.Conn, edit screen: tui.Pane) {
  terminal.add("b".bytes)
  for day, next_morning in mornings {
    terminal.add("{"ub".repeat(if day == 0 { 30 } else { 33 })}z".bytes)
    wait_for(terminal, edit screen, next_morning)
    terminal.add("k".bytes)
  }

  terminal.add("{"ub".repeat(25)}uw".bytes)
  wait_for(terminal, edit screen, "in 188 burials")
  terminal.add("x".bytes)
}

fn main() {
  play_a_week(probe_all_week)
  play_a_week(move_a_pot_all_week)
}
