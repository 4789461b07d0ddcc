// Starts the display on a simulated terminal, types into it and reads its screen.
import extra/tui
import server/scenarios { HostProcess, becomes_true, start_command, wait }
import ../keyboard { down, end, home, up }
import ../samples { queue_json }
import ./folder { folder_contents, loom_writes, with_loom }

// These are for the rack of `queue_json`, wherever the selection is.
pub const select_r1 = "{up}{home}"
pub const select_r2 = "{up}{end}"
pub const select_n2 = "{down}{end}"

pub fn start_display() -> HostProcess {
  display = start_command("loom", has_terminal: true)
  expect shows(display, "rows woven")
  display
}

pub fn restart() -> HostProcess {
  scenarios.power_loss()
  start_display()
}

// Returns what the display says as it refuses to start.
pub fn refused_start() -> Text {
  before = folder_contents()
  display = start_command("loom", has_terminal: true)
  expect display.wait_for_exit(1s) == 1 and folder_contents() == before
  display.stderr().trim()
}

pub fn quit(display: HostProcess) {
  display.type_text("q")
  expect display.wait_for_exit(1s) == 0
}

pub fn screen(display: HostProcess) -> Text {
  var pane = tui.Pane.new(80, 24, 0)
  _ = pane.push(display.terminal_output().bytes)
  pane.frame(0).text()
}

pub fn shows(display: HostProcess, text: Str) -> Bool {
  becomes_true(2s, () => screen(display).contains(text))
}

// What the screen says of the walk, and of the record.
pub data Seen { walk: Text, bobbins: List<Text>, change_count: Int }

pub fn look_at(display: HostProcess) -> Seen {
  text = screen(display)
  walk = text.lines().first_where(line => line.contains("Under way")) else ""
  count = text.cut_text("Rack · ").1?.cut(' ').0 else "0"
  Seen {
    walk: walk.trim(),
    bobbins: walk.words().filter(word => word.starts_with("R")).map(word => copy word),
    change_count: count.to_int() else panic("the title begins with a count"),
  }
}

pub fn press(display: HostProcess, keys: Str, expected: Str) {
  display.type_text(keys)
  expect shows(display, expected)
}

// Returns whether the screen counted the answer. If it didn't, the question is declined.
pub fn answers(display: HostProcess, keys: Str) -> Bool {
  before = look_at(display).change_count
  display.type_text(keys)
  wait(200ms)
  if screen(display).contains("Not saved") { press(display, "n", "quit") }
  look_at(display).change_count != before
}

pub fn weave_to(display: HostProcess, row: Int) {
  loom_writes("row {row}\n")
  expect becomes_true(2s, () => screen(display).words().get(1) == "{row}")
}

// The attendant set off at row 60, and the loom has woven on to `row`.
pub fn with_walk(row: Int, scene: fn(HostProcess)) {
  with_loom(queue_json(), "row 60\n", () => {
    display = start_display()
    press(display, " ", "Under way, back in 34s  R1 N2 N1")
    loom_writes("row {row}\n")
    expect shows(display, "{row} of 400 rows woven")
    scene(display)
  })
}
