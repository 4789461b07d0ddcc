// A Session runs the view with no terminal.
import ./job { Job }
import ./rack { Rack }
import ./samples { sample_job }

data Display { state: App, session: ui.Session }

fn Display.new(take job: Job, log: Str = "", size: (Int, Int) = (80, 24)) -> Display {
  var display = Display { state: App.new(Rack.new(job)), session: ui.Session.new(size) }
  display.hear(log)
  display
}

fn Display.hear(edit self, lines: Str) {
  var log = copy @state.log
  log.push(lines)
  @state.follow(log, 0s)
}

// Returns the screen after these keys are typed.
fn Display.press(edit self, keys: Str = "") -> Text {
  @session.send_keys(keys)
  @session.render((edit provider) => with ui.View = edit provider { show(edit @state) }).text()
}

test "the top line says what the loom is doing" {
  var display = Display.new(Job { ..sample_job(), repeats: 400 }, "row 7\n")
  expect display.press().starts_with(" WEAVING  7 of 1,200 rows woven · repeat 3")
  display.hear("stop\n")
  expect display.press().contains("STOPPED  7 of 1,200 rows woven · repeat 3 · times count from")
  display.hear("row 1200\n")
  expect display.press().starts_with(" FINISHED  1,200 of 1,200 rows woven")
}
