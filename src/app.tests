import ./job { Job }
import ./samples { sample_job }

fn App.hear(edit self, lines: Str, now: Duration = 0s) {
  var log = copy @log
  log.push(lines)
  @follow(log, now)
}

fn sample_app() -> App { App.new(Rack.new(sample_job())) }

test "a stopped loom uses no yarn, and its silence is no worry" {
  var app = sample_app()
  app.hear("row 3\nstop\n")
  before = app.forecast
  app.hear("", 9h)
  expect app.forecast == before and before.outlooks[0].left == 189
  expect app.warning(9h) is none
  app.hear("start\n", 10h)
  expect app.forecast == before and app.warning(10h + 30s) is none
}

test "a running loom that logs nothing for three rows is a worry" {
  var app = sample_app()
  app.hear("row 3\n", 5s)
  app.hear("row 3\n", 20s)
  expect app.warning(35s) is none and app.warning(36s) == :quiet_for(31s)
  app.hear("row 4\n", 40s)
  expect app.warning(40s) is none
}

test "a log that goes back, is garbled or can't be read is a worry until it recovers" {
  var app = sample_app()
  app.hear("row 5\nrow 2\n")
  expect app.warning(0s) == :log_behind(2) and app.rack.woven == 5
  app.hear("rwo 6\n")
  expect app.warning(0s) == :bad_line(3)
  app.lose_log("gone")
  expect app.warning(0s) == :unreadable_log("gone")
  app.hear("row 7\n")
  expect app.warning(0s) is none
}

test "a finished carpet is no worry, unless the loom weaves on" {
  var app = App.new(Rack.new(Job { ..sample_job(), repeats: 2 }))
  app.hear("row 6\n")
  expect app.is_finished() and app.warning(1h) is none
  app.hear("row 7\n", 1h)
  expect app.warning(1h) == :past_the_end
}
