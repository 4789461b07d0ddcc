// Rounds that are walked and acknowledged, from the screen to changes.csv.
import server/scenarios { read_file }
import ../keyboard { enter, escape, right }
import ../samples { queue_json }
import ./display {
  look_at, press, restart, screen, select_r1, shows, start_display, weave_to, with_walk,
}
import ./folder { header, loom_writes, saved_record, with_loom }

test "a walk spans a join, and its change is counted through the queue" with scenarios {
  with_loom(queue_json(), "row 90\n", () => {
    var display = start_display()
    press(display, " ", "Under way")
    expect look_at(display).bobbins.has("R1")
    loom_writes("row 106\n")
    expect shows(display, "106 of 400") and shows(display, "Under way")
    press(display, enter + right.repeat(5) + "y", "1 changed")
    for _ in 0..2 {
      expect saved_record() == "{header}95,R1,100\n"
      press(display, select_r1, "R1 red · 922 left · 269 rows · due in 4m28s, in Porch")
      press(display, "c", "2m24s  Stair · no bobbins")
      expect shows(display, "4m54s  Porch · 1 red, 4 navy")
      display = restart()
    }
  })
}

test "Esc closes a question, and a second Esc calls off the walk without one" with scenarios {
  with_walk(94, display => {
    press(display, "a", "At row 60, 34s ago")
    press(display, escape, "call off")
    expect look_at(display).bobbins.has("R1") and not screen(display).contains("At row")
    press(display, escape, "set off")
    expect look_at(display).walk.is_empty()
    press(display, select_r1 + enter, "R1 red · 110 left over at row 94")
    expect read_file("loom/changes.csv") is none
  })
}

test "an urgent round takes off no bobbin that's due in 11 hours" with scenarios {
  var lengths = List.filled(64, 60_000)
  for (column, length) in [(7, 144), (8, 137), (9, 89), (11, 83), (15, 135), (19, 100)] {
    lengths[column - 1] = length
  }

  for (column, length) in [(39, 115), (41, 106), (42, 134), (53, 104), (28, 40_000), (50, 45_000)] {
    lengths[column - 1] = length
  }

  job = """
    \{
      "loom": \{"row_ms": 1000, "shown_use": 1, "hidden_use": 1},
      "attendant": \{"step_ms": 250, "change_ms": 10000, "carries": 12},
      "colors": [\{"letter": "R", "name": "red", "rgb": [9, 0, 0], "full": 60000, "lengths": {lengths}}],
      "pattern": ["{"R".repeat(64)}"],
      "repeats": 50000
    }
    """

  with_loom(job, "row 0\n", () => {
    display = start_display()
    expect not screen(display).contains("can't be")
    press(display, " ", "Under way")
    weave_to(display, 170)
    press(display, "ay", " changed, with")
    expect not saved_record().contains("R28") and not saved_record().contains("R50")
    expect look_at(display).change_count == 10
  })
}
