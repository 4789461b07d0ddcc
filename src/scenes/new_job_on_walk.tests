// Reading the job again while a walk is under way.
import server/scenarios { read_file, write_file }
import ../keyboard { down, enter, escape, left, page_down, right, up }
import ../samples { porch, queue_json, stair }
import ./display {
  look_at, press, restart, screen, select_n2, select_r1, select_r2, shows, start_display, with_walk,
}
import ./folder { header, loom_writes, saved_record, with_loom }

const whole_walk = "Under way, back in 29s  R1 N2 N1"

test "a carpet that's added during a walk is planned for at once, and the walk goes on"
    with scenarios {
  landing = `{"name": "Landing", "pattern": ["RR"], "repeats": 100}`
  with_walk(65, first => {
    write_file("loom/job.json", queue_json([stair, porch, landing]))
    press(first, "r", "The job was taken at row 65.")
    var display = first
    for _ in 0..2 {
      expect shows(display, "65 of 500 rows woven · Hall (1 of 4)")
      expect look_at(display).walk == whole_walk
      expect shows(display, "Rounds (1)") and shows(display, "14s  R2")
      press(display, select_r2, "R2 red · 1,870 left · 335 rows · due in 5m34s, in Landing")
      press(display, "c{page_down}", "7m15s  Landing · 3 red, 4 navy")
      display = restart()
      expect not screen(display).contains("The job was")
    }
  })
}

test "a walk's changes are counted through the queue that was taken during it" with scenarios {
  with_walk(65, display => {
    write_file("loom/job.json", queue_json([porch, stair]))
    press(display, "r", "The job was taken at row 65.")
    press(display, select_r1, "R1 red · 400 left · 60 rows · due in 59s, in Porch")
    press(display, select_n2, "N2 navy · 650 left · 65 rows · due in 1m04s, in Porch")
    expect look_at(display).walk == whole_walk and not screen(display).contains("can't be")

    loom_writes("row 94\n")
    expect shows(display, "94 of 400")
    press(display, "ay", "3 changed")
    expect saved_record() == "{header}60,R1,450\n60,N2,700\n60,N1,1380\n"
    press(display, select_n2, "N2 navy · 660 left · 66 rows")
    expect look_at(display).walk.is_empty()
  })
}

test "what's left of a walk goes on with another queue, and the record stays" with scenarios {
  with_walk(72, display => {
    press(display, "{select_r1}{enter}{up}{right}y", "1 changed")
    expect saved_record() == "{header}71,R1,340\n"
    write_file("loom/job.json", queue_json([porch, stair]))
    press(display, "r", "The job was taken at row 72.")
    expect look_at(display).walk == "Under way, back in 22s  N2 N1"
    press(display, select_r1, "R1 red · 990 left · 267 rows · due in 4m26s, in Stair")
    expect saved_record() == "{header}71,R1,340\n"
  })
}

test "bobbins that now last stay on the walk, until it's called off" with scenarios {
  has_restarted = each(false, true)
  with_walk(65, first => {
    write_file("loom/job.json", queue_json([]))
    press(first, "r", "The job was taken at row 65.")
    display = if has_restarted { restart() } else { first }
    for (keys, name) in [(select_r1, "R1"), (right, "R2"), (down, "N2"), (left, "N1")] {
      press(display, keys, "◆ {name}")
      expect screen(display).contains("lasts to the end")
    }

    expect look_at(display).walk == whole_walk
    press(display, escape, "set off")
    expect look_at(display).walk.is_empty() and shows(display, "There's no round to walk.")
  })
}

test "a job that's refused leaves the walk as it was" with scenarios {
  good = queue_json()
  (text, reason) = each(
    (
      good.replace(`"repeats": 100`, `"repeats": 64`),
      "carpet 1 would be shorter than what's woven",
    ),
    (good.replace(`"hidden_use": 2`, `"hidden_use": 3`), "`loom` differs"),
    (copy good[..good.size / 2], "must be JSON, but ends too soon"),
  )

  with_walk(65, display => {
    write_file("loom/job.json", text)
    press(display, "r", "The job was refused: {reason}")
    press(display, select_r1, "R1 red · 400 left · 46 rows · due in 45s, in Stair")
    expect look_at(display).walk == whole_walk
  })
}

test "during a walk, r writes only the carpets, and does nothing in a question" with scenarios {
  with_walk(65, display => {
    saved_walk = read_file("loom/walk.json")
    write_file("loom/job.json", queue_json([]))
    press(display, "ar", "Replaced with a full bobbin?")
    press(display, "n", "quit")
    expect shows(display, "65 of 400") and not screen(display).contains("The job was")

    // A save of the same text would fail, and so show too.
    scenarios.set_disk_fault(:full, optional: true)
    press(display, "r", "65 of 100")
    expect screen(display).count("saved") == 1 and shows(display, "carpets weren't saved")
    expect read_file("loom/walk.json") == saved_walk and read_file("loom/changes.csv") is none
  })
}

test "a bobbin is flagged just if a new queue uses it up before its own time on the walk"
    with scenarios {
  // N1's time is 21 seconds. With Porch from row 62, it's due 20 or 21 seconds after setting off.
  (length, is_late) = each(("320", true), ("330", false))
  keys_to_acknowledge = each("", "{select_r1}{enter}y", "{select_n2}{enter}y")
  job = queue_json([stair, porch]).replace("1500", length)
  rush =
    queue_json([porch, stair]).replace("1500", length).replace(`"repeats": 100`, `"repeats": 62`)
  with_loom(job, "row 60\n", () => {
    var display = start_display()
    press(display, " ", "Under way, back in 34s  R1 N1 N2")
    loom_writes("row 62\n")
    expect shows(display, "62 of 400")
    write_file("loom/job.json", rush)
    press(display, "{keys_to_acknowledge}r", "The job was taken at row 62.")
    walk = look_at(display).walk
    expect walk.contains("back in 32s") and walk.contains("N1")
    for _ in 0..2 {
      expect screen(display).contains("can't be") == is_late
      expect screen(display).contains("! 1 can't be reached in time  N1 (18s)") == is_late
      display = restart()
      expect look_at(display).walk == walk
    }

    write_file("loom/job.json", job)
    press(display, "r", "62 of 400")
    expect not screen(display).contains("can't be") and look_at(display).walk == walk
  })
}
