// Reading the job again with `r`.
import server/scenarios { read_file, remove_file, wait, write_file }
import ../keyboard { enter, escape, right }
import ../samples { porch, queue_json, stair }
import ./display { look_at, press, screen, select_n2, select_r1, shows, start_display }
import ./folder { deny, header, loom_writes, saved_record, with_loom }

test "carpets with no row woven can be swapped, which takes effect at r" with scenarios {
  with_loom(queue_json(), "row 100\n", () => {
    display = start_display()
    press(display, "{select_r1}c", "To fetch")
    before = screen(display)
    write_file("loom/job.json", queue_json([porch, stair]))
    wait(2s)
    expect screen(display) == before

    // Nor does r do anything during a question.
    press(display, "{enter}r", "Replaced with a full bobbin?")
    press(display, "n", "quit")
    expect screen(display) == before

    press(display, "r", "The job was taken at row 100.")
    expect shows(display, "Porch (2 of 3)")
    expect shows(display, "R1 red · 50 left · 25 rows · due in 24s, in Porch")
    press(display, select_n2, "N2 navy · 300 left · 30 rows · due in 29s, in Porch")
    expect shows(display, "2m30s  Porch · 1 red, 3 navy")
    expect shows(display, "5m00s  Stair · 1 red, 4 navy")
    expect read_file("loom/changes.csv") is none and read_file("loom/walk.json") is none
  })
}

test "a job that can't be taken is refused with its reason, until the next r" with scenarios {
  good = queue_json()
  (text, reason) = each(
    (queue_json([porch, stair]), "carpet 2 has woven rows, so its pattern can't change."),
    (good.replace(`"repeats": 100`, `"repeats": 101`), "carpet 1 can't be longer, since the next"),
    (good.replace(`"repeats": 50`, `"repeats": 1`), "carpet 2 would be shorter than what's woven"),
    (queue_json([]), "carpet 2 has woven rows, so it can't be dropped."),
    (good.replace(`"hidden_use": 2`, `"hidden_use": 3`), "`loom` differs"),
    (good.replace(`"carries": 3`, `"carries": 4`), "`attendant` differs"),
    (good.replace("1050", "1051"), "`colors` differs"),
    (good.replace(`"NN"`, `"NX"`), "carpet 3: pattern row 1, column 2"),
    (copy good[..good.size / 2], "must be JSON, but ends too soon"),
    ("", "\"loom/job.json\": no such file"),
  )

  with_loom(good, "row 106\n", () => {
    display = start_display()
    if text.is_empty() { remove_file("loom/job.json") } else { write_file("loom/job.json", text) }
    press(display, "r", "The job was refused: {reason}")
    write_file("loom/job.json", good.replace(`"repeats": 50`, `"repeats": 2`))
    display.type_text("c {right}{select_r1}")
    wait(1m)
    expect shows(display, reason) and shows(display, "106 of 400 rows woven · Stair (2 of 3)")
    expect shows(display, "R1 red · 22 left · 5 rows")

    press(display, escape, "set off")
    press(display, "r", "106 of 256 rows woven · Porch (3 of 3)")
    expect shows(display, "R1 red · 22 left · 11 rows") and not screen(display).contains("refused")
  })
}

test "a job with several faults is refused for the first of them" with scenarios {
  swapped = queue_json([porch, stair])
  other_colors = swapped.replace(`1000, "lengths": [1050`, `900, "lengths": [1050`)
  other_attendant = other_colors.replace(`"carries": 3`, `"carries": 2`)
  other_loom = other_attendant.replace(`"hidden_use": 2`, `"hidden_use": 3`)
  with_loom(queue_json(), "row 106\n", () => {
    display = start_display()
    for (text, reason) in [
      (other_loom, "`loom` differs"),
      (other_attendant, "`attendant` differs"),
      (other_colors, "`colors` differs"),
      (swapped, "carpet 2 has woven rows"),
    ] {
      write_file("loom/job.json", text)
      press(display, "r", "The job was refused: {reason}")
    }

    remove_file("loom/woven.log")
    write_file("loom/job.json", queue_json().replace(`"RN"`, `"RX"`))
    press(display, "r", "The job was refused: carpet 1: pattern row 1, column 2")
  })
}

test "a queue can be put in after the loom has woven past the end" with scenarios {
  with_loom(queue_json([]), "row 100\n", () => {
    display = start_display()
    expect shows(display, "FINISHED") and shows(display, "■ N · ·") and shows(display, "■ R ◆ ·")
    expect shows(display, "R1 red · 50 left · lasts")
    loom_writes("row 106\n")
    expect shows(display, "past the end")
    press(display, select_n2, "N2 navy · 240 left")
    press(display, "{select_r1}{enter}y", "1 changed")

    write_file("loom/job.json", queue_json())
    press(display, "r", "Stair (2 of 3) · repeat 3")
    expect not screen(display).contains("past the end")
    press(display, select_n2, "N2 navy · 288 left")
    press(display, select_r1, "R1 red · 1,000 left")
    expect saved_record() == "{header}106,R1,0\n"
  })
}

test "rows that are woven while r waits for its disk count as woven" with scenarios {
  with_loom(queue_json(), "row 100\n", () => {
    display = start_display()
    write_file("loom/job.json", queue_json([porch, stair]))
    scenarios.set_disk_fault(:stalled("loom"))
    display.type_text("r")
    wait(6s)
    loom_writes("row 106\n")
    scenarios.set_disk_fault(:ok)
    expect shows(display, "refused: carpet 2 has woven rows")
    expect shows(display, "106 of 400 rows woven · Stair (2 of 3)")
  })
}

test "a job is refused while the log is away, and taken once it's back" with scenarios {
  with_loom(queue_json(), "row 95\n", () => {
    display = start_display()
    remove_file("loom/woven.log")
    write_file("loom/job.json", queue_json([porch, stair]))
    press(display, "r", "The job was refused: the log can't be read")
    press(display, select_r1, "R1 red · 100 left · 16 rows · due in 15s, in Stair")

    write_file("loom/woven.log", "row 95\n")
    press(display, "r", "The job was taken at row 95.")
    expect shows(display, "R1 red · 100 left · 30 rows · due in 29s, in Porch")
  })
}

test "a job is taken though the log has a bad line, and the warning stays" with scenarios {
  with_loom(queue_json(), "row 95\nrow: 96\n", () => {
    display = start_display()
    write_file("loom/job.json", queue_json([porch, stair]))
    press(display, "r", "The job was taken at row 95.")
    expect shows(display, "Line 2 of the log makes no sense.")
    press(display, select_r1, "R1 red · 100 left · 30 rows · due in 29s, in Porch")
  })
}

test "a carpet that's begun while the log can't be read isn't moved" with scenarios {
  keys = each("", " ")
  with_loom(queue_json(), "row 95\n", () => {
    display = start_display()
    press(display, keys, "quit")
    wait(200ms)
    before = look_at(display)
    deny(["loom/woven.log"])
    loom_writes("row 106\n")
    write_file("loom/job.json", queue_json([porch, stair]))
    press(display, "r", "The job was refused: the log can't be read")
    expect look_at(display) == before and before.walk.is_empty() == keys.is_empty()

    deny([])
    press(display, "r", "refused: carpet 2 has woven rows")
    expect shows(display, "106 of 400 rows woven · Stair (2 of 3)")
  })
}
