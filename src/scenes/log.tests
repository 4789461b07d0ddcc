// Following the loom's log, and warning when it can't be trusted.
import server/scenarios { read_file, remove_file, wait, write_file }
import ../keyboard { end, enter }
import ../samples { queue_json, sample_json }
import ./display { quit, screen, shows, start_display }
import ./folder { header, loom_writes, one_change, three_rows, with_loom }

test "the screen follows the log as it grows" with scenarios {
  with_loom(sample_json, three_rows, () => {
    display = start_display()
    expect shows(display, "WEAVING  3 rows woven")
    loom_writes("row 4\nrow 1")
    expect shows(display, " 4 rows woven")
    loom_writes("2\nstop\n")
    expect shows(display, "STOPPED  12 rows woven")
    quit(display)
  })
}

test "a log that's removed, replaced or silent is noticed" with scenarios {
  with_loom(sample_json, three_rows, () => {
    display = start_display()
    remove_file("loom/woven.log")
    expect shows(display, "Can't read the log")
    write_file("loom/woven.log", "row 2\n")
    expect shows(display, "gone back to row 2") and shows(display, " 3 rows woven")
    loom_writes("row 9\n")
    expect shows(display, " 9 rows woven") and not screen(display).contains("The forecast may")
    wait(31s)
    expect shows(display, "No row has been logged for 3")
  })
}

test "a stopped loom's silence is only a worry if its log has begun another line" with scenarios {
  (ending, is_worry) = each(("  ", false), ("sta", true))
  with_loom(queue_json(), "row 60\nstop\n{ending}", () => {
    display = start_display()
    wait(14s)
    expect shows(display, "STOPPED  60 of 400")
    expect screen(display).contains("The forecast may") == is_worry
    expect screen(display).contains("No row has been logged") == is_worry
  })
}

test "a disk that hangs is warned of, and doesn't freeze the screen" with scenarios {
  (last_line, recovers) = each(("", true), ("stop\n", true), ("", false))
  with_loom(sample_json, three_rows, () => {
    loom_writes(last_line)
    display = start_display()
    scenarios.set_disk_fault(:stalled("loom"))
    wait(3s)
    expect shows(display, "Can't read the log")
    display.type_text(end)
    expect shows(display, "◆ R3")

    if recovers {
      scenarios.set_disk_fault(:ok)
      loom_writes("row 9\n")
      expect shows(display, " 9 rows woven") and not screen(display).contains("The forecast may")
    }

    quit(display)
  })
}

test "the log is still followed while a question is open" with scenarios {
  with_loom(sample_json, three_rows, () => {
    display = start_display()
    display.type_text(enter)
    expect shows(display, "Replaced with a full bobbin?")
    loom_writes("row 29\n")
    expect shows(display, "1 can't be reached in time  R1")
    display.type_text("y")
    expect shows(display, "1 changed") and read_file("loom/changes.csv") == one_change
  })
}

test "changes from a longer log than this one draw a warning" with scenarios {
  with_loom(sample_json, three_rows, () => {
    write_file("loom/changes.csv", "{header}500,R1,0\n")
    expect shows(start_display(), "gone back to row 3")
  })
}
