// Keeping changes.csv through restarts, power cuts and saves that fail.
import io
import random
import server/scenarios { CommandResult, read_file, run_command, wait, write_file }
import ../keyboard { end, enter, home, right }
import ../samples { plain_json, queue_json, sample_json }
import ./display {
  answers, look_at, press, quit, restart, screen, select_n2, select_r1, select_r2, shows,
  start_display, weave_to,
}
import ./folder {
  fail_changes, header, loom_writes, one_change, saved_record, three_rows, with_loom,
}

const may_count = "A restart may count the answer that wasn't saved"

test "an acknowledged change survives a power cut" with scenarios {
  with_loom(sample_json, three_rows, () => {
    display = start_display()
    display.type_text("{enter}y")
    expect shows(display, "1 changed")
    scenarios.power_loss()
    expect read_file("loom/changes.csv") == one_change

    loom_writes("row 4\n")
    again = start_display()
    again.type_text(home)
    expect shows(again, "1 changed, with 189 left over") and shows(again, "R1 red · 8,990 left")
  })
}

test "a long record is kept whole and in order, through a change, a restart and an undo"
    with scenarios {
  // A change on a walk is dated back, so the rows needn't rise.
  earlier = one_change + "2,B2,5\n1,B3,7\n".repeat(600)
  with_loom(sample_json, three_rows, () => {
    write_file("loom/changes.csv", earlier)
    display = start_display()
    display.type_text("{enter}y")
    expect shows(display, "1,202 changed, with 7,486 left over")
    scenarios.power_loss()
    expect read_file("loom/changes.csv") == "{earlier}3,R2,97\n"

    again = start_display()
    again.type_text("uy")
    expect shows(again, "1,201 changed") and shows(again, "◆ R2 red · 97 left")
    scenarios.power_loss()
    expect read_file("loom/changes.csv") == earlier
  })
}

test "one bobbin's change is taken back, and a later one keeps its row" with scenarios {
  with_loom(plain_json, "row 60\n", () => {
    var display = start_display()
    press(display, " ", "Under way")
    weave_to(display, 85)
    press(display, "ay", "2 changed")
    weave_to(display, 95)
    press(display, "{end}x", "◆ R3")
    expect not screen(display).contains("Take back")
    press(display, "{home}x", "R1 red · 400 left over at row 60")
    press(display, "y", "1 changed")
    for _ in 0..2 {
      expect read_file("loom/changes.csv") == "{header}60,R2,600\n"
      expect shows(display, "◆ R1 red · 50 left")
      expect shows(display, "1 can't be reached in time  R1")
      press(display, right, "◆ R2 red · 8,650 left")
      display = restart()
    }
  })
}

test "a damaged record of changes is left alone" with scenarios {
  with_loom(sample_json, three_rows, () => {
    write_file("loom/changes.csv", "{one_change}4,Z9,0\n")
    stderr = "bobbins: changes.csv: line 3 isn't valid for this job\n"
    expect run_command("loom") == CommandResult { exit_code: 1, stderr }
    expect read_file("loom/changes.csv") == "{one_change}4,Z9,0\n"
  })
}

test "a record that can't be read isn't taken for an empty one" with scenarios {
  with_loom(sample_json, three_rows, () => {
    write_file("loom/changes.csv", concat([one_change, [0xff]]))
    result = run_command("loom")
    expect result.exit_code == 1 and result.stderr.contains("changes.csv")
  })
}

test "a record that can't be read isn't saved over, and draws no warning" with scenarios {
  with_loom(queue_json(), "row 60\n", () => {
    display = start_display()
    scenarios.main_host().run_function(() => io.make_folders("loom/changes.csv"))
    press(display, "{enter}y", "Not saved: \"loom/changes.csv\"")
    expect not screen(display).contains(may_count)
  })
}

test "a change that can't be saved isn't counted, and can be tried again" with scenarios {
  with_loom(sample_json, three_rows, () => {
    display = start_display()
    scenarios.set_disk_fault(:full)
    display.type_text("{enter}y")
    expect shows(display, "Not saved")
    display.type_text("n")
    expect shows(display, "R1 red · 189 left ·") and read_file("loom/changes.csv") is none

    scenarios.set_disk_fault(:ok)
    display.type_text("{enter}y")
    expect shows(display, "1 changed") and read_file("loom/changes.csv") == one_change
  })
}

test "wherever a save fails, the record is whole and has all that the screen counted"
    with scenarios {
  operations = each(0..12)
  with_loom(sample_json, three_rows, () => {
    write_file("loom/changes.csv", one_change)
    display = start_display()
    scenarios.set_disk_fault(:error_after(operations), optional: true)
    display.type_text("{enter}y")
    is_counted = shows(display, "2 changed")
    expect is_counted or shows(display, "Not saved")
    is_warned = screen(display).contains(may_count)

    scenarios.power_loss()
    saved = read_file("loom/changes.csv")
    expect if saved == one_change {
      not is_counted
    } else {
      saved == "{one_change}3,R2,97\n" and (is_counted or is_warned)
    }
  })
}

test "a change that fails once to be saved counts just if it's tried again" with scenarios {
  (step, tries_again) = (each(0..12), each(false, true))
  with_loom(queue_json(), "row 60\n", () => {
    var display = start_display()
    fail_changes([step])
    display.type_text("{select_r1}{enter}y")
    wait(200ms)
    fail_changes([])
    if not screen(display).contains("Not saved") { return }

    press(display, if tries_again { "y" } else { "n" }, "quit")
    weave_to(display, 105)
    for _ in 0..2 {
      press(display, select_r1, if tries_again { "R1 red · 582 left" } else { "R1 red · 32 left" })
      expect screen(display).contains("can't be reached in time  R1") == not tries_again
      expect not screen(display).contains(may_count)
      expect saved_record() == header + if tries_again { "60,R1,450\n" } else { "" }
      display = restart()
    }
  })
}

test "a record that can't be put back draws a warning, until a save works" with scenarios {
  is_undo = each(false, true)
  with_loom(queue_json(), "row 60\n", () => {
    display = start_display()
    if is_undo { press(display, "{select_n2}{enter}y", "1 changed") }
    record = saved_record()

    // The new file is synced and takes the record's name, and then every sync fails.
    scenarios.set_disk_fault(:error_after(1))
    press(display, if is_undo { "uy" } else { "{select_r1}{enter}y" }, "Not saved")
    expect shows(display, may_count)
    press(display, "n", "quit")
    weave_to(display, 105)
    press(display, select_r1, "R1 red · 32 left")
    expect shows(display, may_count)

    scenarios.set_disk_fault(:ok)
    press(display, "{select_r2}{enter}y", if is_undo { "2 changed" } else { "1 changed" })
    expect not screen(display).contains(may_count)
    scenarios.power_loss()
    expect saved_record() == "{record}105,R2,1750\n"
  })
}

// `counted` is the record as it was when the screen last counted an answer.
test "whichever writes fail, a restart counts just what the screen did, unless it warned" (
  seed: u64,
) with scenarios {
  var rng = random.new(seed)
  with_loom(plain_json, "row 60\n", () => {
    var display = start_display(), counted = copy header
    for row in 61..73 {
      weave_to(display, row)
      was_warned = screen(display).contains(may_count)
      gaps = List.filled_by(rng.below(5), at => rng.below(if at == 0 { 7 } else { 4 }))
      fail_changes(gaps)
      keys = ["{enter}y", "{enter}y", "{enter}yy", " ay", "uy", "xy", "{home}xy"][rng.below(7)]
      if answers(display, keys) {
        counted = saved_record()
        expect counted.lines().size == 1 + look_at(display).change_count
        expect not screen(display).contains(may_count)
      }

      fail_changes([])
      is_warned = screen(display).contains(may_count)
      if gaps.size < 2 { expect was_warned or not is_warned }
      if not is_warned { expect saved_record() == counted }
      if rng.below(3) > 0 { continue }

      if rng.below(2) == 0 { quit(display) } else { scenarios.power_loss() }
      if is_warned { counted = saved_record() }
      display = start_display()
      expect saved_record() == counted
      expect counted.lines().size == 1 + look_at(display).change_count
    }
  })
}
