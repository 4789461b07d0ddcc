// Sharing changes.csv with a person, or with another display.
import io
import random
import sim
import server/scenarios { read_file, remove_file, start_command, wait, write_file }
import ../keyboard { enter, right }
import ../samples { queue_json, sample_json }
import ./display {
  answers, look_at, press, quit, screen, select_n2, select_r1, select_r2, shows, start_display,
}
import ./folder { folder_contents, header, saved_record, three_rows, with_loom }

const changed_elsewhere = "Not saved: changes.csv was changed elsewhere."

// The first display's lock stays with the folder that's moved away.
fn put_back_a_copy() {
  files = folder_contents()
  scenarios.main_host().run_function(() => io.rename("loom", "old"))
  for (path, bytes) in files { write_file(path, bytes) }
}

test "a second display is kept out of the folder" with scenarios {
  with_loom(sample_json, three_rows, () => {
    _ = start_display()
    second = start_command("loom", has_terminal: true)
    expect second.wait_for_exit(1s) == 1
    expect (second.stderr() + second.terminal_output()).contains("another display")
  })
}

test "a display doesn't save over another's change in a copy of its folder" with scenarios {
  with_loom(queue_json(), "row 60\n", () => {
    first = start_display()
    put_back_a_copy()
    press(start_display(), "{right}{enter}y", "1 changed")
    press(first, "{select_r1}{enter}y", "Not saved")
    expect saved_record() == "{header}60,R2,1880\n"
    expect shows(first, changed_elsewhere) and shows(first, "A restart will read it.")
    press(first, "n", "◆ R1 red · 450 left")
  })
}

test "a line that's added to the record by hand is kept, and a restart reads it" with scenarios {
  with_loom(queue_json(), "row 60\n", () => {
    var display = start_display()
    press(display, "{select_r1}{enter}y", "1 changed")
    edited = "{saved_record()}55,N2,750\n"
    write_file("loom/changes.csv", edited)
    press(display, "{select_r2}{enter}y", "Not saved")
    expect saved_record() == edited and edited == "{header}60,R1,450\n55,N2,750\n"
    press(display, "n", "◆ R2 red · 1,880 left")
    quit(display)

    display = start_display()
    press(display, select_n2, "N2 navy · 950 left")
    press(display, "{select_r2}{enter}y", "3 changed")
    expect saved_record() == "{edited}60,R2,1880\n"
  })
}

test "a record that's removed is written afresh" with scenarios {
  with_loom(queue_json(), "row 60\n", () => {
    display = start_display()
    press(display, "{select_r1}{enter}y", "1 changed")
    remove_file("loom/changes.csv")
    press(display, "{select_r2}{enter}y", "2 changed")
    expect saved_record() == "{header}60,R1,450\n60,R2,1880\n"
  })
}

// `known` has the record as each display last read or wrote it.
test "whoever else writes the record, a display only saves over what it knows" (seed: u64)
    with scenarios {
  var rng = random.new(seed)
  with_loom(queue_json(), "row 60\n", () => {
    if rng.below(2) == 0 {
      write_file("loom/changes.csv", "row,bobbin,leftover\r\n\r\n5,N1,7")
    }

    first = start_display()
    put_back_a_copy()
    displays = [first, start_display()]
    var known = List.filled(2, read_file("loom/changes.csv"))
    for _ in 0..10 {
      who = rng.below(2)
      match rng.below(12) {
        0 => write_file("loom/changes.csv", "{saved_record()}55,N2,750\n")
        1 => write_file("loom/changes.csv", saved_record().replace("60,", "59,"))
        2 => write_file("loom/changes.csv", saved_record().first_bytes(rng.below(30)))
        3 | 4 => remove_file("loom/changes.csv")
        5 | 6 => if known[who] is some(text) { write_file("loom/changes.csv", text) }
        else => {}
      }

      before = read_file("loom/changes.csv")
      is_undo = look_at(displays[who]).change_count > 0 and rng.below(3) == 0
      is_counted = answers(displays[who], if is_undo { "uy" } else { "{enter}y" })
      expect is_counted == (before is none or before == known[who])
      if is_counted {
        known[who] = saved_record()
        expect saved_record().lines().size == 1 + look_at(displays[who]).change_count
      } else {
        expect read_file("loom/changes.csv") == before
      }
    }
  })
}

test "of two displays that save at the same time, just one does, and its change is kept"
    with scenarios {
  earlier = each("", "5,N1,7\n")
  operation = each(1..=40)
  with_loom(queue_json(), "row 60\n", () => {
    if not earlier.is_empty() { write_file("loom/changes.csv", header + earlier) }
    first = start_display()
    put_back_a_copy()
    second = start_display()
    press(first, "{select_r1}{enter}", "Replaced with")
    press(second, "{select_r2}{enter}", "Replaced with")
    (_, interruption) = sim.pause_at_file_operation(
      operation,
      100ms,
      () => {
        first.type_text("y")
        wait(300ms)
      },
      _ => {
        second.type_text("y")
        wait(50ms)
      },
    )

    // The last operations come after the first display's save is over.
    if interruption is none { second.type_text("y") }
    wait(300ms)
    is_first = not screen(first).contains("Not saved")
    expect screen(second).contains("Not saved") == is_first
    expect saved_record()
      == header + earlier + if is_first { "60,R1,450\n" } else { "60,R2,1880\n" }
  })
}
