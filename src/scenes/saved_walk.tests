// Keeping a walk through restarts, in step with changes.csv.
import random
import server/scenarios { read_file, remove_file, run_command, write_file }
import ../keyboard { end, enter, escape, home, right }
import ../samples { plain_json }
import ./display {
  Seen, answers, look_at, press, quit, restart, screen, shows, start_display, weave_to, with_walk,
}
import ./folder { deny, fail_changes, header, loom_writes, saved_record, with_loom }

const errands: List<Text> = [
  " ",
  " ",
  escape,
  "{enter}y",
  "{enter}y",
  "ay",
  "uy",
  "xy",
  "{home}xy",
  right,
]

// Takes each bobbin whose changes differ between the two records off each walk.
fn without_changed(walks: [List<Text>], before: Str, after: Str) -> List<List<Text>> {
  walks.map(walk => walk.filter(name => before.count(name) == after.count(name)))
}

test "a walk goes on through restarts, until it's called off" with scenarios {
  with_loom(plain_json, "row 60\n", () => {
    press(start_display(), " ", "Under way")
    loom_writes("row 70\n")
    var display = restart()
    expect shows(display, "Under way, back in 14s  R1 R2")
    press(display, "{enter}y", "1 changed")
    expect read_file("loom/changes.csv") == "{header}60,R1,400\n"

    display = restart()
    expect look_at(display).walk == "Under way, back in 14s  R2"
    press(display, escape, "set off")

    display = restart()
    expect shows(display, "1       17s     14s  R2") and not screen(display).contains("Under way")
  })
}

test "a walk that an older version saved goes on" with scenarios {
  bobbins = `[{"name":"R1","changes":0},{"name":"R2","changes":0}]`
  with_loom(plain_json, "row 70\n", () => {
    write_file("loom/walk.json", `{"row":60,"duration_ms":24000,"bobbins":` + bobbins + "}")
    expect look_at(start_display()).walk == "Under way, back in 14s  R1 R2"
    expect look_at(restart()).walk == "Under way, back in 14s  R1 R2"
  })
}

test "a walk that began after the rows woven is dropped for good" with scenarios {
  with_loom(plain_json, "row 60\n", () => {
    var display = start_display()
    press(display, " ", "Under way")
    quit(display)

    write_file("loom/woven.log", "row 5\n")
    display = start_display()
    expect shows(display, " 5 rows woven") and shows(display, "A saved walk was dropped")
    expect shows(display, "24s  R1 R2") and not screen(display).contains("Under way")

    weave_to(display, 61)
    display = restart()
    expect not screen(display).contains("Under way") and not screen(display).contains("dropped")
  })
}

test "a walk that's dropped while the log is away doesn't come back with it" with scenarios {
  with_walk(65, first => {
    quit(first)
    log = read_file("loom/woven.log") else panic("there's a log")
    remove_file("loom/woven.log")
    notice = "A saved walk was dropped. It began after the rows woven."
    display = start_display()
    expect shows(display, " 0 of 400") and shows(display, "Can't read the log")
    expect shows(display, notice)

    write_file("loom/woven.log", log)
    expect shows(display, " 65 of 400") and shows(display, notice)
    expect look_at(display).walk.is_empty() and read_file("loom/walk.json") is none
    expect shows(display, "Rounds (1)") and shows(display, "34s  R1 N2 N1")
  })
}

test "a saved walk that's damaged or doesn't fit is dropped, with a notice until the next one"
    with scenarios {
  (text, reason) = each(
    ("", "damaged"),
    (`{"row":60,"duration_ms":24000,"bobbins":[{"name":"R1","cha`, "damaged"),
    (`{"row":60,"duration_ms":24000,"bobbins":[]}`, "damaged"),
    (`{"row":60,"duration_ms":24000,"bobbins":[{"name":"R4","changes":0}]}`, "doesn't fit"),
  )

  with_loom(plain_json, "row 70\n", () => {
    write_file("loom/walk.json", text)

    // A run that can't show the notice leaves the file.
    expect run_command("loom").exit_code == 1
    display = start_display()
    expect shows(display, "A saved walk was dropped") and shows(display, reason)
    expect shows(display, "24s  R1 R2") and look_at(display).walk.is_empty()
    expect read_file("loom/walk.json") is none
    press(display, " ", "Under way")
    expect not screen(display).contains("dropped")
  })
}

test "a walk starts and is called off on a full disk, and the screen says that it wasn't saved"
    with scenarios {
  with_loom(plain_json, "row 60\n", () => {
    display = start_display()
    scenarios.set_disk_fault(:full)
    press(display, " ", "Under way")
    expect shows(display, "wasn't saved")

    scenarios.set_disk_fault(:ok)
    press(display, "{enter}y", "1 changed")
    expect not screen(display).contains("wasn't saved")

    scenarios.set_disk_fault(:error)
    press(display, escape, "The end of the walk wasn't saved")
    expect not screen(display).contains("Under way")
  })
}

test "while the walk's file is stuck, changes are saved unless they'd bring the walk back"
    with scenarios {
  has_restarted = each(false, true)
  with_loom(plain_json, "row 60\n", () => {
    var display = start_display()
    press(display, " ", "Under way")
    saved_walk = read_file("loom/walk.json") else panic("the walk is saved")
    deny(["loom/walk.json"])
    press(display, "ay", "2 changed")
    if has_restarted {
      deny([])
      display = restart()
      expect look_at(display).walk.is_empty() and not screen(display).contains("dropped")
    } else {
      expect read_file("loom/walk.json") == saved_walk
      press(display, "{end}{enter}y", "3 changed")
      press(display, "uy", "2 changed")
      press(display, "uy", "Not saved")
      expect saved_record() == "{header}60,R1,400\n60,R2,600\n"
      deny([])
      press(display, "n", "quit")
    }

    press(display, "uy", "1 changed")
    expect look_at(restart()) == Seen { walk: "", bobbins: [], change_count: 1 }
  })
}

// `walks` has each that a restart may find. There's only more than one if the screen has said that
// a start or a calling off wasn't saved.
test "wherever the power is cut or a write fails, a restart finds the walk and the record in step" (
  seed: u64,
) with scenarios {
  var rng = random.new(seed)
  with_loom(plain_json, "row 60\n", () => {
    // A replacement is soon due, so that it goes on a walk too.
    write_file("loom/job.json", plain_json.replace("9000", "900"))
    var display = start_display(), walks: List<List<Text>> = [[]], record = copy header
    for row in 61..75 {
      weave_to(display, row)
      before = look_at(display)
      (keys, fault, writes) = (errands[rng.below(errands.size)], rng.below(5), rng.below(12))
      scenarios.main_host().edit_disk(disk => match fault {
        0 => disk.power_loss_after = writes
        1 => disk.failing_changes = [writes]
        2 => disk.denied = ["loom/walk.json"]
        else => {}
      })

      is_counted = answers(display, keys)
      after = look_at(display)
      if is_counted {
        walks = without_changed(walks, record, saved_record())
        record = saved_record()
      }

      is_sure = not screen(display).contains("wasn't saved")
      if is_sure { walks.clear() }
      if is_sure or (not is_counted and after.walk != before.walk) { walks.push(after.bobbins) }
      fail_changes([])
      deny([])
      if fault != 0 and rng.below(3) > 0 { continue }

      // If the power went in the middle of a save, its change may be on the disk after all.
      display = restart()
      found = look_at(display)
      expect not screen(display).contains("dropped")
      expect without_changed(walks, record, saved_record()).has(found.bobbins)
      if is_counted or fault != 0 { expect saved_record() == record }
      if is_sure and saved_record() == record { expect found == after }
      (walks, record) = ([found.bobbins], saved_record())
    }
  })
}
