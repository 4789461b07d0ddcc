// Remembering the carpets, and checking a restart's job against them.
import io
import json
import random
import server/scenarios { becomes_true, remove_file, run_command, wait, write_file }
import ../keyboard { end, enter, up }
import ../queue { Carpet, Queue }
import ../samples { porch, queue_json, random_carpets, sample_job, sample_json, stair }
import ../stand_ins { PlainLoom }
import ./display {
  look_at, press, quit, refused_start, restart, screen, select_r1, shows, start_display, weave_to,
  with_walk,
}
import ./folder { deny, header, loom_writes, with_loom }

const put_back =
  "Put the edit back, or remove carpets.json from the folder to have the job believed."

const swap_refusal =
  "bobbins: job.json: carpet 2 has woven rows, so its pattern can't change. {put_back}"

fn sample_json_with(carpets: [Carpet]) -> Text {
  first = json.encode(carpets[0])
  sample_json.replace(
    `"pattern": ["RBR", "RBB", "BBR"]`,
    "{first[1..first.size - 1]}, \"queue\": {json.encode(copy carpets[1..])}",
  )
}

// Returns the place and the pattern of each row's carpet, for as many of these rows as there are.
fn origins(carpets: [Carpet], rows: Size) -> List<(Size, List<Text>)> {
  var found = List<(Size, List<Text>)>()
  for place, carpet in carpets {
    length = (carpet.repeats else rows) * carpet.pattern.size
    found.append(List.filled(min(length, rows - found.size), (place, copy carpet.pattern)))
  }

  found
}

test "a restart refuses a job that r refused, until it's put back or the memory is cleared"
    with scenarios {
  with_loom(queue_json(), "row 106\n", () => {
    var display = start_display()
    write_file("loom/job.json", queue_json([porch, stair]))
    press(display, "r", "The job was refused: carpet 2 has woven rows")
    quit(display)
    for _ in 0..2 { expect refused_start() == swap_refusal }

    write_file("loom/job.json", queue_json())
    display = start_display()
    press(display, select_r1, "R1 red · 22 left · 5 rows")
    expect shows(display, "can't be reached in time  R1")
    quit(display)

    write_file("loom/job.json", queue_json([porch, stair]))
    remove_file("loom/carpets.json")
    press(start_display(), select_r1, "R1 red · 38 left · 19 rows · due in 18s, in Porch")
  })
}

test "the carpets that r took are remembered through a power cut" with scenarios {
  with_loom(queue_json(), "row 95\n", () => {
    display = start_display()
    write_file("loom/job.json", queue_json([porch, stair]))
    press(display, "r", "The job was taken at row 95.")
    loom_writes("row 106\n")
    scenarios.power_loss()

    write_file("loom/job.json", queue_json())
    expect refused_start() == swap_refusal
    write_file("loom/job.json", queue_json([porch, stair]))
    press(start_display(), select_r1, "R1 red · 38 left · 19 rows · due in 18s, in Porch")
  })
}

test "edits that alter no woven row are believed at the start" with scenarios {
  with_loom(queue_json(), "row 95\n", () => {
    quit(start_display())
    write_file("loom/job.json", queue_json([porch, stair]).replace(`"carries": 3`, `"carries": 2`))
    display = start_display()
    press(display, select_r1, "R1 red · 100 left · 30 rows · due in 29s, in Porch")
    rounds = screen(display).cut_text("in walking order").1 else panic("the rounds are shown")
    sizes = rounds.lines().map(line => line.count(" R") + line.count(" N"))
    expect sizes.sum() == 3 and sizes.max() == 2
  })
}

// The real loom weaves from the carpets that were last taken, even while the display is closed.
test "however a job is offered, it's taken just if the woven rows are as they were really woven" (
  seed: u64,
) with scenarios {
  var rng = random.new(seed), taken = random_carpets(edit rng, columns: 3)
  with_loom(sample_json_with(taken), "row 0\n", () => {
    var display = start_display(), loom = PlainLoom.new(sample_job())
    for _ in 0..8 {
      var carpets = copy taken[..rng.below(taken.size + 1)]
      if edit carpets.last() is some(last) { last.repeats = 1 + rng.below(8) }
      if carpets.is_empty() or rng.below(2) == 0 { carpets.append(random_carpets(edit rng, 3)) }
      write_file("loom/job.json", sample_json_with(carpets))

      is_restart = rng.below(3) > 0
      if is_restart { scenarios.power_loss() }
      past = origins(taken, loom.woven + rng.below(10))
      woven = past.size
      loom.job.queue = Queue.new(taken)
      loom.weave_to(woven)
      loom_writes("row {woven}\n")
      is_right = origins(carpets, woven) == past
      if is_right { taken = carpets }
      if is_restart {
        if not is_right { expect refused_start().ends_with(put_back) }
        write_file("loom/job.json", sample_json_with(taken))
        display = start_display()
      } else {
        display.type_text("r")
        wait(200ms)
        expect shows(display, if is_right { "was taken at row {woven}." } else { "was refused" })
      }

      press(display, "{up}{end}", "◆ R3 red · {loom.left[2].with_commas()} left")
    }
  })
}

test "a damaged memory stops the display, unless no row is woven" with scenarios {
  text = each(
    "",
    `{"carpets":[{"pattern":["RN"],"repea`,
    `{"carpets":[]}`,
    `{"carpets":[{"pattern":[]}]}`,
    `{"carpets":[{"pattern":["RN"]},{"pattern":["NN"]}]}`,
  )

  with_loom(queue_json(), "row 1\n", () => {
    write_file("loom/carpets.json", text)
    message = refused_start()
    expect message.starts_with("bobbins: carpets.json is damaged")
    expect message.contains("remove carpets.json")

    write_file("loom/woven.log", "")
    quit(start_display())
    loom_writes("row 106\n")
    quit(start_display())
  })
}

test "a memory that can't be read isn't taken for none" with scenarios {
  with_loom(queue_json(), "row 106\n", () => {
    quit(start_display())
    deny(["loom/carpets.json"])
    expect refused_start().contains("access is denied, so the job can't be checked")
  })
}

test "a damaged record is reported before a job that alters woven rows" with scenarios {
  with_loom(queue_json(), "row 106\n", () => {
    quit(start_display())
    write_file("loom/job.json", queue_json([porch, stair]))
    write_file("loom/changes.csv", "{header}4,Z9,0\n")
    expect refused_start() == "bobbins: changes.csv: line 2 isn't valid for this job"
    remove_file("loom/changes.csv")
    expect refused_start() == swap_refusal
  })
}

test "with no log, the rows woven at the start are those of the changes" with scenarios {
  has_change = each(false, true)
  with_loom(queue_json(), "row 106\n", () => {
    display = start_display()
    if has_change { press(display, "{enter}y", "1 changed") }
    quit(display)
    remove_file("loom/woven.log")
    write_file("loom/job.json", queue_json([porch, stair]))
    if has_change {
      expect refused_start() == swap_refusal
    } else {
      expect shows(start_display(), "Can't read the log")
    }
  })
}

test "a refused start leaves a saved walk, and a run with no terminal takes no job" with scenarios {
  with_walk(65, display => {
    quit(display)
    write_file("loom/job.json", queue_json([porch, stair]))
    expect run_command("loom").stderr.contains("can't use the terminal")
    loom_writes("row 101\n")
    expect refused_start() == swap_refusal
    write_file("loom/job.json", queue_json())
    expect look_at(start_display()).bobbins.has("R1")
  })
}

test "a job whose carpets can't be saved is still taken, with a notice until they are"
    with scenarios {
  is_restart = each(false, true)
  with_loom(queue_json(), "row 95\n", () => {
    var display = start_display()
    write_file("loom/job.json", queue_json([porch, stair]))
    scenarios.set_disk_fault(:full)
    if is_restart {
      quit(display)
      display = start_display()
    } else {
      press(display, "r", "The job was taken at row 95.")
    }

    press(display, select_r1, "R1 red · 100 left · 30 rows")
    weave_to(display, 106)
    expect shows(display, "The job's carpets weren't saved")

    scenarios.set_disk_fault(:ok)
    press(display, "r", "The job was taken at row 106.")
    expect not screen(display).contains("saved")
    quit(display)

    // They needn't be written again, so a full disk is no worry.
    scenarios.set_disk_fault(:full, optional: true)
    expect not screen(restart()).contains("saved")
  })
}

test "the carpets' notice comes between the walk's and what r said, and is cleared by itself"
    with scenarios {
  with_loom(queue_json(), "", () => {
    write_file("loom/walk.json", "\{")
    scenarios.main_host().run_function(() => io.make_folders("loom/carpets.json"))
    display = start_display()
    press(display, "r", "The job was taken at row 0.")
    below_top = screen(display).cut('\n').1 else panic("there's a top line")
    expect below_top.starts_with("A saved walk was dropped")
    expect below_top.lines()[1].starts_with("The job's carpets weren't saved")
    expect below_top.cut_text("\n╭ Rack").0.ends_with("The job was taken at row 0.")

    scenarios.main_host().run_function(() => io.remove("loom/carpets.json"))
    display.type_text("r")
    expect becomes_true(2s, () => not screen(display).contains("carpets weren't saved"))
    expect shows(display, "A saved walk was dropped")
  })
}
