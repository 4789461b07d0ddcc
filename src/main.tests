// Starting and quitting. The other tests that run the real main are in scenes/, by subject.
import server/scenarios { CommandResult, remove_file, run_command, write_file }
import ./keyboard { ctrl_c }
import ./samples { queue_json, sample_json, stair }
import ./scenes/display { start_display }
import ./scenes/folder { three_rows, with_loom }

test "Ctrl-C isn't a success" with scenarios {
  with_loom(sample_json, three_rows, () => {
    display = start_display()
    display.type_text(ctrl_c)
    expect display.wait_for_exit(1s) == 130
  })
}

test "it says why it can't start" with scenarios {
  with_loom(sample_json, three_rows, () => {
    no_terminal = run_command("loom")
    expect no_terminal.exit_code == 1 and no_terminal.stderr.contains("can't use the terminal")
    expect run_command("").exit_code == 2

    write_file("loom/job.json", sample_json.replace("RBB", "RB"))
    stderr = "bobbins: job.json: pattern row 2 needs 3 columns, and has 2\n"
    expect run_command("loom") == CommandResult { exit_code: 1, stderr }
    remove_file("loom/job.json")
    expect run_command("loom").stderr == "bobbins: \"loom/job.json\": no such file or folder\n"
  })
}

test "the display won't start with a bad carpet, and names it" with scenarios {
  bad_stair = each(
    stair.replace(`, "repeats": 50`, ""),
    stair.replace(`"NR", "NR", "RR"`, ""),
    stair.replace(`"RR"`, `"NRR"`),
    stair.replace(`"RR"`, `"NX"`),
  )

  with_loom(queue_json([bad_stair, `{"pattern": ["NN"]}`]), "row 0\n", () => {
    result = run_command("loom")
    expect result.exit_code == 1 and result.stderr.starts_with("bobbins: job.json: carpet 2: ")
  })
}
