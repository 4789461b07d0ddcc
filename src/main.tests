// These tests run the real main on a simulated machine, where waiting takes no time.
import extra/tui
import server/scenarios {
  CommandResult, HostProcess, becomes_true, remove_file, run_command, start_command, wait,
  write_file,
}
import ./samples { sample_json }

fn with_loom(scene: fn()) {
  files = [("loom/job.json", sample_json.bytes), ("loom/woven.log", "row 1\nrow 2\nrow 3\n".bytes)]
  scenarios.run(main, autostart: false, files: files, scene)
}

fn screen(display: HostProcess) -> Text {
  var pane = tui.Pane.new(80, 24, 0)
  _ = pane.push(display.terminal_output().bytes)
  pane.frame(0).text()
}

fn shows(display: HostProcess, text: Str) -> Bool {
  becomes_true(2s, () => screen(display).contains(text))
}

fn start_display() -> HostProcess {
  display = start_command("loom", has_terminal: true)
  expect shows(display, "rows woven")
  display
}

fn loom_writes(text: Str) {
  scenarios.main_host()
    .edit_disk(disk => disk.files.get_or_insert("loom/woven.log", []).extend(text))
}

test "the screen follows the log as it grows" with scenarios {
  with_loom(() => {
    display = start_display()
    expect shows(display, "WEAVING  3 rows woven")
    loom_writes("row 4\nrow 1")
    expect shows(display, " 4 rows woven")
    loom_writes("2\nstop\n")
    expect shows(display, "STOPPED  12 rows woven")
    display.type_text("q")
    expect display.wait_for_exit(1s) == 0
  })
}

test "a log that's removed, replaced or silent is noticed" with scenarios {
  with_loom(() => {
    display = start_display()
    remove_file("loom/woven.log")
    expect shows(display, "Can't read the log")
    write_file("loom/woven.log", "row 2\n")
    expect shows(display, "gone back to row 2") and shows(display, " 3 rows woven")
    loom_writes("row 9\n")
    expect shows(display, " 9 rows woven") and not screen(display).contains("The forecast may")
    wait(31s)
    expect shows(display, "No row has been logged for 3")
  })
}

test "Ctrl-C isn't a success" with scenarios {
  with_loom(() => {
    display = start_display()
    display.type_text("\x03")
    expect display.wait_for_exit(1s) == 130
  })
}

test "it says why it can't start" with scenarios {
  with_loom(() => {
    no_terminal = run_command("loom")
    expect no_terminal.exit_code == 1 and no_terminal.stderr.contains("can't use the terminal")
    expect run_command("").exit_code == 2

    write_file("loom/job.json", sample_json.replace("RBB", "RB"))
    stderr = "bobbins: job.json: pattern row 2 needs 3 columns, and has 2\n"
    expect run_command("loom") == CommandResult { exit_code: 1, stderr }
    remove_file("loom/job.json")
    expect run_command("loom").stderr == "bobbins: \"loom/job.json\": no such file or folder\n"
  })
}
