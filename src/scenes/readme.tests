// The example in README.md, with its own job and screen.
import server/scenarios
import ./display { press, quit, screen, shows, start_display }
import ./folder { loom_writes, with_loom }

const readme_bytes: [u8] = embed "../../README.md"

fn part_of_readme(after: Str, before: Str) -> Text {
  rest = readme_bytes.utf8()?.cut_text(after).1 else panic("README.md has no {after}")
  rest.cut_text(before).0
}

test "the example in README.md runs as shown" with scenarios {
  with_loom(part_of_readme("<<'END'\n", "\nEND\n"), "row 60\nstop\n", () => {
    display = start_display()
    expect screen(display).starts_with(part_of_readme("at its top.\n\n```\n", "```"))
    loom_writes("row 80\nstop\n")
    expect shows(display, "next: now")
    press(display, " ", "Under way, back in 34s")
    loom_writes("row 114\nstop\n")
    expect shows(display, "114 of 400")
    press(display, "a", "R1 red · 250 left over at row 80")
    press(display, "y", "3 changed, with 2,090 left over")
    expect shows(display, "Rounds (1)")
    quit(display)
  })
}
