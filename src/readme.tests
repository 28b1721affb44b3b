// Each sample in README.md is what the program gives for the keys that README.md names.
import server/scenarios { run_command }
import ./backing_track { lay_example_on_backing }
import ./keys { down, right, start_keys }
import ./list_reader { check_lines }
import ./main { with_files }
import ./scene { open, press, print_after, run_with, screen, with_example }

const readme: [u8] = embed "../README.md"

test "README.md shows the list that its first steps give" with scenarios {
  with_files([], () => {
    program = open("first.json", "Untitled")
    program.type_text("aVerse\raChorus\raOutro\r" + "t\tone.wav\r843" + "t\ttwo.wav\r595" + "q")
    expect program.wait_for_exit(5s) == 0

    printed = run_command("--print first.json").stdout
    expect readme.contains("```text\n{printed}```") and screen(program).contains(printed.trim_end())
  })
}

test "README.md shows the top of the example's screen" with scenarios {
  with_example(() => {
    top = screen(open("song.json", "Harbor")).lines()[..15].join("\n")
    expect readme.contains("```text\n{top}\n```")
  })
}

test "README.md shows the Check line that each of its slips gives" with scenarios {
  slip = each(start_keys(14, 12, "1.04"), "{down}{right.repeat(3)}0", start_keys(4, 3, "2:05"))
  with_example(() => {
    lines = check_lines(print_after(slip).stdout)
    expect lines.size == 1 and readme.contains("\n    {lines[0]}\n")
  })
}

test "README.md shows what muting the example's pinned take says" with scenarios {
  with_example(() => {
    program = open("song.json", "Harbor")
    press(program, "{right.repeat(11)}M", "which is muted")
    expect screen(program).lines().any(line => {
      line.contains("which is muted") and readme.contains("\n    {line}\n")
    })
  })
}

test "README.md shows the clips that its steps for the backing track give" with scenarios {
  with_example(() => {
    lay_example_on_backing()
    clips = run_with("--print").stdout.lines()[3..11].join("\n")
    expect readme.contains("```text\n{clips}\n```") and run_with("--reaper").exit_code == 0
  })
}
