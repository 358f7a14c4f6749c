// These tests run the real main on a simulated machine, where waiting takes no time.
import json
import extra/tui
import server/scenarios {
  HostProcess, becomes_true, main_host, read_file, run_command, start_command, write_file,
}
import ./samples

fn screen(program: HostProcess) -> Text {
  var pane = tui.Pane.new(80, 24, 0)
  _ = pane.push(program.terminal_output().bytes)
  pane.frame(0).text()
}

// Types the keys, and waits for the screen to show the text.
fn press(program: HostProcess, keys: Str, expected: Str) {
  program.type_text(keys)
  expect becomes_true(2s, () => screen(program).contains(expected))
}

fn started(arguments: Str) -> HostProcess {
  program = start_command(arguments, has_terminal: true)
  press(program, "", "Climb")
  program
}

fn saved() -> Plan? { json.try_decode<Plan>(try read_file("plan.json")) }

test "a plan is there again after a quit, Ctrl-C or SIGTERM" with scenarios {
  scenarios.run(main, autostart: false, () => {
    first = started("plan.json")
    press(first, "d600\rl", "Landing 1")
    match each(0..3) {
      0 => first.type_text("q")
      1 => first.type_text("\x03")
      else => first.signal(:term)
    }

    expect first.wait_for_exit(6s) is not none
    second = started("plan.json --example")
    press(second, "", "2400×1500 at 600")
    second.type_text("q")
    expect second.wait_for_exit(1s) == 0
  })
}

test "a change is saved without waiting for the end" with scenarios {
  scenarios.run(main, autostart: false, () => {
    program = started("plan.json")
    press(program, "lr", "Run 2")
    expect becomes_true(1s, () => saved()?.pieces.size == 2)
    program.signal(:kill)
  })
}

test "a suggestion is saved like any other change" with scenarios {
  scenarios.run(main, autostart: false, () => {
    program = started("plan.json")
    press(program, "ss", "Suggestion 2 of 5")
    expect becomes_true(1s, () => saved()?.pieces.size == 5)
    press(program, "u", "5400×1200")
    expect becomes_true(1s, () => saved()?.pieces.size == 3)
    program.signal(:kill)
  })
}

test "without a file it says that nothing is saved, and Ctrl-C isn't a success" with scenarios {
  scenarios.run(main, autostart: false, () => {
    program = started("--example")
    press(program, "", "isn't being saved")
    program.type_text("\x03")
    expect program.wait_for_exit(1s) == 130
  })
}

// Returns what was written once the full screen had been left.
fn parting_output(program: HostProcess) -> Text {
  program.terminal_output().split_text("\x1b[?1049l").last() else ""
}

fn printed_plan(program: HostProcess) -> Text? {
  output = parting_output(program)
  output[try output.find('{')..=try output.find_last('}')]
}

test "without a file, it warns from the start, and prints the plan at the end" with scenarios {
  scenarios.run(main, autostart: false, () => {
    (key, exit_code) = each(("q", 0), ("\x03", 130))
    first = started("")
    for text in ["isn't being saved", "Enter the door (d)", "Then have a ramp suggested (s)"] {
      expect screen(first).contains(text)
    }

    press(first, "lr", "FAILS: 2 problems")
    for text in ["isn't being saved", "Run 2 slopes 1:6.66", "Run 2 needs a landing below it."] {
      expect screen(first).contains(text)
    }

    first.type_text(key)
    expect first.wait_for_exit(1s) == exit_code and parting_output(first).contains("To keep it")
    write_file("plan.json", printed_plan(first) else panic("a plan is printed"))
    expect saved() == Plan { pieces: [samples.landing(2400), samples.run(3000)] }
    second = started("plan.json")
    press(second, "", "FAILS: 2 problems")
    second.signal(:kill)
  })
}

test "nothing is printed if the plan is as it started, or has a file" with scenarios {
  scenarios.run(main, autostart: false, () => {
    (arguments, keys) = each(("", ""), ("--example", ""), ("--example", "xu"), ("plan.json", "lr"))
    program = started(arguments)
    expect screen(program).contains("isn't being saved") == (arguments != "plan.json")
    program.type_text("{keys}q")
    expect program.wait_for_exit(1s) == 0 and not parting_output(program).contains("plan")
    expect printed_plan(program) is none
  })
}

const edits: [Str] = ["l", "r", "x", "u", "U", "w", "n", "\t", "d600\r", "g-80\r", "o\r", "p", "pp"]

test "without a file, any change that a file would have kept is printed" (
  choices: List<u8>,
  is_example: Bool,
  is_interrupted: Bool,
) with scenarios {
  scenarios.run(main, autostart: false, () => {
    (option, start) = if is_example { ("--example", example.clinic()) } else { ("", Plan {}) }
    (unsaved, with_file) = (started(option), started("plan.json {option}"))
    keys = choices.first_items(8).map(choice => edits[choice % edits.size]).join("")
    for program in [unsaved, with_file] {
      program.type_text(keys + if is_interrupted { "\x03" } else { "q" })
      expect program.wait_for_exit(2s) == if is_interrupted { 130 } else { 0 }
    }

    kept = saved() else panic("the file has a plan")
    printed = printed_plan(unsaved).map(text => json.decode_saved<Plan>(text))
    expect printed == if kept == start { none } else { some(kept) }
  })
}

test "two copies on one file don't overwrite each other" with scenarios {
  scenarios.run(main, autostart: false, () => {
    (first, second) = (started("plan.json"), started("plan.json"))
    expect becomes_true(1s, () => saved() is not none)
    press(first, "d600\r", "Climb 600")
    expect becomes_true(1s, () => saved()?.door.height == 600)

    press(second, "d700\r", "Not saved: another program has changed the file")
    second.type_text("q")
    expect second.wait_for_exit(1s) == 1 and second.terminal_output().contains(`"height": 700`)
    expect saved()?.door.height == 600
    first.signal(:kill)
  })
}

test "a save that fails is shown, and tried again" with scenarios {
  scenarios.run(main, autostart: false, () => {
    main_host().edit_disk(disk => disk.free_bytes = 0)
    program = started("plan.json")
    press(program, "l", "Not saved")
    main_host().edit_disk(disk => disk.free_bytes = 1 << 20)
    expect becomes_true(1s, () => not screen(program).contains("Not saved"))
    expect saved()?.pieces.size == 1
    program.signal(:kill)
  })
}

test "a file that isn't a plan is left alone" with scenarios {
  scenarios.run(main, autostart: false, () => {
    text = each("shopping list", `{"bib":7}`, `{"limits":{"steepest":0}}`)
    write_file("plan.json", text)
    outcome = run_command("plan.json")
    expect outcome.exit_code == 1 and outcome.stderr.contains("can't read the plan")
    expect read_file("plan.json") == "{text}"
  })
}

test "it says so if there's no terminal" with scenarios {
  scenarios.run(main, autostart: false, () => {
    outcome = run_command("")
    expect outcome.exit_code == 1 and outcome.stderr.contains("can't use the terminal")
  })
}

test "any plan reads back as it was saved" (design: Plan) {
  expect json.decode_saved<Plan>(storage.to_json(design)) == design
}

test "an undo doesn't hide that the file no longer has the plan" with scenarios {
  scenarios.run(main, autostart: false, () => {
    program = started("plan.json")
    press(program, "d600\r", "Climb 600")
    expect becomes_true(1s, () => saved()?.door.height == 600)

    write_file("plan.json", "shopping list")
    press(program, "d700\r", "Not saved")
    press(program, "u", "Climb 600")
    expect screen(program).contains("Not saved")
    program.type_text("q")
    expect program.wait_for_exit(1s) == 1 and program.terminal_output().contains(`"height": 600`)
  })
}

const plan_without_lip = """
  \{
    "yard": \{"width": 12000, "depth": 16000},
    "limits": \{"steepest": 12, "max_dig": 50, "rail_height": 900, "post_spacing": 1500},
    "spots": [
      \{"x": 0, "y": 0, "height": 0},
      \{"x": 0, "y": 8000, "height": -50},
      \{"x": 0, "y": 8000, "height": -150}
    ],
    "pieces": [
      \{"kind": "landing", "length": 2400, "width": 1500},
      \{"kind": "run", "length": 7300, "width": 1200},
      \{"kind": "landing", "length": 1500, "width": 1500}
    ]
  }
  """

test "a plan that was saved without a greatest lip has one of 20" with scenarios {
  scenarios.run(main, autostart: false, () => {
    write_file("plan.json", plan_without_lip)
    program = started("plan.json")
    press(program, "", "PASSES  Climb 550 mm")
    press(program, "p", "the ground at the foot is at -100.")
    press(program, "\x1b[6~", "1200       2400        -30        480       1380")
    press(program, "pi", "Greatest lip at the foot  20 mm")
    press(program, "\x1b[A-1\r", "Enter whole millimetres, 0 to 100000.")
    press(program, "0\r", "PASSES")
    expect becomes_true(1s, () => saved()?.limits.max_lip == 0)
    program.signal(:kill)
  })
}

test "inches last until the program ends, and aren't saved or undone" with scenarios {
  scenarios.run(main, autostart: false, () => {
    text = storage.to_json(samples.in_whole_inches(330, [4572]))
    write_file("plan.json", text)
    first = started("plan.json")
    press(first, "pi", "PASSES. All figures are in inches.")
    press(first, "\x1b", "PASSES  Climb 330 mm")
    press(first, "u", "There's nothing to undo.")
    press(first, "i", "1016 mm")
    press(first, "\x1b", "Landing 3  1524×1016 at 0")
    expect becomes_true(1s, () => not screen(first).contains("Esc cancel"))
    press(first, "p", "PASSES. All figures are in inches.")

    first.type_text("\x1b[B".repeat(3))
    expect becomes_true(1s, () => screen(first).starts_with("Climb 13 in"))
    press(first, "i", "Climb 330 mm")
    expect screen(first).starts_with("Climb 330 mm")
    press(first, "i", "Climb 13 in")
    first.type_text("q")
    expect first.wait_for_exit(1s) == 0 and read_file("plan.json") == text

    second = started("plan.json")
    press(second, "p", "PASSES. All figures are in millimetres.")
    second.signal(:kill)
  })
}
