import clock { FakeClock }
import ./plan { Piece, Plan, Spot }
import ./samples { in_whole_inches, landing, run, straight, switchback }
import ./screens { Screen, back_tab, ctrl_right, left, right, screen_after, shift_left }

// Each look at the clock takes a millisecond, so a search is spread over many frames.
with Clock = FakeClock { step: 1 }

test "an empty yard says how to start" {
  screen = screen_after(Plan {}, "")
  expect screen.contains("NO RAMP YET") and screen.contains("a landing (l)")
  expect screen.contains("suggested (s)") and screen.contains("and a landing.")
  expect screen.contains("s suggest") and screen.contains("q quit")
}

test "a ramp is drawn with single keys, and passes once it's long enough" {
  short = screen_after(Plan {}, "lrttttl")
  expect short.contains("FAILS: 1 problem") and short.contains("Runs 3000, need 5400")
  expect short.contains("Run 2 slopes 1:6.66, which is steeper than 1:12.")

  keys = "lrttttl{back_tab}{ctrl_right.repeat(2)}{right.repeat(4)}"
  expect screen_after(Plan {}, keys).contains("PASSES")
  expect screen_after(Plan {}, keys + shift_left).contains("slopes 1:11.97")
}

fn verdict_color(design: Plan) -> tui.Color {
  var screen = Screen.of(design)
  screen.frame().runs()[0][0].style.color
}

test "the verdict is green only for a ramp that passes" {
  var design = switchback()
  expect verdict_color(design) is :green and verdict_color(Plan {}) is :usual
  design.limits.max_run = 3599
  expect verdict_color(design) is :red
}

test "a piece with a problem is marked in the list" {
  screen = screen_after(switchback(), "i\t\t3599\r")
  expect screen.contains("!Run 2") and screen.count("!") == 1
}

test "the heading adds up the rises" {
  expect screen_after(switchback(), "").contains("Climb 450 mm = 300 + 150")
  expect screen_after(switchback(), "g-60\r").contains("Climb 510 mm = 340 + 170")
}

test "the selected piece's problems come first" {
  expect not screen_after(switchback(), "i20\t100\r").contains("Run 4 slopes")
  expect screen_after(switchback(), "i20\t100\r{back_tab.repeat(4)}").contains("Run 4 slopes")
}

test "a form takes every key until it's closed" {
  expect screen_after(Plan {}, "dlr").contains("NO RAMP YET")
  expect screen_after(Plan {}, "d6000\x7f\r").contains("Climb 600 mm")
  expect screen_after(Plan {}, "d600\x1b").contains("Climb 450 mm")
  expect screen_after(Plan {}, "d{back_tab}{left}").contains("inward or sliding")
  expect screen_after(Plan {}, "y0\r").contains("Enter whole millimetres, 1 to 100000.")
}

test "a stray character is refused, and not skipped" {
  expect screen_after(Plan {}, each("i1:12\r", "i12,5\r")).contains("Enter a number with up to 2")
}

test "a figure can be pasted" {
  expect screen_after(Plan {}, "d\x1b[200~615\n\x1b[201~\r").contains("Climb 615 mm")
}

test "a key that can't act says why" {
  expect screen_after(switchback(), "f").contains("Select a run to fold.")
}

test "a key that can't act on the door or the yard says why, and leaves the plan alone" {
  (keys, notice) = each(
    ("x", "This can't be removed."),
    ("w", "Select a run or a landing first."),
    ("t", "Select a run or a landing first."),
    ("m", "Select a run or a landing first."),
    ("-", "It can't go any further."),
    ("\t{right}", "Press Enter to change this."),
  )

  var screen = Screen.of(Plan {})
  expect screen.press(keys).contains(notice) and screen.state.document.plan == Plan {}
}

test "the plan can be zoomed in on six times, and no more" {
  var screen = Screen.of(Plan {})
  for _ in 0..6 {
    _ = screen.press("+")
    expect screen.state.notice == ""
  }

  expect screen.press("+").contains("It can't go any further.")
  expect screen.state.document.plan == Plan {}
}

test "the landing at the door can't be turned" {
  expect screen_after(Plan {}, "lr{back_tab}t")
    .contains("Only a piece that leaves a landing can turn.")
}

test "p lists the problems of a ramp that's unfinished, or that misses the door" {
  run_alone = screen_after(Plan { pieces: [run(5400)] }, "p")
  expect run_alone.contains("Run 1 needs a landing above it.")
  expect run_alone.contains("Run 1 needs a landing below it.")
  expect run_alone.contains("Run 1 is in the door's swing.")

  expect screen_after(Plan { pieces: [landing(2400)] }, "p")
    .contains("Landing 1 ends 450 from the ground, with no run to reach it.")

  pieces = [Piece { ..landing(2400), shift: 301 }, run(5400, :left), landing(1500, 1200)]
  shifted = screen_after(Plan { pieces }, "p")
  expect shifted.contains("Landing 1 has a handrail in the door's swing.")
  expect shifted.contains("Landing 1 has to lead straight out from the whole width of the door.")
}

test "p lists the handrails and posts, and scrolls to the last" {
  expect screen_after(switchback(), "p").contains("HANDRAILS")
  expect screen_after(switchback(), "p\x1b[F").contains("Landing 5")
  expect screen_after(switchback(), "pxp").contains("Climb 450 mm = 300 + 150")
}

test "i switches the lists' units, as their line of keys and the help say" {
  expect screen_after(switchback(), "p").contains("scroll  i switch units (mm, inches)  Esc back")
  expect screen_after(switchback(), "pi").contains("Climb 17 3/4 in = 11 7/8 + 5 7/8")
  expect screen_after(switchback(), "?").contains("i switches the lists between millimetres and")
}

test "i does nothing in the help" {
  expect screen_after(switchback(), "?i") == screen_after(switchback(), "?")
  expect screen_after(switchback(), "?i?p") == screen_after(switchback(), "p")
}

test "the drawing and the forms stay in millimetres" {
  keys = each("", "i", "d", "\r", "u")
  expect screen_after(switchback(), "pip{keys}") == screen_after(switchback(), "pp{keys}")
}

test "the lists stay in inches after an edit, and after it's undone" {
  expect screen_after(switchback(), "pipd254\rp").contains("Climb 10 in")
  expect screen_after(switchback(), "d254\rpipup").contains("Climb 17 3/4 in")
  expect screen_after(switchback(), "d254\rupipUp").contains("Climb 10 in")
}

test "switching keeps the place in the list, and switching back gives the same screen" {
  design = in_whole_inches(330, [4572])
  scroll = each("\x1b[B\x1b[B\x1b[B", "\x1b[6~", "\x1b[F")
  expect screen_after(design, "p{scroll}") != screen_after(design, "p")
  expect screen_after(design, "p{scroll}i") == screen_after(design, "pi{scroll}")
  expect screen_after(design, "p{scroll}ii") == screen_after(design, "p{scroll}")
}

test "the help names every letter that does something" {
  screen = screen_after(Plan {}, "?")
  for (letter, _) in letter_commands { expect letter == '?' or screen.contains(" {letter} ") }
  expect screen.contains("TIGHT") and not screen.contains("…")
}

test "no keys break the screen, whatever its size" (
  design: Plan,
  choices: List<u8>,
  size: (u8, u8),
) {
  var screen = Screen.of(design, (size.0 % 130, size.1 % 50))
  _ = screen.frame()
  for choice in choices.first_items(20) {
    screen.press_any(choice)
    if screen.session.has_quit() { return }
  }
}

test "whatever is pressed, the warning shows without a file, and hides no message" (
  design: Plan,
  choices: List<u8>,
) {
  var unsaved = Screen.of(design)
  for choice in choices.first_items(20) {
    text = unsaved.text()
    if unsaved.state.page is :drawing {
      var with_file = Screen.new(App { ..unsaved.state, saving: :automatic })
      usual = with_file.text()
      expect text.contains(no_file) and not usual.contains(no_file)
      expect usual.lines()[21..].all(line => text.contains(line))
    }

    unsaved.press_any(choice)
    if unsaved.session.has_quit() { return }
  }
}

test "a ground height that's entered again corrects the first" {
  screen = screen_after(switchback(), "g20\rg-20\r")
  expect screen.contains("Climb 470 mm") and screen.contains("FAILS")
  expect screen.contains("This replaces the height")
  expect screen_after(switchback(), "g20\rg-20\ru").contains("Climb 430 mm")
}

test "entering a ground height twice doesn't change the climb" {
  once = "g0\t1000\rg-120\t5000\r"
  expect screen_after(switchback(), once + each("", "g0\t1000\r")).contains("Climb 510 mm")
}

test "a height that's entered again unchanged replaces nothing, and isn't a step to undo" {
  other_height = each("", "g0\t0\t0\r")
  before = "g-80\r{other_height}d500\r"
  again = screen_after(straight(), before + "g-80\r")
  expect not again.contains("Press u") and again.contains("900 wide at 500")
  expect again.contains("Climb 580 mm")
  expect screen_after(straight(), before + "g-80\ru") == screen_after(straight(), before + "u")

  changed = before + "g-80\rg-90\r"
  expect screen_after(straight(), changed).contains("Press u to get that back.")
  undone = screen_after(straight(), changed + "u")
  expect undone.contains("-80 at 1950,11200") and undone.contains("900 wide at 500")
}

test "a height that's edited only replaces another if it's moved to that one's place" {
  var screen = Screen.of(Plan {})
  expect not screen.press("g-10\t1000\t1000\rg-20\t2000\t1000\r\r-30\r").contains("Press u")
  expect screen.press("\r\t1000\r")
    .contains("This replaces the height that was there. Press u to get that back.")
  expect screen.state.document.plan.spots == [Spot { x: 1000, y: 1000, height: -30 }]

  _ = screen.press("u")
  expect screen.state.document.plan.spots
    == [Spot { x: 1000, y: 1000, height: -10 }, Spot { x: 2000, y: 1000, height: -30 }]
}

// Presses s, and checks that the search shows that it's working.
fn start_search(edit screen: Screen) {
  text = screen.press("s")
  expect text.contains("Searching for ramps") and text.contains("Esc cancel  q quit")
}

test "a search goes on by itself, takes no edits, and then draws its first suggestion" {
  var screen = Screen.of(Plan { door: plan.Door { height: 100 } })
  start_search(edit screen)
  screen.session.send_keys("lrsd")
  while screen.text().contains("Searching") {
    expect screen.state.document.plan.pieces.is_empty() and screen.state.draft is none
    screen.session.advance(1ms)
  }

  text = screen.text()
  expect text.contains("Suggestion 1 of 5") and text.contains("PASSES")
  expect text.contains("Run 2      1200×1200 1:12") and text.contains("s suggest")
  expect screen.press("ss").contains("Suggestion 3 of 5")
}

test "Esc cancels a search, and leaves the plan as it was" {
  var screen = Screen.of(switchback())
  start_search(edit screen)
  _ = screen.press("\x1b")
  screen.session.advance(1s)
  text = screen.text()
  expect text.contains("The search was cancelled.") and not text.contains("Searching")
  expect screen.state.document.plan == switchback() and not screen.state.document.undo()

  // What it had found by then isn't taken for the answer.
  start_search(edit screen)
}

test "q quits during a search" {
  var screen = Screen.of(switchback())
  start_search(edit screen)
  _ = screen.press("q")
  expect screen.session.has_quit() and screen.state.document.plan == switchback()
}
