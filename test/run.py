#!/usr/bin/env python3
"""Types into the built program, $PROGRAM, on a pseudo-terminal."""
import fcntl
import json
import os
import pty
import select
import signal
import struct
import subprocess
import termios
import time

UP, DOWN, RIGHT, END, ESC = "\x1b[A", "\x1b[B", "\x1b[C", "\x1b[F", "\x1b"


class Planner:
    def __init__(self, *arguments, stderr=None):
        self.keyboard, self.terminal = pty.openpty()
        fcntl.ioctl(self.terminal, termios.TIOCSWINSZ, struct.pack("4H", 24, 80, 0, 0))
        self.mode = termios.tcgetattr(self.terminal)
        command = [os.environ["PROGRAM"], *arguments]
        self.process = subprocess.Popen(
            command, stdin=self.terminal, stdout=self.terminal, stderr=stderr
        )
        self.press("", "Climb")

    def read(self):
        is_ready = select.select([self.keyboard], [], [], 0.1)[0]
        return os.read(self.keyboard, 65536) if is_ready else b""

    def press(self, keys, word):
        """Types the keys, and redraws the screen in full until it shows the word."""
        os.write(self.keyboard, keys.encode() + (b"\x0c" if keys else b""))
        output, deadline = b"", time.monotonic() + 50
        while word.encode() not in output:
            if time.monotonic() > deadline or self.process.poll() is not None:
                self.process.kill()
                raise AssertionError(f"{word!r} wasn't shown: {output[-3000:]!r}")
            output += self.read()

    def wait(self):
        """Returns the exit status, having checked that the terminal was put back."""
        self.last_output = b""
        while self.process.poll() is None or select.select([self.keyboard], [], [], 0)[0]:
            self.last_output += self.read()
        assert termios.tcgetattr(self.terminal) == self.mode
        return self.process.returncode

    def quit(self):
        os.write(self.keyboard, b"q")
        assert self.wait() == 0


def draws_the_ramp_in_the_readme():
    planner = Planner("entrance.json")
    planner.press("d600\r", "600")
    planner.press("lr" + "tttt" + "\r8000\r" + "f", "Run")
    planner.press("l", "PASSES")
    planner.press("g-80\r", "FAILS")
    planner.press("\t\t" + RIGHT * 2, "PASSES")
    planner.press("p", "HANDRAILS")
    planner.press("i", "inches.")
    planner.quit()
    with open("entrance.json") as file:
        lengths = [piece["length"] for piece in json.load(file)["pieces"]]
    assert lengths == [2400, 4200, 1500, 4000, 1500], lengths


def stops_at_a_signal():
    planner = Planner("--example")
    planner.process.terminate()
    assert planner.wait() == -signal.SIGTERM


def prints_a_plan_that_has_no_file():
    for key, status in [(b"q", 0), (b"\x03", 130), (None, -signal.SIGTERM)]:
        planner = Planner(stderr=subprocess.PIPE)
        planner.press("d600\r", "600")
        if key:
            os.write(planner.keyboard, key)
        else:
            planner.process.terminate()
        assert planner.wait() == status
        printed = planner.last_output[planner.last_output.index(b"{") :]
        assert json.loads(printed)["door"]["height"] == 600
        [advice] = planner.process.stderr.read().splitlines()
        assert b"To keep it" in advice, advice


def answers_quickly_with_200_heights():
    """The ground falls 1:50 from the wall, and the last landing is 6 m wide."""
    places = [(i % 10 * 1300 + i * 37 % 300, i // 10 * 800 + i * 3 % 5 * 50) for i in range(200)]
    plan = {
        "yard": {"width": 12_000, "depth": 16_000},
        "door": {"x": 5000, "height": 300},
        "spots": [{"x": x, "y": y, "height": -y // 50} for x, y in places],
        "pieces": [
            {"kind": "landing", "length": 2400, "width": 1500},
            {"kind": "run", "length": 7300, "width": 1200},
            {"kind": "landing", "length": 1500, "width": 6000},
        ],
    }
    with open("survey.json", "w") as file:
        json.dump(plan, file)

    planner = Planner("survey.json")
    planner.press("\t", "PASSES")
    started = time.monotonic()
    for step in range(1, 11):
        planner.press(DOWN, f"{7300 + 100 * step}×1200")
    each = (time.monotonic() - started) / 10
    print(f"with 200 heights, a key took {each:.3f} s")
    assert each < 0.25, each
    planner.press("p", "-244.")
    planner.quit()


def copes_with_the_largest_figures():
    """A hundred pieces of the greatest size, with the closest posts, over 200 extreme heights."""
    most = 100_000
    plan = {
        "yard": {"width": most, "depth": most},
        "door": {"x": most, "width": most, "height": 10_000_000},
        "limits": {"steepest": 1000, "post_spacing": 100, "rail_height": most},
        "spots": [{"x": i * 500, "y": i * 7919 % most, "height": -10_000_000 + i} for i in range(200)],
        "obstacles": [{"x": i * 500, "y": most, "width": most, "depth": most} for i in range(200)],
        "pieces": [
            {"kind": "run" if i % 2 else "landing", "length": most, "width": most, "shift": -most // 2}
            for i in range(100)
        ],
    }
    with open("large.json", "w") as file:
        json.dump(plan, file)

    planner = Planner("large.json")
    started = time.monotonic()
    planner.press(UP, "99900")
    print(f"a move took {time.monotonic() - started:.2f} s")
    planner.press("p", "measured")
    planner.press(END, "Run")
    print(f"with the schedule, {time.monotonic() - started:.2f} s")
    started = time.monotonic()
    planner.press("i", "/8")
    print(f"inches took {time.monotonic() - started:.2f} s")
    planner.quit()


def opened(plan):
    with open("site.json", "w") as file:
        json.dump(plan, file)
    return Planner("site.json")


def falling(width, depth, height):
    return [{"x": x, "y": y, "height": height if y else 0} for x in (0, width) for y in (0, depth)]


def expect_quick_answer(planner, keys, word):
    started = time.monotonic()
    planner.press(keys, word)
    taken = time.monotonic() - started
    assert taken < 2, (word, taken)
    planner.quit()


def suggests_within_two_seconds():
    strip = {"width": 10_800, "depth": 2400}
    cases = [
        ({}, "1 of 5"),
        (
            {
                "yard": {"width": 2700, "depth": 16_000},
                "door": {"height": 300},
                "spots": falling(12_000, 16_000, -400),
            },
            "1 of 2",
        ),
        ({"yard": strip}, "1 of 1"),
        ({"yard": strip, "obstacles": [{"x": 5000, "y": 0, "width": 500, "depth": 500}]}, "1 of 1"),
        ({"yard": {"width": 10_799, "depth": 2400}}, "none was found"),
        (
            {
                "yard": {"width": 9000, "depth": 9000},
                "door": {"height": 200},
                "spots": falling(9000, 9000, -360),
            },
            "1 of 5",
        ),
        (
            {
                "yard": {"width": 8000, "depth": 6000},
                "door": {"x": 4000, "height": 500, "swing": "back_west_hinge"},
                "limits": {"min_width": 915, "min_landing": 1525, "turning_room": 1525},
            },
            "1 of 4",
        ),
        ({"door": {"height": 1200}}, "1 of 5"),
        ({"door": {"height": -40}}, "1 of 5"),
        ({"obstacles": [{"x": 2000, "y": 1000, "width": 500, "depth": 500}]}, "runs into"),
        # A landing that's buried, or a door that no three runs can reach, is seen at once.
        ({"door": {"height": -100}}, "none was found"),
        (
            {
                "yard": {"width": 100_000, "depth": 100_000},
                "door": {"x": 50_000, "height": 3000},
                "limits": {"max_run": 100_000},
            },
            "none was found",
        ),
    ]
    for plan, word in cases:
        expect_quick_answer(opened(plan), "s", word)

    expect_quick_answer(Planner("--example"), "s", "1 of 5")
    expect_quick_answer(Planner("--example"), "\t\ts", "1 of 2")


def stops_the_largest_search():
    """The longest runs in the largest yard, whose 200 heights are too steep for any foot."""
    most = 100_000
    places = [(i * 500, i * 7919 % most) for i in range(200)]
    plan = {
        "yard": {"width": most, "depth": most},
        "door": {"x": most // 2, "height": -2000},
        "limits": {"max_run": most, "max_lip": 0},
        "spots": [{"x": x, "y": y, "height": -(x + y) // 20} for x, y in places],
        "obstacles": [{"x": i * 500, "y": 90_000, "width": 100, "depth": 100} for i in range(200)],
    }
    planner = opened(plan)
    planner.press("s", "Searching")
    time.sleep(1)
    started = time.monotonic()
    os.write(planner.keyboard, ESC.encode())
    planner.press("", "cancelled")
    print(f"Esc took {time.monotonic() - started:.2f} s")
    assert time.monotonic() - started < 2

    planner.press("s", "Searching")
    planner.quit()
    with open("site.json") as file:
        assert json.load(file) == plan


draws_the_ramp_in_the_readme()
stops_at_a_signal()
prints_a_plan_that_has_no_file()
answers_quickly_with_200_heights()
copes_with_the_largest_figures()
suggests_within_two_seconds()
stops_the_largest_search()
