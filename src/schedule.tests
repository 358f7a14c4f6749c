import ./plan { Door, Limits, Piece, Spot, Yard }
import ./samples { in_whole_inches, landing, run, straight, switchback }

// Returns the schedule's lines, without the spaces that line up its columns.
fn squeezed(design: Plan, units: Units = :millimetres) -> List<Text> {
  lines(design, Review.of(design), units).map(line => line.words().list().join(" "))
}

test "the schedule lists rises, handrail lengths and post heights" {
  text = squeezed(switchback())
  expect text[0].starts_with("PASSES")
  expect text.has("Run 2 3600 1200 450 150 300 1:12")
  expect text.has("Run 2 top 2700 1200 3613") and text.has("Total 24540")
  expect text.has("Run 2 7 3900 1200 0 350 1250")
}

test "it says how far the foot is from a measured height" {
  spots = [Spot { x: 3300, y: 3500, height: -20 }, Spot { x: 9000, y: 0, height: -20 }]
  text = squeezed(Plan { ..switchback(), spots })
  expect text.has("The foot is at 3000,3100, 500 from the nearest measured height.")
  expect text.has("Run 2 slopes 1:11.5, which is steeper than 1:12.")
}

// The ground is level at -100, and no limit that the lists use has its default.
test "every figure in the lists comes from what was entered" {
  design = Plan {
    yard: Yard { depth: 8200 },
    door: Door { height: 200, swing: :inward },
    limits: Limits { rail_height: 1000, post_spacing: 2000 },
    spots: [Spot { x: 1950, y: 7000, height: -100 }],
    pieces: [landing(), run(4000), landing(1500, 1200)],
  }

  expect squeezed(design) == [
    "PASSES. All figures are in millimetres.",
    "The door is at 200, and the ground at the foot is at -100.",
    "The foot is at 1950,7000, where the ground was measured.",
    "Climb 300 mm",
    "",
    "PIECES Length Width Top Bottom Rise Slope",
    "Landing 1 1500 1500 200 200 0 level",
    "Run 2 4000 1200 200 -100 300 1:13.33",
    "Landing 3 1500 1200 -100 -100 0 level",
    "",
    "HANDRAILS Plan side From left From wall Length",
    "Landing 1 right 2700 0 1500",
    "Landing 1 bottom 1200 1500 150",
    "Landing 1 bottom 2550 1500 150",
    "Landing 1 left 1200 0 1500",
    "Run 2 right 2550 1500 4012",
    "Run 2 left 1350 1500 4012",
    "Landing 3 right 2550 5500 1500",
    "Landing 3 left 1350 5500 1500",
    "Total 14324",
    "",
    "POSTS Number From left From wall Ground To deck To rail",
    "Landing 1 1 2700 0 -100 300 1300",
    "Landing 1 2 2700 1500 -100 300 1300",
    "Landing 1 3 1200 1500 -100 300 1300",
    "Landing 1 4 1350 1500 -100 300 1300",
    "Landing 1 5 2550 1500 -100 300 1300",
    "Landing 1 6 1200 0 -100 300 1300",
    "Run 2 7 2550 3500 -100 150 1150",
    "Run 2 8 2550 5500 -100 0 1000",
    "Run 2 9 1350 3500 -100 150 1150",
    "Run 2 10 1350 5500 -100 0 1000",
    "Landing 3 11 2550 7000 -100 0 1000",
    "Landing 3 12 1350 7000 -100 0 1000",
  ]
}

test "a ramp that slopes up from the door has negative rises, and the same rails" {
  text = squeezed(Plan { ..switchback(), spots: [Spot { x: 0, y: 0, height: 900 }] })
  expect text.has("Climb -450 mm = -300 + -150") and text.has("Run 2 3600 1200 450 750 -300 1:12")
  expect text.has("Run 2 top 2700 1200 3613") and text.has("Total 24540")
}

test "an even fall that's measured at the yard's corners gives the climb and the posts" {
  var design = straight([(0, 0, 0), (12_000, 0, 0), (0, 16_000, -400), (12_000, 16_000, -400)])
  design.door.height = 300
  text = squeezed(design)
  expect text[1] == "The door is at 300, and the ground at the foot is at -280."
  expect text[0].starts_with("PASSES") and text.has("Climb 580 mm")
  expect text.any(line => line.ends_with(" 1200 2400 -60 360 1260"))
}

test "the ground follows the shorter diagonal, in whatever order it was entered" {
  var left: List<(Int, Int, Int)> = [
    (950, 11_200, 10),
    (2950, 11_200, 30),
    (1950, 5200, -100),
    (1950, 15_200, -100),
  ]
  var entered = List<(Int, Int, Int)>()
  while not left.is_empty() { entered.push(left.remove(each(0..left.size))) }
  text = squeezed(straight(entered))
  expect text[1] == "The door is at 450, and the ground at the foot is at 20."
  expect text[0].starts_with("PASSES") and text.has("Climb 430 mm")
}

test "the opening lines and all three tables are given in inches" {
  text = squeezed(in_whole_inches(330, [4572]), :inches)
  expect text[..21] == [
    "PASSES. All figures are in inches.",
    "The door is at 13, and the ground at the foot is at 0.",
    "The foot is at 80,340. No ground height has been entered.",
    "Climb 13 in",
    "",
    "PIECES Length Width Top Bottom Rise Slope",
    "Landing 1 100 60 13 13 0 level",
    "Run 2 180 40 13 0 13 1:13.85",
    "Landing 3 60 40 0 0 0 level",
    "",
    "HANDRAILS Plan side From left From wall Length",
    "Landing 1 right 110 0 100",
    "Landing 1 bottom 50 100 10",
    "Landing 1 bottom 100 100 10",
    "Landing 1 left 50 0 100",
    "Run 2 right 100 100 180 1/2",
    "Run 2 left 60 100 180 1/2",
    "Landing 3 right 100 280 60",
    "Landing 3 left 60 280 60",
    "Total 701",
    "",
  ]
  expect text.has("Run 2 9 100 160 0 8 5/8 43 5/8")
}

test "the climb is shared among the runs in inches" {
  text = squeezed(in_whole_inches(270, [3048, 1524]), :inches)
  expect text[3] == "Climb 10 5/8 in = 7 1/8 + 3 1/2"
  expect text.has("Landing 3 60 40 3 1/2 3 1/2 0 level")
  expect text.has("Run 2 right 100 100 120 1/4") and text.has("Run 2 left 60 100 120 1/4")
  expect text.has("Run 4 right 100 280 60 1/8") and text.has("Run 4 left 60 280 60 1/8")
}

test "heights below zero are given in inches" {
  spots = [Spot { x: 2032, y: 7112, height: -181 }]
  text = squeezed(Plan { ..in_whole_inches(-10, [3048]), spots }, :inches)
  expect text[1..4] == [
    "The door is at -3/8, and the ground at the foot is at -7 1/8.",
    "The foot is at 80,280, where the ground was measured.",
    "Climb 6 3/4 in",
  ]
  expect text.has("Landing 1 1 110 0 -7 1/8 6 3/4 41 3/4")
}

test "problems stay in millimetres, and the first line says so" {
  var design = in_whole_inches(410, [4572])
  text = squeezed(design, :inches)
  expect text[0] == "FAILS: 1 problem. Problems are in millimetres, and other figures in inches."
  expect text[3..5] == ["Climb 16 1/8 in", "Run 2 slopes 1:11.15, which is steeper than 1:12."]

  design.limits.max_rise = 400
  expect squeezed(design, :inches).has("Run 2 rises 410, and the most is 400.")
  expect squeezed(design)[0] == "FAILS: 2 problems. All figures are in millimetres."
}

test "a yard with no ramp has no problems to list in inches, and its zeros have no sign" {
  text = squeezed(Plan { ..in_whole_inches(-1, []), pieces: [] }, :inches)
  expect text[0] == "NO RAMP YET. All figures are in inches."
  expect text[1] == "The door is at 0, and the ground at the foot is at 0."
  expect text.has("Total 0")
}

test "the distance to the nearest measured height is given in inches" {
  text = squeezed(Plan { ..switchback(), spots: [Spot { x: 3300, y: 3500, height: 0 }] }, :inches)
  expect text[2] == "The foot is at 118 1/8,122, 19 5/8 from the nearest measured height."
}

// Each rise is 100 mm, whose nearest eighth is 3 7/8.
test "equal rises are listed an eighth apart if that makes them add up" {
  text = squeezed(in_whole_inches(300, [1524, 1524, 1524]), :inches)
  expect text[3] == "Climb 11 3/4 in = 3 7/8 + 4 + 3 7/8"
  expect text.has("Run 4 60 40 7 7/8 3 7/8 4 1:15.24")
}

// The climb is 200 mm, whose nearest eighth is 7 7/8.
test "the climb and the posts reach from the listed ground to the listed door" {
  spots = [Spot { x: 0, y: 0, height: -100 }]
  text = squeezed(Plan { ..in_whole_inches(100, [3048]), spots }, :inches)
  expect text[1] == "The door is at 3 7/8, and the ground at the foot is at -3 7/8."
  expect text[3] == "Climb 7 3/4 in" and text.has("Landing 1 1 110 0 -3 7/8 7 3/4 42 3/4")
}

// 59 inches, the nearest to 1500 mm, is only 1498.6.
test "a handrail in inches is rounded up, and the total is of the lengths listed" {
  text = squeezed(Plan { pieces: [landing()] }, :inches)
  expect text.has("Landing 1 59 59 17 3/4 17 3/4 0 level")
  expect text.has("Landing 1 left 47 1/4 0 59 1/8") and text.has("Total 118 1/4")
}

test "the widest figures in inches line up, and leave room for the scroll bar" {
  height = each(10_000_000, -10_000_000)
  design = Plan {
    door: Door { height },
    limits: Limits { post_spacing: 100_000, rail_height: 100_000 },
    spots: [Spot { x: 0, y: 0, height: -height }],
    pieces: List.filled_by(100, i => Piece { ..run(99_998), width: 99_998, shift: -100_000 }),
  }

  page = lines(design, Review.of(design), :inches)
  tables = page.split_where(line => line.is_empty()).list()[1..]
  expect tables.size == 3 and page.any(line => line.contains("-393700 3/4"))
  for rows in tables {
    expect rows.all(row => row.size == rows[0].size and row.size <= 79)
  }
}
