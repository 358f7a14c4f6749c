import ./plan { Spot }
import ./samples { switchback }

// Returns the schedule's lines, without the spaces that line up its columns.
fn squeezed(design: Plan) -> List<Text> {
  lines(design, Review.of(design)).map(line => line.words().list().join(" "))
}

test "the schedule lists rises, handrail lengths and post heights" {
  text = squeezed(switchback())
  expect text[0].starts_with("PASSES")
  expect text.has("Run 2 3600 1200 450 150 300 1:12")
  expect text.has("Run 2 top 2700 1200 3613") and text.has("Total 24540")
  expect text.has("Run 2 7 3900 1200 0 350 1250")
}

test "it says how far the foot is from a measured height" {
  spots = [Spot { x: 3300, y: 3500, height: -20 }, Spot { x: 9000, y: 0, height: -20 }]
  text = squeezed(Plan { ..switchback(), spots })
  expect text.has("The foot is at 3000,3100, 500 from the nearest measured height.")
  expect text.has("Run 2 slopes 1:11.5, which is steeper than 1:12.")
}
