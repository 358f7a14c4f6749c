import system { FakeDisk }
import tasks
import ./plan { Door, Height }

with Fs, Disk, FileInfo, FileControl = FakeDisk.new()

fn version(height: Height) -> Plan { Plan { door: Door { height } } }

fn on_disk() -> Plan? { PlanFile.open("plan.json").saved }

fn saved_file() -> PlanFile {
  var file = PlanFile.open("plan.json")
  file.save(version(1))
  file
}

test "whatever another program puts in the file is left there" {
  var file = if each(true, false) { saved_file() } else { PlanFile.open("plan.json") }
  text: Text = each("shopping list", "", `{"bib":7}`, to_json(version(9)))
  io.save("plan.json", text)
  for _ in 0..2 {
    expect file.save(version(2)) fails Conflict.changed_elsewhere
  }

  expect io.read_text("plan.json") == text and not file.holds(version(2))
}

test "a file that can't be read isn't taken for a new one" {
  _ = saved_file()
  Fs.denied = ["plan.json"]
  expect PlanFile.open("plan.json") fails io.Error { reason: :denied, .. }
}

// Makes one of the changes that a save makes to the disk fail.
fn save_with_fault(edit file: PlanFile, design: Plan, change: Int) {
  Fs.failing_changes = [change]
  file.save(design) catch io.Error(_) {}
  Fs.failing_changes = []
}

// A save that fails late has already replaced the file. An undo then brings back the first plan.
test "saves that fail are never taken for saved, or for another program's work" {
  var file = saved_file()
  for design in [version(2), version(3)] {
    save_with_fault(edit file, design, each(0..10))
    for height in 1..=3 {
      expect not file.holds(version(height)) or on_disk() == version(height)
    }
  }

  file.save(version(1))
  expect file.holds(version(1)) and on_disk() == version(1)
}

test "a power cut leaves the old plan or the new one" {
  var file = saved_file()
  Disk.power_loss_after = each(0..10)
  file.save(version(2)) catch io.Error(_) {}
  Disk.restart(each(0..10))
  expect on_disk() == version(2) or (on_disk() == version(1) and not file.holds(version(2)))
}

test "of three copies that save at once, one succeeds and the others are refused" {
  _ = saved_file()
  files = List.filled_by(3, _ => PlanFile.open("plan.json"))
  simulate(only: [], () => {
    winners = tasks.map([0, 1, 2], i => {
      var file = copy files[i]
      file.save(version(10 + i)) catch Conflict(_) { return none }
      some(version(10 + i))
    })

    expect winners.filter(winner => winner is not none) == [on_disk()]
  })
}
