// Keeps a plan in a JSON file.
import io
import json
import ./plan { Plan }

pub table Conflict  | message: LogLine {
  changed_elsewhere | "another program has changed the file"
}

Conflict is Shown {
  fn text(self) -> LogLine { @message }
}

pub type PlanFile {
  path: Path,
  // What the file held when it was last read or written.
  pub readonly saved: Plan?,
  // A save that failed may still have reached the file.
  attempted: Plan? = none,
  // Since the last save failed, there's no telling what the file holds.
  is_in_doubt: Bool = false,
}

pub fn PlanFile.open(path: Path) -> PlanFile {
  bytes = io.read(path) catch io.Error { reason: :missing, .. } {
    return PlanFile { path, saved: none }
  }

  PlanFile { path, saved: json.decode_saved<Plan>(bytes) }
}

pub fn PlanFile.holds(self, design: Plan) -> Bool { not @is_in_doubt and @saved == design }

// Never overwrites what someone else has saved in the meantime.
pub fn PlanFile.save(edit self, design: Plan) {
  // After a failure, no plan is taken for saved.
  claim every other: Plan { @holds(other) == (succeeds and other == design) }

  @is_in_doubt = true
  path = copy @path
  io.update(path, wait: 1s, f: contents => {
    if contents is some(bytes) {
      found = json.decode_saved<Plan>(bytes) catch _ { fail Conflict.changed_elsewhere }
      if @saved != found and @attempted != found { fail Conflict.changed_elsewhere }
      @saved = found
    }

    @attempted = design
    to_json(design).into_bytes()
  })

  (@saved, @attempted, @is_in_doubt) = (design, none, false)
}

pub fn to_json(design: Plan) -> Text { json.pretty(json.encode(design)) + "\n" }
