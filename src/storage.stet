// Keeps a plan in a folder, as plan.json, with the sheets that are printed from it.
import io
import json
import ./plan { Plan, Refusal }
import ./records { Records }
import ./sheets { Sheet }

pub data Unreadable { reason: LogLine }

pub type Replaced {}

pub Replaced is Shown {
  fn text(self) -> LogLine {
    "plan.json was changed outside this planner. Move it aside to save"
  }
}

// `known` has the contents that this planner read or saved last. A save that fails may still have
// replaced the file, so after one there are two.
pub type PlanFile { path: Path, known: List<Frozen<List<u8>>> = [] }

pub fn PlanFile.new(folder: Path) -> PlanFile { PlanFile { path: "{folder}/plan.json" } }

fn PlanFile.contents(self) -> List<u8>? {
  io.read(@path) catch io.Error { reason: :missing, .. } { return none }
}

// Returns none if no plan has been saved. A damaged one fails, so that it isn't saved over.
pub fn PlanFile.load(edit self) -> Plan? {
  saved = try (@contents() catch e { fail Unreadable { reason: "can't read the plan: {e}" } })
  @known = [Frozen.of(saved)]
  Plan.of(json.decode_saved<Records>(saved)) catch e {
    fail Unreadable {
      reason: match e {
        json.Error(problem) => "plan.json is damaged: {problem}"
        Refusal(refusal) => "plan.json breaks a rule: {refusal}"
      },
    }
  }
}

// The folder's lock doesn't stop a plan from being copied in, or a new folder from taking its name.
pub fn PlanFile.save(edit self, plan: Plan) {
  found = @contents()
  if found is some(saved) and not @known.any(known => known.value == saved) { fail Replaced {} }

  contents = Frozen.of(encode(plan).into_bytes())
  @known = if found is some(saved) { [Frozen.of(saved), contents] } else { [contents] }
  io.save(@path, contents.value)
  @known = [contents]
}

pub fn encode(plan: Plan) -> Text { json.encode(plan.records) + "\n" }

// Returns where the sheet was saved.
pub fn save_sheet(folder: Path, sheet: Sheet) -> Text {
  path: Path = "{folder}/{sheet.file_name}"
  io.save(path, sheet.text)
  "{path.display()}"
}
