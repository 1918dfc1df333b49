// Keeps a plan in a folder, as plan.json, with the sheets that are printed from it.
import io
import json
import ./plan { Plan, Refusal }
import ./records { Records }
import ./sheets { Sheet }

pub data Unreadable { reason: LogLine }

// Returns none if no plan has been saved. A damaged one fails, so that it isn't saved over.
pub fn load(folder: Path) -> Plan? {
  saved = io.read("{folder}/plan.json") catch e {
    if e.reason is :missing { return none }
    fail Unreadable { reason: "can't read the plan: {e}" }
  }

  Plan.of(json.decode_saved<Records>(saved)) catch e {
    fail Unreadable {
      reason: match e {
        json.Error(problem) => "plan.json is damaged: {problem}"
        Refusal(refusal) => "plan.json breaks a rule: {refusal}"
      },
    }
  }
}

pub fn save(folder: Path, plan: Plan) { io.save("{folder}/plan.json", encode(plan)) }

pub fn encode(plan: Plan) -> Text { json.encode(plan.records) + "\n" }

// Returns where the sheet was saved.
pub fn save_sheet(folder: Path, sheet: Sheet) -> Text {
  path: Path = "{folder}/{sheet.file_name}"
  io.save(path, sheet.text)
  "{path.display()}"
}
