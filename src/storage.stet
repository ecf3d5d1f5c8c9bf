// A job's folder, which holds:
//
//     job.json       the job, its layouts and the stock that's left after it
//     cut-list.txt   the cut list for that job.json
//     unsaved.json   only after an interruption: the work that hadn't been saved
import io
import json { Json }
import ./cut_list
import ./inventory
import ./job { Job, Stock }
import ./layout { Sheet }
import ./plan { Flaw, Plan }

// A plan, and other attempts at the same job.
pub data Work { plan: Plan, attempts: List<Plan> = [] }

// Lengths are in nanometers. `job.stock` is the stock before the job is cut.
data SavedJob {
  job: Job,
  layout: List<Sheet>,
  attempts: List<List<Sheet>>,
  stock_left: List<Stock>,
}

SavedJob is Json { is_saved = true }

// A saved job whose layouts have been checked.
data CheckedJob { work: Work, stock_left: List<Stock> }

pub data Unreadable { message: Text }

// Whenever this stops, the folder has the old job or the new, and no cut list but that job's. A cut
// list for another layout could ruin a sheet, so the old one goes first.
pub fn save(folder: Path, work: Work) {
  (job_text, list_text) = (encode(work), cut_list.write(work.plan))

  // Unsaved work is what's shown when the job is opened, so it must never be older than the job.
  if has_unsaved(folder) { keep_unsaved(folder, work) }
  io.remove("{folder}/cut-list.txt")
  write(folder, "job.json", job_text)
  write(folder, "cut-list.txt", list_text)
  drop_unsaved(folder)
}

pub fn has_unsaved(folder: Path) -> Bool { io.exists("{folder}/unsaved.json") }
pub fn keep_unsaved(folder: Path, work: Work) { write(folder, "unsaved.json", encode(work)) }
pub fn drop_unsaved(folder: Path) { io.remove("{folder}/unsaved.json") }

// A link could lead out of the folder, so it's the link that's replaced, and not its target.
fn write(folder: Path, name: Str, text: Str) {
  path: Path = "{folder}/{name}"
  if io.stat_no_follow(path)?.kind != :link { return io.save(path, text) }
  draft: Path = "{folder}/{name}.new"
  io.save(draft, text)
  io.rename(draft, path)
}

// Whether a job is saved or set aside there.
pub fn has_job(folder: io.Folder) -> Bool {
  folder.exists("job.json") or folder.exists("unsaved.json")
}

pub fn load(folder: Path) -> Work? { read_job("{folder}/job.json")?.work }
pub fn load_unsaved(folder: Path) -> Work? { read_job("{folder}/unsaved.json")?.work }

// A job with no parts yet, which has the settings of the one in `folder` and the stock that it
// left.
pub fn job_after(folder: Path) -> Job? {
  saved = try read_job("{folder}/job.json")
  Job { settings: saved.work.plan.job.settings, stock: saved.stock_left }.respelled()
}

pub fn encode(work: Work) -> Text {
  json.pretty(json.encode(SavedJob {
    job: work.plan.job,
    layout: work.plan.sheets,
    attempts: work.attempts.map(attempt => attempt.sheets),
    stock_left: inventory.stock_left(work.plan),
  }))
}

// The file may have been edited, so each of its layouts is checked like any other.
fn read_job(path: Path) -> CheckedJob? {
  bytes = io.read(path) catch io.Error { reason: :missing, .. } { return none }
  saved = json.decode_saved<SavedJob>(bytes) catch e {
    fail Unreadable { message: "{path.display()} isn't a saved job: {e}" }
  }

  job = saved.job.respelled()
  work = Work {
    plan: checked(path, job, saved.layout),
    attempts: saved.attempts.map(sheets => checked(path, job, sheets)),
  }

  CheckedJob { work, stock_left: saved.stock_left }
}

fn checked(path: Path, job: Job, sheets: [Sheet]) -> Plan {
  // A sheet that isn't in stock has no rank, and is about to be refused.
  ranks = layout.material_ranks(job)
  by_material = sheets.sorted_by(sheet => ranks.get(sheet.id.stock) else ranks.size)
  Plan.of(job, by_material) catch flaw {
    fail Unreadable { message: "{path.display()} has a bad layout: {flaw.message}" }
  }
}
