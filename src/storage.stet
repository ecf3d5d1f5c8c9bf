// Reads and writes the files in a job's folder. Whatever is loaded or written is noted in `Known`,
// which makes it this window's own to replace.
import io
import json { Json }
import ./cut_list
import ./inventory
import ./job { Job, Stock }
import ./known { Known }
import ./layout { Sheet }
import ./plan { Flaw, Plan }

pub type File =
  | job       // the job, its layouts and the stock that's left after it
  | cut_list  // the cut list for that job
  | unsaved   // only after an interruption: the work that hadn't been saved

// A plan, and other attempts at the same job.
pub data Work { plan: Plan, attempts: List<Plan> = [] }

// Lengths are in nanometers. `job.stock` is the stock before the job is cut.
data SavedJob {
  job: Job,
  layout: List<Sheet>,
  attempts: List<List<Sheet>>,
  stock_left: List<Stock>,
}

SavedJob is Json { is_saved = true }

// A saved job whose layouts have been checked.
data CheckedJob { work: Work, stock_left: List<Stock> }

pub data Unreadable { message: Text }

// These have to be literals. A path whose name is data can't be read through a link that leaves the
// folder.
pub fn File.path(self, folder: Path) -> Path {
  match self {
    :job => "{folder}/job.json"
    :cut_list => "{folder}/cut-list.txt"
    :unsaved => "{folder}/unsaved.json"
  }
}

pub fn File.file_name(self) -> Text { "{@path(".").name() else panic("each path ends in a name")}" }

pub fn File.exists(self, folder: Path) -> Bool { io.exists(@path(folder)) }

// Whenever this stops, the folder has the old job or the new, and no cut list but that job's. A cut
// list for another layout could ruin a sheet, so the old one goes first.
pub fn save(folder: Path, work: Work) {
  // It changes nothing until it has seen that no other job is there.
  claim before write(_, _, _) { is_taken(folder) returned false }
  claim before io.remove(_, _) { is_taken(folder) returned false }

  (job_text, list_text) = (encode(work), cut_list.write(work.plan))

  // Those take a while on a large job, so the folder may have been taken since it was chosen.
  if is_taken(folder) { fail io.error(folder, :changed) }

  // Unsaved work is what's shown when the job is opened, so it must never be older than the job.
  if File.unsaved.exists(folder) { write(folder, :unsaved, job_text) }
  io.remove(File.cut_list.path(folder))
  write(folder, :job, job_text)
  write(folder, :cut_list, list_text)
  drop_unsaved(folder)
}

pub fn keep_unsaved(folder: Path, work: Work) {
  claim before write(_, _, _) { is_taken(folder) returned false }

  text = encode(work)
  if is_taken(folder) { fail io.error(folder, :changed) }
  write(folder, :unsaved, text)
}

pub fn drop_unsaved(folder: Path) { io.remove(File.unsaved.path(folder)) }

// A link could lead out of the folder, so it's the link that's replaced, and not its target.
fn write(folder: Path, file: File, text: Str) {
  // With the name as data, no write can follow a link out, even one that's in the draft's place.
  name = file.file_name()
  path: Path = "{folder}/{name}"
  Known.note_attempt(path.display(), text)
  if io.stat_no_follow(path)?.kind == :link {
    draft: Path = "{folder}/{name}.new"
    io.save(draft, text)
    io.rename(draft, path)
  } else {
    io.save(path, text)
  }

  Known.note(path.display(), text)
}

// Whether the folder has someone else's job, saved or set aside.
pub fn is_taken(folder: Path) -> Bool {
  File.job.is_foreign(folder) or File.unsaved.is_foreign(folder)
}

// Whether there's anything there but what this window last read or wrote.
pub fn File.is_foreign(self, folder: Path) -> Bool {
  path = @path(folder)

  // Replacing a link that's in place of unsaved work loses nothing, so only a file counts there.
  if self is :unsaved and io.stat_no_follow(path)?.kind != :file { return false }
  found = io.stat(path) else return false
  if found.kind != :file { return true }
  bytes = io.read(path) catch io.Error { reason: :denied, .. } { return true }
  not Known.has(path.display(), bytes)
}

pub fn load(folder: Path) -> Work? { read_and_note(File.job.path(folder))?.work }
pub fn load_unsaved(folder: Path) -> Work? { read_and_note(File.unsaved.path(folder))?.work }

// A job with no parts yet, which has the settings of the one in `folder` and the stock that it
// left.
pub fn job_after(folder: Path) -> Job? {
  saved = try read_and_note(File.job.path(folder))
  Job { settings: saved.work.plan.job.settings, stock: saved.stock_left }.respelled()
}

pub fn encode(work: Work) -> Text {
  json.pretty(json.encode(SavedJob {
    job: work.plan.job,
    layout: work.plan.sheets,
    attempts: work.attempts.map(attempt => attempt.sheets),
    stock_left: inventory.stock_left(work.plan),
  }))
}

fn read_and_note(path: Path) -> CheckedJob? {
  bytes = io.read(path) catch io.Error { reason: :missing, .. } { return none }
  Known.note(path.display(), bytes)
  decode(path, bytes)
}

// The file may have been edited, so each of its layouts is checked like any other.
fn decode(path: Path, bytes: [u8]) -> CheckedJob {
  saved = json.decode_saved<SavedJob>(bytes) catch e {
    fail Unreadable { message: "{path.display()} isn't a saved job: {e}" }
  }

  job = saved.job.respelled()
  work = Work {
    plan: checked(path, job, saved.layout),
    attempts: saved.attempts.map(sheets => checked(path, job, sheets)),
  }

  CheckedJob { work, stock_left: saved.stock_left }
}

fn checked(path: Path, job: Job, sheets: [Sheet]) -> Plan {
  var by_material = copy sheets
  layout.sort_by_material(job, edit by_material, sheet => sheet.id)
  Plan.of(job, by_material) catch flaw {
    fail Unreadable { message: "{path.display()} has a bad layout: {flaw.message}" }
  }
}
