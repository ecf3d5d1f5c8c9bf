import sim
import system { FakeDisk }
import ./any_plan { AnyJob, AnyPlan, MixedPlan }
import ./fill
import ./helpers { birch, job_of, maple, part, placed, sheet_of, sides_and_back, stock }
import ./length { inch }

with Fs, Disk, FileInfo, FileControl = FakeDisk.new()

// The sample job with A2 pinned, as the program saved it before it had materials.
const old_job: [u8] = embed "../test/before-materials/job.json"
const old_cut_list: [u8] = embed "../test/before-materials/cut-list.txt"

// A job with a pin, a leftover and a sheet to buy, as the program saved it before it had a trim.
const untrimmed_job: [u8] = embed "../test/before-trim/job.json"
const untrimmed_cut_list: [u8] = embed "../test/before-trim/cut-list.txt"

fn doors(quantity: Int) -> Work {
  Work { plan: fill.complete(job_of([part(60, 48, quantity)], [stock(96, 48, 3)]), []) }
}

test "a job comes back as it was saved" (drawn: AnyJob) {
  job = drawn.job()
  work = Work { plan: fill.complete(job, []), attempts: [Plan.empty(job)] }
  io.make_folders("job")
  expect load("job") is none
  save("job", work)
  expect load("job") == work
}

test "however often a job is saved and opened, its offcut is added once" {
  io.make_folders("job")
  save("job", doors(1))
  for _ in 0..3 { save("job", load("job") else panic("it was saved")) }
  expect job_after("job")?.stock
    == [stock(96, 48, 2), Stock { ..stock(35, 48, 1, :leftover), name: "Ply offcut" }]
}

test "pins and hand moves come back, and the next job gets the stock that the last save left" (
  drawn: AnyPlan,
  mixed: MixedPlan,
) {
  plan = if each(true, false) { drawn.plan() } else { mixed.plan() }
  earlier = fill.complete(plan.job, [])
  work = Work { plan, attempts: [earlier] }
  io.make_folders("job")
  save("job", Work { plan: earlier })
  for _ in 0..2 {
    save("job", work)
    expect load("job") == work
    expect job_after("job")
      == Job { settings: plan.job.settings, stock: inventory.stock_left(plan) }
  }
}

test "a file that's damaged, or whose layout can't be sawn, is refused" {
  io.make_folders("job")
  good = encode(doors(1))
  bad = each(
    "shopping list",
    good[..50],
    good.replace(`"x": 0`, `"x": 1000000000`),
    good.replace(`"part": 0`, `"part": 7`),
  )
  for name in ["job.json", "unsaved.json"] { io.save("job/{name}", bad) }
  expect load("job") fails Unreadable { .. }
  expect load_unsaved("job") fails Unreadable { .. }
  expect job_after("job") fails Unreadable { .. }
}

test "a job and unsaved work from before materials open with blanks, and print as they did" {
  io.make_folders("job")
  for name in ["job.json", "unsaved.json"] { io.save("job/{name}", old_job) }
  work = load("job") else panic("it was saved")
  expect load_unsaved("job") == work and work.plan.job.materials() == [""]
  expect cut_list.write(work.plan).bytes == old_cut_list
  expect job_after("job")?.stock == inventory.stock_left(work.plan)
}

test "a job from before the trim opens with none, and is saved with the same layout and cut list" {
  io.make_folders("job")
  io.save("job/job.json", untrimmed_job)
  work = load("job") else panic("it was saved")
  expect work.plan.job.settings.trim == 0
  expect work.plan.sheets == json.decode_saved<SavedJob>(untrimmed_job).layout
  save("job", work)
  expect load("job") == work and io.read("job/cut-list.txt") == untrimmed_cut_list
}

// Writes a file that has this job with these sheets, as someone might by hand.
fn write_edited(job: Job, sheets: [Sheet]) {
  io.make_folders("job")
  io.save("job/job.json", json.encode(SavedJob {
    job,
    layout: sheets,
    attempts: [],
    stock_left: job.stock,
  }))
}

test "a file that has a panel on another material is refused" {
  plan = fill.complete(sides_and_back(), [])
  var job = copy plan.job
  job.parts[1].material = each(maple, "")
  write_edited(job, plan.sheets)
  expect load("job") fails Unreadable { .. }
  expect job_after("job") fails Unreadable { .. }
}

test "a file's trim is read, and passed to the next job, unless a panel lies in it" {
  job = job_of([part(30, 20)], [stock(96, 48)], trim: inch)
  write_edited(job, [sheet_of([placed(0, 1, 1, 1)])])
  expect load("job")?.plan.job == job and job_after("job")?.settings == job.settings

  write_edited(job, [sheet_of([placed(0, 1, 0, 0)])])
  expect load("job") fails Unreadable { .. }
  expect job_after("job") fails Unreadable { .. }
}

test "a file's materials are spelled one way, and its sheets are put in their order" {
  plan = fill.complete(sides_and_back(), [])
  var job = copy plan.job
  job.parts[1].material = "1/4  Birch"
  job.stock[1].material = " {birch}"
  write_edited(job, plan.sheets.reversed())
  expect load("job") == Work { plan } and job_after("job")?.stock == plan.job.stock
}

test "whatever fails in a save, the job is whole and the cut list isn't another job's" {
  io.make_folders("job")
  save("job", doors(1))
  simulate(() => sim.with_crashes(() => {
    save("job", doors(2)) catch _ {}
  }))

  Disk.restart(Sim.below(9))

  work = load("job") else panic("the job is gone")
  expect work == doors(1) or work == doors(2)
  if Fs.files.get("job/cut-list.txt") is some(list) { expect list == cut_list.write(work.plan) }
}

// What the user is shown when the job is next opened.
fn reopened() -> Work? { load_unsaved("job") else load("job") }

test "work that was set aside doesn't come back over a later save that was cut short" {
  io.make_folders("job")
  save("job", doors(1))
  keep_unsaved("job", doors(2))

  // The save gets as far as the cut list.
  Fs.max_file_size = encode(doors(3)).size
  expect save("job", doors(3)) fails io.Error { .. }
  expect load("job") == doors(3) and reopened() == doors(3)
}

test "wherever a save of recovered work stops, the job reopens with the latest that's on the disk" {
  io.make_folders("job")
  save("job", doors(1))
  keep_unsaved("job", doors(2))
  simulate(() => sim.with_crashes(() => {
    save("job", doors(3)) catch _ {}
  }))

  Disk.restart(Sim.below(9))
  expect reopened() == doors(3) or (reopened() == doors(2) and load("job") == doors(1))
}

test "nothing is saved or set aside over a job that wasn't read or written here" {
  io.make_folders("job")
  save("job", doors(1))
  io.save("job/{each("job.json", "unsaved.json")}", encode(doors(2)))
  theirs = copy Fs.files
  expect save("job", doors(3)) fails io.Error { reason: :changed, .. }
  expect keep_unsaved("job", doors(3)) fails io.Error { reason: :changed, .. }
  expect Fs.files == theirs
}
