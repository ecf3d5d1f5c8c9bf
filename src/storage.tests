import sim
import system { FakeDisk }
import ./any_plan { AnyPlan, MixedPlan }
import ./fill
import ./helpers { AnyPart, AnyStock, any_job, job_of, part, stock }

with Fs, Disk, FileInfo, FileControl = FakeDisk.new()

fn doors(quantity: Int) -> Work {
  Work { plan: fill.complete(job_of([part(60, 48, quantity)], [stock(96, 48, 3)]), []) }
}

test "a job comes back as it was saved" (parts: List<AnyPart>, on_hand: List<AnyStock>) {
  job = any_job(parts, on_hand)
  work = Work { plan: fill.complete(job, []), attempts: [Plan.empty(job)] }
  io.make_folders("job")
  expect load("job") is none
  save("job", work)
  expect load("job") == work
}

test "however often a job is saved and opened, its offcut is added once" {
  io.make_folders("job")
  save("job", doors(1))
  for _ in 0..3 { save("job", load("job") else panic("it was saved")) }
  expect job_after("job")?.stock
    == [stock(96, 48, 2), Stock { ..stock(35, 48, 1, :leftover), name: "Ply offcut" }]
}

test "pins and hand moves come back, and the next job gets the stock that the last save left" (
  drawn: AnyPlan,
  mixed: MixedPlan,
) {
  plan = if each(true, false) { drawn.plan() } else { mixed.plan() }
  earlier = fill.complete(plan.job, [])
  work = Work { plan, attempts: [earlier] }
  io.make_folders("job")
  save("job", Work { plan: earlier })
  for _ in 0..2 {
    save("job", work)
    expect load("job") == work
    expect job_after("job")
      == Job { settings: plan.job.settings, stock: inventory.stock_left(plan) }
  }
}

test "a file that's damaged, or whose layout can't be sawn, is refused" {
  io.make_folders("job")
  good = encode(doors(1))
  bad = each(
    "shopping list",
    good[..50],
    good.replace(`"x": 0`, `"x": 1000000000`),
    good.replace(`"part": 0`, `"part": 7`),
  )
  for name in ["job.json", "unsaved.json"] { io.save("job/{name}", bad) }
  expect load("job") fails Unreadable { .. }
  expect load_unsaved("job") fails Unreadable { .. }
  expect job_after("job") fails Unreadable { .. }
}

test "whatever fails in a save, the job is whole and the cut list isn't another job's" {
  io.make_folders("job")
  save("job", doors(1))
  simulate(() => sim.with_crashes(() => {
    save("job", doors(2)) catch _ {}
  }))

  Disk.restart(Sim.below(9))

  work = load("job") else panic("the job is gone")
  expect work == doors(1) or work == doors(2)
  if Fs.files.get("job/cut-list.txt") is some(list) { expect list == cut_list.write(work.plan) }
}

// What the user is shown when the job is next opened.
fn reopened() -> Work? { load_unsaved("job") else load("job") }

test "work that was set aside doesn't come back over a later save that was cut short" {
  io.make_folders("job")
  save("job", doors(1))
  keep_unsaved("job", doors(2))

  // The save gets as far as the cut list.
  Fs.max_file_size = encode(doors(3)).size
  expect save("job", doors(3)) fails io.Error { .. }
  expect load("job") == doors(3) and reopened() == doors(3)
}

test "wherever a save of recovered work stops, the job reopens with the latest that's on the disk" {
  io.make_folders("job")
  save("job", doors(1))
  keep_unsaved("job", doors(2))
  simulate(() => sim.with_crashes(() => {
    save("job", doors(3)) catch _ {}
  }))

  Disk.restart(Sim.below(9))
  expect reopened() == doors(3) or (reopened() == doors(2) and load("job") == doors(1))
}
