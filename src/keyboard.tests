// The whole program, with keys typed ahead of a repack.
import server/scenarios
import ./machine { ctrl_c, delete_part, pin_door, screen, start, start_saved_job, with_machine }

test "Ctrl-C during a repack drops the keys that are waiting, and keeps the work" with scenarios {
  with_machine(() => {
    first = start_saved_job()
    pin_door(first)
    first.type_text("r".repeat(30) + delete_part + ctrl_c)
    expect first.wait_for_exit(10s) == 130
    expect screen(start("kitchen")).contains("◆A1")
  })
}

test "however many keys are waiting, only Ctrl-C drops them, and only after a repack"
    with scenarios {
  set_time_limit(120s)
  with_machine(() => {
    first = start_saved_job()

    // A paste fills the queue cheaply, and a Ctrl-C inside one isn't a key.
    paste = "\x1b[200~{ctrl_c}{"x".repeat(each(0, 70_000))}\x1b[201~"
    is_interrupted = each(true, false)
    first.type_text("pr{paste}r{delete_part}{if is_interrupted { ctrl_c } else { "sq" }}")
    expect first.wait_for_exit(10s) == if is_interrupted { 130 } else { 0 }
    expect screen(start("kitchen")).contains(if is_interrupted { "◆A1" } else { "Press a to add" })
  })
}
