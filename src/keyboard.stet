// Looks ahead for Ctrl-C, which arrives as a key and would otherwise wait behind all the others.
import screen_io { ScreenIo }
import tasks
import extra/tui

const chunk_size = 65_536

// Long enough to read what has already been typed.
const time_to_look = 10ms

pub shared port Typed = TypeAhead {
  add,
  next,
  has_ctrl_c,
  skip_to_ctrl_c,
  is_skipping,
  reach_ctrl_c,
}

// `waiting` has been read from the terminal, but not yet passed on. `ctrl_c_count` is how many
// times Ctrl-C has been read, and hasn't yet reached the view.
pub type TypeAhead {
  parser: tui.InputParser,
  waiting: List<u8> = [],
  ctrl_c_count: Size = 0,
  skips_keys: Bool = false,
}

pub fn TypeAhead.new() -> TypeAhead { TypeAhead { parser: tui.InputParser.new(chunk_size) } }

pub fn is_ctrl_c(event: tui.Event) -> Bool { event is :key(:char('c'), :ctrl) }

fn TypeAhead.add(edit self, bytes: [u8]) {
  @waiting.extend(bytes)
  @parser.push(bytes)
  while @parser.next_without_alt() is some(event) {
    if is_ctrl_c(event) { @ctrl_c_count += 1 }
  }
}

fn TypeAhead.next(edit self, max_bytes: Size) -> List<u8> {
  rest = @waiting.split_off(min(max_bytes, @waiting.size))
  replace(edit @waiting, rest)
}

fn TypeAhead.has_ctrl_c(self) -> Bool { @ctrl_c_count > 0 }
fn TypeAhead.skip_to_ctrl_c(edit self) { @skips_keys = true }
fn TypeAhead.is_skipping(self) -> Bool { @skips_keys }

fn TypeAhead.reach_ctrl_c(edit self) {
  @skips_keys = false

  // The view's parser stops waiting for the end of an escape sequence, so it can find one more.
  if @ctrl_c_count > 0 { @ctrl_c_count -= 1 }
}

// Wraps the terminal, so that every key goes through `Typed`.
pub data Keyboard {}

pub Keyboard is ScreenIo {
  forward size, palette, is_full_screen, hold, release, draw, write, wait_for_resize, suspend

  fn read(self, max_bytes: Size) -> ScreenIo.read {
    waiting = Typed.next(max_bytes)
    if not waiting.is_empty() { return :bytes(waiting) }
    answer = ScreenIo.read(max_bytes)
    :bytes(bytes) = answer else return answer
    Typed.add(bytes)
    :bytes(Typed.next(max_bytes))
  }
}

// Call this on the terminal's own ScreenIo, and not on a Keyboard.
pub fn is_ctrl_c_waiting() -> Bool {
  while not Typed.has_ctrl_c() {
    :bytes(bytes) =
      tasks.limit_waits(time_to_look, () => ScreenIo.read(chunk_size)) else return false
    Typed.add(bytes)
  }

  true
}
