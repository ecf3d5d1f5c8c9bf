// Rectangles on a sheet, in nanometers from its top left corner. The grain runs along x.

pub type Axis = x | y

pub fn Axis.other(self) -> Axis {
  if self is :x { :y } else { :x }
}

pub data Rect { left: Int, top: Int, right: Int, bottom: Int }

pub fn Rect.at(x: Int, y: Int, length: Int, width: Int) -> Rect {
  Rect { left: x, top: y, right: x + length, bottom: y + width }
}

pub fn Rect.length(self) -> Int { @right - @left }
pub fn Rect.width(self) -> Int { @bottom - @top }
pub fn Rect.area(self) -> i128 { i128(@length()) * i128(@width()) }
pub fn Rect.is_empty(self) -> Bool { @right <= @left or @bottom <= @top }

pub fn Rect.start(self, axis: Axis) -> Int {
  if axis is :x { @left } else { @top }
}

pub fn Rect.end(self, axis: Axis) -> Int {
  if axis is :x { @right } else { @bottom }
}

// The part that lies before this position, which may be empty.
pub fn Rect.before(self, axis: Axis, at: Int) -> Rect {
  match axis {
    :x => Rect { ..self, right: min(@right, at) }
    :y => Rect { ..self, bottom: min(@bottom, at) }
  }
}

// The part that lies after this position, which may be empty.
pub fn Rect.after(self, axis: Axis, at: Int) -> Rect {
  match axis {
    :x => Rect { ..self, left: max(@left, at) }
    :y => Rect { ..self, top: max(@top, at) }
  }
}

pub fn Rect.contains(self, inner: Rect) -> Bool {
  @left <= inner.left and inner.right <= @right and @top <= inner.top and inner.bottom <= @bottom
}

// Whether a blade of this width can pass between the two.
pub fn Rect.is_clear_of(self, other: Rect, kerf: Int) -> Bool {
  @right + kerf <= other.left
    or other.right + kerf <= @left
    or @bottom + kerf <= other.top
    or other.bottom + kerf <= @top
}
