// Keeps track of how far each outcome that's being worked out has looked into the input. An edit
// from there on can't change it.
//
// Its end and its furthest failure don't say that, since they leave out lookaheads and quiet ops.

// Each number is one past the last position that was looked at.
pub type Reach { innermost: Size = 0, outer: List<Size> = [] }

pub fn Reach.new() -> Reach { Reach {} }

pub fn Reach.clear(edit self) {
  @innermost = 0
  @outer.clear()
}

// Notes that `count` positions were looked at, from `start` on. The input's end counts as one.
pub fn Reach.look(edit self, start: Size, count: Size) {
  @innermost = max(@innermost, start + count)
}

// Begins an outcome, inside the one that's being worked out.
pub fn Reach.open(edit self, start: Size) { @outer.push(replace(edit @innermost, start)) }

// Ends the innermost outcome, and returns how many positions it looked at.
pub fn Reach.close(edit self, start: Size) -> Size {
  count = @innermost - start
  @innermost = max(@innermost, @outer.pop() else panic("each outcome that ends was begun"))
  count
}
