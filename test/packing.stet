// Measures how often a frame is left with a clash that could have been avoided, and fails if that
// is more often than README.md says.

import nudge { Rect, Scene }
import random

const frame = Rect { x: 0, y: 0, width: 400, height: 300 }
const gap = 8
const trials = 1000
const counts = [5, 10, 20, 30]

// README.md's table: for each fill, the percentage of frames that may be missed with each count.
const most_missed: List<(Int, List<Int>)> = [
  (45, [0, 0, 0, 0]),
  (50, [0, 0, 0, 0]),
  (55, [0, 0, 0, 0]),
  (60, [0, 0, 0, 0]),
  (65, [0, 0, 2, 23]),
  (70, [0, 1, 42]),
]

// Notes whose sides differ by up to three times, and that cover about `fill` percent of the frame.
fn notes(edit rng: random.Rng, count: Size, fill: Int) -> List<Rect> {
  sizes = List.filled_by(count, _ => (rng.between(60, 180), rng.between(45, 135)))
  wanted = F64(frame.width * frame.height * fill) / 100.0
  scale = (wanted / F64(sizes.sum(((width, height)) => width * height))).sqrt()
  sizes.map(size => {
    width = (F64(size.0) * scale).round().to_int_clamped(0, frame.width)
    height = (F64(size.1) * scale).round().to_int_clamped(0, frame.height)
    (x, y) = (rng.between(0, frame.width - width), rng.between(0, frame.height - height))
    Rect { x, y, width, height, frame: 0 }
  })
}

// Tries many orders of placing the notes. It can miss a layout, so the count may be a little low.
fn finds_a_layout(edit rng: random.Rng, take boxes: List<Rect>) -> Bool {
  for _ in 0..200 {
    rng.shuffle(edit boxes)
    var placed = List<Rect>()
    for box in boxes { placed.push(in_first_corner(box, placed) else break) }
    if placed.size == boxes.size { return true }
  }

  false
}

fn in_first_corner(box: Rect, placed: [Rect]) -> Rect? {
  columns = ([0] + placed.map(each => each.x + each.width + gap)).sorted()
  rows = ([0] + placed.map(each => each.y + each.height + gap)).sorted()
  for y in rows.filter(row => row + box.height <= frame.height) {
    for x in columns.filter(column => column + box.width <= frame.width) {
      moved = Rect { ..box, x, y }
      if placed.all(each => is_before(each, moved) or is_before(moved, each)) { return moved }
    }
  }

  none
}

fn is_before(a: Rect, b: Rect) -> Bool { a.x + a.width + gap <= b.x or a.y + a.height + gap <= b.y }

fn main() -> u8 {
  var is_as_said = true
  for (fill, limits) in most_missed {
    for column, most_percent in limits {
      count = counts[column]
      var resolved = 0, missed = 0
      for seed in 0..trials {
        var rng = random.new(u32(seed))
        group = notes(edit rng, count, fill)
        if nudge.separate(Scene { boxes: [frame] + group, gap }).unresolved.is_empty() {
          resolved += 1
        } else if finds_a_layout(edit rng, group) {
          missed += 1
        }
      }

      Console.print("{count} notes, {fill}% full: missed {missed} of {resolved + missed} layouts")
      if missed * 100 > most_percent * (resolved + missed) or resolved == 0 { is_as_said = false }
    }
  }

  if is_as_said { 0 } else { 1 }
}
