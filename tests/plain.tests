// Slow, obvious versions of the rules, written from the specification. They call nothing of the
// package's.

import nudge { Clash, Point, Rect, Scene }

pub fn rect(x: Int, y: Int, width: Int, height: Int) -> Rect { Rect { x, y, width, height } }

pub fn corners(scene: Scene) -> List<Point> { scene.boxes.map(box => Point { x: box.x, y: box.y }) }

// Measures the space between every two boxes.
pub fn clashes(scene: Scene, positions: [Point]) -> List<Clash> {
  var found = List<Clash>()
  for first, a in scene.boxes {
    for second in first + 1..scene.boxes.size {
      (b, p, q) = (scene.boxes[second], positions[first], positions[second])
      sideways = max(q.x - p.x - a.width, p.x - q.x - b.width)
      vertical = max(q.y - p.y - a.height, p.y - q.y - b.height)
      if max(sideways, vertical) < scene.gap { found.push(Clash { first, second }) }
    }
  }

  found
}
