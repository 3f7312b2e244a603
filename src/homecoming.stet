// Settling slides a box along one axis at a time, so a neighbor's corner can keep it from a home
// that's free. This stage puts it straight back.

import ./rules { keeps_rules, rules_hold }
import ./scene { Point, Scene }
import ./sweep

// Returns whether it moved anything. Each move lowers the cost, and makes no clash.
internal fn send_home(scene: Scene, edit positions: List<Point>) -> Bool {
  proved require rules_hold(scene, positions)
  claim rules_hold(scene, positions)
  claim result or positions == old positions

  var has_moved = false
  for box, squatters in squatters_by_home(scene, positions) {
    if positions[box] == scene.boxes[box].home() or not squatters.is_empty() { continue }

    var moved = copy positions
    moved[box] = scene.boxes[box].home()
    if keeps_rules(scene, moved) and new_rivals(scene, positions, moved, box).is_empty() {
      (positions, has_moved) = (moved, true)
    }
  }

  has_moved
}

// For each box, the others that it would newly clash with at home. One sweep finds them all, by
// giving each box a twin that has stayed there.
fn squatters_by_home(scene: Scene, positions: [Point]) -> List<List<Size>> {
  count = scene.boxes.size
  twinned = Scene { boxes: scene.boxes + scene.boxes, gap: scene.gap }
  var found = List.filled(count, List<Size>())
  for clash in sweep.clashes(twinned, positions + scene.homes()) {
    if clash.first >= count or clash.second < count { continue }
    (squatter, box) = (clash.first, clash.second - count)
    if squatter != box
        and not scene.is_inside(squatter, box)
        and not sweep.is_clash(scene, positions, squatter, box) {
      found[box].push(squatter)
    }
  }

  found
}

fn new_rivals(scene: Scene, before: [Point], after: [Point], box: Size) -> List<Size> {
  var found = List<Size>()
  for other in 0..scene.boxes.size {
    if sweep.is_new_clash(scene, before, after, box, other) { found.push(other) }
  }

  found
}
