// Whether a box can give way to a growing frame is only known once every stage has had its try. So
// the answer is compared with a baseline, in which no frame grew just to part its group. Each clash
// that the growth has caused gets a fence, which is a separation that the next try starts with.

import ./plan { Plan }
import ./scene { Axis, Clash, Placement, Scene }
import ./settle { needed }
import ./solver { Separation }
import ./stretch { at_most }
import ./sweep

internal data Fence { axis: Axis, separation: Separation }

// Returns separations for a stretchy plan. They all hold in the baseline, `before`, so they can't
// contradict each other.
internal fn fences(stretchy: Plan, before: Placement, after: Placement) -> List<Fence> {
  scene = before.scene

  // A group that has a clash anyway may have other ones instead, unless one of its boxes has grown.
  var excused = Set.of(
    sweep.clashes(before.scene, before.positions).filter_map(clash => scene.shared_frame(clash))
  )
  for index, box in scene.boxes {
    if box.frame is some(frame) and after.scene.boxes[index] != box {
      _ = excused.swap_remove(frame)
    }
  }

  var found = List<Fence>()
  for clash in sweep.clashes(after.scene, after.positions) {
    (a, b) = (clash.first, clash.second)
    if is_clash(before, a, b) {
      for axis in Axis.all {
        for (frame, other) in [(a, b), (b, a)] {
          if grows_deeper(before, after, frame, other, axis) {
            found.push(Fence {
              axis,
              separation: at_most(scene, frame, scene.boxes[frame].length(axis)),
            })
          }
        }
      }

      continue
    }

    if scene.shared_frame(clash) is some(frame) and excused.has(frame) { continue }
    if is_new_for_frame(before, after, a, b) or is_new_for_frame(before, after, b, a) { continue }

    // Boxes that were corner to corner are kept apart on the axis where that takes less.
    for axis in Axis.all.sorted_by(each => overlap(after, a, b, each)) {
      pair = needed(scene, before.positions, a, b, axis) else continue
      found.push(Fence { axis, separation: stretchy.parting(scene, pair.before, pair.after, axis) })
      break
    }
  }

  found
}

// The fences that are plain from the start, which saves a slow try. They keep each pinned frame
// that may grow from the next pinned box in its way.
internal fn pin_fences(least: Scene, stretchy: Plan) -> List<Fence> {
  homes = least.homes()
  pins = List.filled_by(homes.size, box => Size(box)).filter(box => least.boxes[box].is_pinned)
  var found = List<Fence>()
  for axis in Axis.all {
    may_grow = least.growable(axis)
    for frame in pins.filter(box => may_grow[box]) {
      ahead = pins.filter(pin => {
        pin != frame
          and homes[pin].on(axis) - homes[frame].on(axis) >= least.pitch(frame, axis)
          and sweep.are_near(least, homes, frame, pin, axis.other())
          and not (least.is_inside(pin, frame) or least.is_inside(frame, pin))
      })

      next = ahead.min_by(pin => homes[pin].on(axis)) else continue
      found.push(Fence { axis, separation: stretchy.parting(least, frame, next, axis) })
    }
  }

  found
}

// Whether a frame has grown further into a box, and not just alongside or away from it.
fn grows_deeper(before: Placement, after: Placement, frame: Size, other: Size, axis: Axis) -> Bool {
  after.scene.boxes[frame].length(axis) > before.scene.boxes[frame].length(axis)
    and overlap(after, frame, other, axis) > overlap(before, frame, other, axis)
    and overlap(after, frame, other, axis.other()) > 0
}

// Whether a box's frame has a new clash with the same box. One fence then does for both.
fn is_new_for_frame(before: Placement, after: Placement, box: Size, other: Size) -> Bool {
  after.scene.boxes[box].frame is some(frame)
    and is_clash(after, frame, other)
    and not is_clash(before, frame, other)
}

fn is_clash(placed: Placement, a: Size, b: Size) -> Bool {
  sweep.is_clash(placed.scene, placed.positions, a, b)
}

// The length that two boxes share on an axis. It's negative if there's space between them.
fn overlap(placed: Placement, a: Size, b: Size, axis: Axis) -> Int {
  min(placed.end(a, axis), placed.end(b, axis))
    - max(placed.positions[a].on(axis), placed.positions[b].on(axis))
}
