// Whether a box can give way to a growing frame is only known once every stage has had its try. So
// the answer is compared with a baseline, in which no frame grew just to part its group. Each clash
// that the growth has caused gets a fence, which is a separation that the next try starts with.

import ./arrange { arrange }
import ./plan { Plan }
import ./room { neighbors, start_of }
import ./scene { Axis, Clash, Placement, Scene }
import ./settle { needed }
import ./solver { Separation }
import ./stretch { at_most, is_stretchy, smallest }
import ./sweep
import ./ties { Ties }

data Fence { axis: Axis, separation: Separation }

// `plan` is a stretchy plan with all the fences so far. They all hold in the baseline, so they
// can't contradict each other. `least` is the scene at the baseline's sizes.
internal type Fences {
  internal readonly plan: Plan,
  known: Set<Fence> = Set(),
  // The plan and the fences that every try starts with.
  first: (Plan, Set<Fence>),
  least: Scene,
  baseline: Placement? = none,
}

internal fn Fences.new(scene: Scene, stretchy: Plan) -> Fences {
  proved require scene.is_well_formed() and is_stretchy(stretchy, scene)
  claim result.are_of(scene)

  var fences = Fences { plan: stretchy, first: (stretchy, Set()), least: smallest(scene, stretchy) }
  _ = fences.add(pin_fences(fences.least, stretchy))
  fences.first = (fences.plan, fences.known)
  fences
}

// Takes down the fences that clashes called for. Returns whether there were any.
internal fn Fences.start_over(edit self) -> Bool {
  claim every scene: Scene {
    if (old self).are_of(scene) { @are_of(scene) }
  }

  if @known.size == @first.1.size { return false }
  (@plan, @known) = @first
  true
}

// Adds the fences that some of a placement's clashes call for. Returns whether there were any new
// ones.
internal fn Fences.add_for(edit self, placed: Placement, clashes: [Clash]) -> Bool {
  proved require @least.is_well_formed() and @plan.is_solved()
  claim every scene: Scene {
    if (old self).are_of(scene) { @are_of(scene) }
  }

  if clashes.is_empty() { return false }
  baseline = @baseline.take()
    else Placement { scene: @least, positions: arrange(@least, start_of(@least)) }
  has_added = @add(fences_for(@plan, baseline, placed, clashes))
  @baseline = baseline
  has_added
}

fn Fences.add(edit self, fences: [Fence]) -> Bool {
  proved require @plan.is_solved()
  claim @least == old @least and identical(@first, old @first)
  claim @plan.is_solved() and @plan.is_within(old @plan)

  count = @known.size
  for fence in fences {
    if @known.add(fence) { @plan.add(fence.axis, fence.separation) }
  }

  @known.size > count
}

fn fences_for(
  stretchy: Plan,
  before: Placement,
  after: Placement,
  clashes: [Clash],
) -> List<Fence> {
  scene = before.scene
  excused = excused_groups(before, after)
  var found = List<Fence>(), jammed = Set<Size>()
  for clash in clashes {
    (a, b) = (clash.first, clash.second)
    if is_clash(before, a, b) {
      if not (is_growing_clear(scene, a, b) or is_growing_clear(scene, b, a)) {
        found.append(caps(before, after, a, b) + caps(before, after, b, a))
      }

      continue
    }

    if is_new_for_frame(before, after, a, b) or is_new_for_frame(before, after, b, a) { continue }
    if scene.shared_frame(clash) is some(frame) {
      if excused.has(frame) { continue }
      if not (scene.boxes[a].is_pinned and scene.boxes[b].is_pinned) { jammed.add(frame) }
    }

    // Boxes that were corner to corner are kept apart on the axis where that takes less.
    for axis in Axis.all.sorted_by(each => shared_length(after, a, b, each)) {
      pair = needed(scene, before.positions, a, b, axis) else continue
      found.push(between(scene, stretchy, pair.before, pair.after, axis))
      break
    }
  }

  // In a frame that's out of room, one fence would only pass the clash on to the next pair.
  ties = Ties.new(scene)
  for frame in jammed {
    for axis in Axis.all {
      for (a, b) in neighbors(scene, before.positions, ties.contents[frame], axis) {
        found.push(between(scene, stretchy, a, b, axis))
      }
    }
  }

  found
}

fn between(scene: Scene, stretchy: Plan, before: Size, after: Size, axis: Axis) -> Fence {
  Fence { axis, separation: stretchy.parting(scene, before, after, axis) }
}

// A group that has a clash anyway may have other ones instead, unless one of its boxes has grown.
fn excused_groups(before: Placement, after: Placement) -> Set<Size> {
  clashes = sweep.clashes(before.scene, before.positions)
  var frames = Set.of(clashes.filter_map(clash => before.scene.shared_frame(clash)))
  for index, box in before.scene.boxes {
    if box.frame is some(frame) and after.scene.boxes[index] != box {
      _ = frames.swap_remove(frame)
    }
  }

  frames
}

// The fences that are plain from the start, which saves a slow try. They keep each pinned frame
// that may grow from the next pinned box in its way.
fn pin_fences(least: Scene, stretchy: Plan) -> List<Fence> {
  homes = least.homes()
  pins = List.filled_by(homes.size, box => Size(box)).filter(box => least.boxes[box].is_pinned)
  var found = List<Fence>()
  for axis in Axis.all {
    may_grow = least.growable(axis)
    for frame in pins.filter(box => may_grow[box]) {
      ahead = pins.filter(pin => {
        pin != frame
          and homes[pin].on(axis) - homes[frame].on(axis) >= least.pitch(frame, axis)
          and sweep.are_near(least, homes, frame, pin, axis.other())
          and not (least.is_inside(pin, frame) or least.is_inside(frame, pin))
      })

      next = ahead.min_by(pin => homes[pin].on(axis)) else continue
      found.push(between(least, stretchy, frame, next, axis))
    }
  }

  found
}

// For a frame that clashes with a box anyway, these stop it where it has grown further into that
// box, and not just alongside or away from it.
fn caps(before: Placement, after: Placement, frame: Size, other: Size) -> List<Fence> {
  var found = List<Fence>()
  for axis in Axis.all {
    length = before.scene.boxes[frame].length(axis)
    if after.scene.boxes[frame].length(axis) > length
        and shared_length(after, frame, other, axis) > shared_length(before, frame, other, axis)
        and shared_length(after, frame, other, axis.other()) > 0 {
      found.push(Fence { axis, separation: at_most(before.scene, frame, length) })
    }
  }

  found
}

// Whether a frame, or one inside it, has to grow right through a stranger to get its boxes clear.
fn is_growing_clear(scene: Scene, frame: Size, stranger: Size) -> Bool {
  scene.covers().any(cover => {
    cover.stranger == stranger and (cover.frame == frame or scene.is_inside(cover.frame, frame))
  })
}

// Whether a box's frame has a new clash with the same box. One fence then does for both.
fn is_new_for_frame(before: Placement, after: Placement, box: Size, other: Size) -> Bool {
  after.scene.boxes[box].frame is some(frame)
    and is_clash(after, frame, other)
    and not is_clash(before, frame, other)
}

fn is_clash(placed: Placement, a: Size, b: Size) -> Bool {
  sweep.is_clash(placed.scene, placed.positions, a, b)
}

// The length that two boxes share on an axis. It's negative if there's space between them.
fn shared_length(placed: Placement, a: Size, b: Size, axis: Axis) -> Int {
  min(placed.end(a, axis), placed.end(b, axis))
    - max(placed.positions[a].on(axis), placed.positions[b].on(axis))
}

internal spec fn Fences.are_of(self, scene: Scene) -> Bool {
  @least.is_well_formed() and is_stretchy(@plan, scene) and is_stretchy(@first.0, scene)
}
