// A tidy group can't be folded into its frame if it has a part in a pin or an alignment. Its boxes
// are given seats instead, which are fixed places in the frame that every stage has to keep. So
// are those of a group that has to keep its places because it can't be parted.

import ./columns { Columns, find_columns }
import ./grow { place_growing }
import ./held { Held }
import ./plan { Plan, seats }
import ./scene { Axis, Placement, Point, Problem, Scene }
import ./snug { slack_frames }
import ./stretch { at_most, cap, sizes_in, smallest, stretchy_plan }
import ./sweep
import ./tidy { pulled_frames, slipped_frames, tidy_frames }
import ./ties { Ties }

internal fn place_seated(scene: Scene) -> Placement fails Problem {
  proved require scene.is_well_formed()

  var tidy = tidy_frames(scene)
  if tidy.is_empty() and jammed_frames(scene).is_empty() { return place_growing(scene) }

  // Seats mustn't call for any growth that the rules don't.
  var start = stretchy_plan(scene)
  least = smallest(scene, copy start)
  for axis in Axis.all { cap(least, edit start, axis) }

  // A box may go alone to meet its own alignment. So a group that one can pull on is only seated
  // once a try has shown that its frame moves without it.
  (ties, pulled) = (Ties.new(scene), pulled_frames(scene))
  var wanted = tidy.difference(pulled), stiff = Set<Size>()

  // Each pass but the last makes some frame stiff or wanted, or gives up on it, so this ends.
  loop {
    frames = tidy.keys().filter(frame => {
      wanted.has(frame) or scene.frames_around(frame).any(outer => wanted.has(outer))
    })

    tried = seated(scene, copy start, ties, frames, stiff)
    tried.check_indexes()
    placed = place_growing(tried)

    // A frame that seats hold back may grow where it should have moved, and is then not snug.
    slack = slack_frames(scene, placed)
    if not slack.is_empty() {
      if slack.all(frame => stiff.has(frame)) { panic("only seats can keep a frame slack") }
      stiff.extend(slack)
      continue
    }

    idle = Set.of(frames.filter(frame => has_idle_seat(ties, pulled, placed, frame)))
    if not idle.is_empty() {
      tidy = tidy.difference(idle)
      continue
    }

    slipped = slipped_frames(scene, tidy, placed.positions)
    if wanted.has_all(slipped) { return placed }
    wanted.add_all(slipped)
  }
}

fn jammed_frames(scene: Scene) -> List<Size> {
  scene.remedies.filter_map(remedy => if remedy is :keep_places(frame) { frame } else { none })
}

// Whether a frame has stayed at home, and a box of its group is off its own just for its seat. That
// seat was made for a move that the frame was then kept from.
fn has_idle_seat(ties: Ties, pulled: Set<Size>, placed: Placement, frame: Size) -> Bool {
  scene = placed.scene
  placed.positions[frame] == scene.boxes[frame].home() and ties.contents[frame].any(box => {
    scene.boxes[box].seat is not none and not pulled.has(box) and Axis.all.any(axis => {
      placed.shift(box).on(axis) != 0 and not ties.are_aligned(scene, box, box, axis)
    })
  })
}

// Returns the scene with seats for the jammed groups and some tidy ones, as far as the rules allow,
// innermost first. A `stiff` frame that has a seat, or whose group does, may no longer grow.
fn seated(scene: Scene, take plan: Plan, ties: Ties, tidy: [Size], stiff: Set<Size>) -> Scene {
  proved require plan.is_solved()

  columns = find_columns(scene, ties)
  var changed = copy scene
  jammed = Set.of(jammed_frames(scene)).difference(Set.of(tidy))
  for frame in (tidy + jammed.keys()).sorted_by(each => -scene.level(each)) {
    group = ties.contents[frame]
    fixed = (group + [frame]).filter(box => stiff.has(box))
    if not add_seats(scene, edit plan, columns, frame, group, fixed, jammed.has(frame)) { continue }
    for box in fixed { changed.boxes[box].growth = :fixed }
    for box in group {
      changed.boxes[box].seat = Point {
        x: plan.x.position(box) - plan.x.position(frame),
        y: plan.y.position(box) - plan.y.position(frame),
      }
    }
  }

  changed
}

// Adds a group's seats to a stretchy plan, and keeps the `fixed` frames at their sizes. On an axis
// where the rules force a change on the group, it's seated as they leave it, so that a push does no
// more. Returns false if that would spoil the group, if it's jammed and so only wants its own
// places, or if a fixed frame has to grow.
fn add_seats(
  scene: Scene,
  edit plan: Plan,
  columns: [Columns],
  frame: Size,
  group: [Size],
  fixed: [Size],
  is_jammed: Bool,
) -> Bool {
  proved require plan.is_solved()
  claim plan.is_solved()

  var tried = copy plan, is_changed = false
  for axis in Axis.all {
    caps = fixed.map(box => at_most(scene, box, scene.boxes[box].length(axis)))
    as_given = seats(frame, group, box => scene.boxes[box].start(axis))
    if tried.try_add_all(axis, caps + as_given) { continue }
    if is_jammed { return false }

    tried.on(axis) = plan.on(axis)
    if not tried.try_add_all(axis, caps) { return false }
    as_left = seats(frame, group, box => tried.on(axis).position(box))
    if not tried.try_add_all(axis, as_left) { panic("a plan allows the places that it has") }
    is_changed = true
  }

  if is_changed and is_spoiled(scene, tried, columns, frame) { return false }
  plan = tried
  true
}

// Whether a stretchy plan has a clash in a frame's group, or has broken up its columns or a table
// that's held.
fn is_spoiled(scene: Scene, plan: Plan, columns: [Columns], frame: Size) -> Bool {
  (sized, corners) = (scene.resized(sizes_in(scene, plan)), plan.positions())
  positions = corners[..scene.boxes.size]
  held = Held.new(scene, columns.filter(each => each.frame == frame))
  sweep.clashes(sized, positions).any(clash => scene.shared_frame(clash) == frame)
    or held.forbids(sized, scene.homes(), positions)
}
