// A tidy group can't be folded into its frame if it has a part in a pin or an alignment. Its boxes
// are given seats instead, which are fixed places in the frame that every stage has to keep.

import ./grow { place }
import ./jump { Ties }
import ./plan { Plan }
import ./scene { Axis, Placement, Problem, Scene }
import ./snug { slack_frames }
import ./solver { Separation }
import ./stretch { at_most, stretchy_plan }
import ./tidy { pulled_frames, slipped_frames, tidy_frames }

internal fn place_seated(scene: Scene) -> Placement fails Problem {
  tidy = tidy_frames(scene)
  if tidy.is_empty() { return place(scene) }

  // A box may go alone to meet its own alignment. So a group that one can pull on is only seated
  // once a try has shown that its frame moves without it.
  var wanted = tidy.difference(pulled_frames(scene)), stiff = Set<Size>()
  (stretchy, ties) = (stretchy_plan(scene), Ties.new(scene))

  // Each pass but the last makes some frame stiff or wanted, so this ends.
  loop {
    frames = tidy.keys().filter(frame => {
      wanted.has(frame) or scene.frames_around(frame).any(outer => wanted.has(outer))
    })

    placed = place(seated(scene, stretchy, ties, frames, stiff))

    // A frame that seats hold back may grow where it should have moved, and is then not snug.
    slack = slack_frames(scene, placed)
    if not slack.is_empty() {
      if slack.all(frame => stiff.has(frame)) { panic("only seats can keep a frame slack") }
      stiff.extend(slack)
      continue
    }

    slipped = slipped_frames(scene, tidy, placed.positions)
    if wanted.has_all(slipped) { return placed }
    wanted.add_all(slipped)
  }
}

// Returns the scene with seats for the groups of those frames whose rules allow it, innermost
// first. A `stiff` frame that has a seat, or whose group does, may no longer grow.
fn seated(scene: Scene, take plan: Plan, ties: Ties, frames: [Size], stiff: Set<Size>) -> Scene {
  var changed = copy scene
  for frame in frames.sorted_by(each => -scene.level(each)) {
    group = ties.contents[frame]
    fixed = (group + [frame]).filter(box => stiff.has(box))
    plan = with_seats(scene, copy plan, frame, group, fixed) else continue
    for box in fixed { changed.boxes[box].growth = :fixed }
    for box in group {
      changed.boxes[box].seat = scene.boxes[box].home().minus(scene.boxes[frame].home())
    }
  }

  changed
}

// Adds a group's seats to a stretchy plan, and keeps the `fixed` frames at their sizes. Returns
// none if that isn't possible.
fn with_seats(scene: Scene, take plan: Plan, frame: Size, group: [Size], fixed: [Size]) -> Plan? {
  homes = scene.homes()
  for axis in Axis.all {
    caps = fixed.map(box => at_most(scene, box, scene.boxes[box].length(axis)))
    seats = group.flat_map(box => tie(frame, box, homes[box].minus(homes[frame]).on(axis)))
    if not plan.try_add_all(axis, caps + seats) { return none }
  }

  plan
}

fn tie(frame: Size, box: Size, distance: Int) -> List<Separation> {
  [
    Separation { before: frame, after: box, distance },
    Separation { before: box, after: frame, distance: -distance },
  ]
}
