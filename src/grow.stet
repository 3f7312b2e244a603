// Runs the stages that find new sizes, around those that find new positions.

import ./arrange { arrange, improve }
import ./columns { Columns, find_columns, hold, revise, troubles }
import ./cover { clear_covers }
import ./fence { Fences }
import ./held { Held }
import ./plan { Plan }
import ./room { Sizing, make_room, start_of }
import ./rules { can_grow_to_hold, can_hold, is_apt, is_final, is_resolved }
import ./scene { Clash, Placement, Problem, Scene }
import ./spread { spread }
import ./squeeze { squeezed }
import ./stretch { admits_all, is_stretchy, stretchy_plan }
import ./sweep
import ./ties { Ties }
import ./untangle { is_searchable }

pub fn place(scene: Scene) -> Placement fails Problem {
  proved require scene.is_well_formed()
  claim if fails problem { not can_grow_to_hold(scene) and is_apt(scene, problem) }
  claim if scene.cannot_grow() { succeeds == can_hold(scene) }
  claim if succeeds { is_final(scene, result) }
  claim if succeeds and scene.is_open() {
    result.scene == scene and is_resolved(scene, result.positions)
  }

  if not (scene.growable(:x).has(true) or scene.growable(:y).has(true)) {
    return Placement { scene, positions: arrange(scene, Plan.new(scene)) }
  }

  stretchy = stretchy_plan(scene)
  ties = Ties.new(scene)
  var held = find_columns(scene, ties), fences = Fences.new(scene, stretchy)
  var placed = grow(scene, stretchy, ties, edit fences, edit held)
  var last_others = copy held, freed = copy placed

  // Each pass but the last anchors some group or gives up on it, so this ends.
  loop {
    if revise(scene, ties, edit held, placed) {
      placed = grow(scene, stretchy, ties, edit fences, edit held)
      continue
    }

    // Only a try without them shows whether columns are to blame for a clash.
    found = troubles(placed)
    var others = held.filter(group => group.blame(scene, ties, placed, found) == 0)
    if others == held { return placed }
    if others != last_others {
      freed = grow(scene, stretchy, ties, edit fences, edit others)
      last_others = others
    }

    left = troubles(freed)
    blameless = held.filter(group => {
      group.blame(scene, ties, placed, left) >= group.blame(scene, ties, placed, found)
    })

    if blameless == held { return placed }
    held = blameless
    placed = if held == others {
      freed
    } else {
      grow(scene, stretchy, ties, edit fences, edit held)
    }
  }
}

// Gives up on the columns that there's no room to hold.
fn grow(
  scene: Scene,
  stretchy: Plan,
  ties: Ties,
  edit fences: Fences,
  edit columns: List<Columns>,
) -> Placement {
  proved require scene.is_well_formed()
    and is_stretchy(stretchy, scene)
    and admits_all(stretchy, scene)
    and fences.are_of(scene)
  claim is_final(scene, result) and fences.are_of(scene)

  _ = fences.start_over()

  // There are only so many fences and groups, so this ends.
  loop {
    invariant fences.are_of(scene)

    var fenced = copy fences.plan

    // The fences that a group's columns called for would cramp it, once those are given up.
    if not hold(scene, edit fenced, edit columns) and fences.start_over() { continue }
    held = Held.new(scene, columns)
    held.part_tables(scene, edit fenced)
    clear_covers(scene, ties, edit fenced)

    // The later stages are slow in a large group that's jammed, and seldom help.
    var sizing = make_room(scene, fenced, held)
    draft = Placement { scene: sizing.sized, positions: sizing.plan.positions() }
    jams = sweep.clashes(draft.scene, draft.positions).filter(clash => {
      scene.shared_frame(clash) is some(frame) and not is_searchable(ties.contents[frame])
    })

    if fences.add_for(draft, jams) { continue }
    _ = spread(sizing.sized, edit sizing.plan)
    placed = finish(scene, stretchy, sizing, held)
    if not fences.add_for(placed, sweep.clashes(placed.scene, placed.positions)) { return placed }
  }
}

// Each pass but the last makes a frame smaller, so this ends.
fn finish(scene: Scene, stretchy: Plan, sizing: Sizing, held: Held) -> Placement {
  proved require scene.is_well_formed()
    and is_stretchy(stretchy, scene)
    and admits_all(stretchy, scene)
    and sizing.is_of(scene)
  claim is_final(scene, result)

  var placed = Placement { scene: sizing.sized, positions: sizing.plan.positions() }
  var given_up = Set<Clash>()
  loop {
    (start, grown) = (start_of(placed.scene), grown_frames(scene, placed.scene))
    placed.positions =
      improve(placed.scene, start, sizing.plan, placed.positions, edit given_up, grown, held)

    var has_shrunk = false
    while (squeezed(scene, stretchy, placed, held, :x)
          else squeezed(scene, stretchy, placed, held, :y))
        is some(smaller) {
      (placed, has_shrunk) = (smaller, true)
    }

    if not has_shrunk { return placed }
  }
}

fn grown_frames(scene: Scene, sized: Scene) -> Set<Size> {
  var grown = Set<Size>()
  for index, box in scene.boxes {
    if sized.boxes[index] != box { grown.add(index) }
  }

  grown
}
