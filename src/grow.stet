// Runs the stages that find new sizes, around those that find new positions.

import ./arrange { arrange, improve }
import ./columns { Columns, find_columns, hold, revised, troubles }
import ./cover { clear_covers }
import ./fence { Fences }
import ./held { Held }
import ./plan { Plan }
import ./room { Sizing, make_room, start_of }
import ./rules { can_grow_to_hold, can_hold, is_apt, is_final, is_resolved }
import ./scene { Clash, Placement, Problem, Scene }
import ./spread { spread }
import ./squeeze { squeezed }
import ./stretch { admits_all, is_stretchy, stretchy_plan }
import ./sweep
import ./ties { Ties }
import ./untangle { is_searchable }

// What every trial of one scene starts from.
type Grower { scene: Scene, stretchy: Plan, ties: Ties, fences: Fences }

// A placement, and the columns that were held to get it.
data Trial { columns: List<Columns>, placed: Placement }

// Holds every group's columns at first, and then tries again until those that it holds are whole
// and cause no clash.
pub fn place_growing(scene: Scene) -> Placement fails Problem {
  proved require scene.is_well_formed()
  claim if fails problem { not can_grow_to_hold(scene) and is_apt(scene, problem) }
  claim if scene.cannot_grow() { succeeds == can_hold(scene) }
  claim if succeeds { is_final(scene, result) }
  claim if succeeds and scene.is_open() {
    result.scene == scene and is_resolved(scene, result.positions)
  }

  if not (scene.growable(:x).has(true) or scene.growable(:y).has(true)) {
    return Placement { scene, positions: arrange(scene, Plan.new(scene)) }
  }

  stretchy = stretchy_plan(scene)
  fences = Fences.new(scene, stretchy)
  var grower = Grower { scene, stretchy, ties: Ties.new(scene), fences }
  var trial = grower.grow(find_columns(scene, grower.ties))
  var control = copy trial

  // Each pass but the last anchors some group or gives up on it, so this ends.
  loop {
    if revised(scene, grower.ties, trial.columns, trial.placed) is some(columns) {
      trial = grower.grow(columns)
    } else {
      trial = grower.without_culprits(trial, edit control) else return trial.placed
    }
  }
}

// Returns a trial without the columns that cause clashes in this one, or none if there are no such
// columns. Only a trial without the suspects can tell, which is the `control`. Trials are slow, so
// the last control is used again if it holds the right columns.
fn Grower.without_culprits(edit self, trial: Trial, edit control: Trial) -> Trial? {
  proved require @is_ready() and is_final(@scene, control.placed)
  claim @is_ready() and @scene == old @scene and is_final(@scene, control.placed)
  claim if result is some(next) { is_final(@scene, next.placed) }

  found = troubles(trial.placed)
  unsuspected = trial.columns.filter(group => group.blame(@scene, @ties, trial.placed, found) == 0)
  if unsuspected == trial.columns { return none }
  if unsuspected != control.columns { control = @grow(unsuspected) }

  // A suspect is cleared if the control has just as much trouble around it.
  left = troubles(control.placed)
  cleared = trial.columns.filter(group => {
    group.blame(@scene, @ties, trial.placed, left)
      >= group.blame(@scene, @ties, trial.placed, found)
  })

  if cleared == trial.columns { return none }
  if cleared == control.columns { control } else { @grow(cleared) }
}

// Places the scene with some columns held, giving up on those that there's no room for. If growth
// causes a clash, it starts over with a fence between that pair.
fn Grower.grow(edit self, take columns: List<Columns>) -> Trial {
  proved require @is_ready()
  claim @is_ready() and @scene == old @scene and is_final(@scene, result.placed)

  _ = @fences.start_over()

  // There are only so many fences and groups, so this ends.
  loop {
    invariant @is_ready() and @scene == old @scene

    var fenced = copy @fences.plan

    // The fences that a group's columns called for would cramp it, once those are given up.
    if not hold(@scene, edit fenced, edit columns) and @fences.start_over() { continue }
    held = Held.new(@scene, columns)
    held.part_tables(@scene, edit fenced)
    clear_covers(@scene, @ties, edit fenced)

    // The later stages are slow in a large group that's jammed, and seldom help.
    var sizing = make_room(@scene, fenced, held)
    draft = Placement { scene: sizing.sized, positions: sizing.plan.positions() }
    jams = sweep.clashes(draft.scene, draft.positions).filter(clash => {
      @scene.shared_frame(clash) is some(frame) and not is_searchable(@ties.contents[frame])
    })

    if @fences.add_for(draft, jams) { continue }
    _ = spread(sizing.sized, edit sizing.plan)
    placed = finish(@scene, @stretchy, sizing, held)
    if not @fences.add_for(placed, sweep.clashes(placed.scene, placed.positions)) {
      return Trial { columns, placed }
    }
  }
}

// Improves the positions and takes back growth, in turns. Each pass but the last makes a frame
// smaller, so this ends.
fn finish(scene: Scene, stretchy: Plan, sizing: Sizing, held: Held) -> Placement {
  proved require scene.is_well_formed()
    and is_stretchy(stretchy, scene)
    and admits_all(stretchy, scene)
    and sizing.is_of(scene)
  claim is_final(scene, result)

  var placed = Placement { scene: sizing.sized, positions: sizing.plan.positions() }
  var given_up = Set<Clash>()
  loop {
    (start, grown) = (start_of(placed.scene), grown_frames(scene, placed.scene))
    placed.positions =
      improve(placed.scene, start, sizing.plan, placed.positions, edit given_up, grown, held)

    var has_shrunk = false
    while (squeezed(scene, stretchy, placed, held, :x)
          else squeezed(scene, stretchy, placed, held, :y))
        is some(smaller) {
      (placed, has_shrunk) = (smaller, true)
    }

    if not has_shrunk { return placed }
  }
}

fn grown_frames(scene: Scene, sized: Scene) -> Set<Size> {
  var grown = Set<Size>()
  for index, box in scene.boxes {
    if sized.boxes[index] != box { grown.add(index) }
  }

  grown
}

spec fn Grower.is_ready(self) -> Bool {
  @scene.is_well_formed()
    and is_stretchy(@stretchy, @scene)
    and admits_all(@stretchy, @scene)
    and @fences.are_of(@scene)
}
