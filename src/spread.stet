// Sweeps for clashes, and gives each the cheapest separation that's possible, until none is left
// that can have one.

import random
import ./plan { Plan }
import ./scene { Axis, Clash, Scene }
import ./solver { Separation }
import ./sweep

// One of the four ways to resolve a clash.
data Way { axis: Axis, before: Size, after: Size, separation: Separation, shortfall: Int }

// How a clash was parted.
internal type Outcome = in_order | swapped | stuck

// Returns the clashes that couldn't be parted in order.
internal fn spread(scene: Scene, edit plan: Plan) -> Map<Clash, Outcome> {
  proved require plan.is_solved()
  claim plan.is_solved() and plan.is_within(old plan)

  spread_those(scene, edit plan, current => sweep.clashes(scene, current.positions()))
}

// The same for just the pairs that share a frame, or have none. Parting those parts all the rest.
internal fn spread_peers(scene: Scene, edit plan: Plan) -> Map<Clash, Outcome> {
  proved require plan.is_solved()
  claim plan.is_solved() and plan.is_within(old plan)

  spread_those(scene, edit plan, current => {
    sweep.clashes(scene, current.positions())
      .filter(clash => scene.boxes[clash.first].frame == scene.boxes[clash.second].frame)
  })
}

// The same for just the clashes that `find` returns. Each pass but the last separates a pair for
// good, so this ends.
internal fn spread_those(
  scene: Scene,
  edit plan: Plan,
  find: fn(Plan) -> List<Clash>,
) -> Map<Clash, Outcome> {
  proved require plan.is_solved()
  claim plan.is_solved() and plan.is_within(old plan)

  // The seed is fixed, so a scene always gets the same answer.
  var strained = Map<Clash, Outcome>(), rng = random.new(0)
  loop {
    var clashes = find(plan)
    clashes.retain(clash => not strained.has(clash))
    if clashes.is_empty() { return strained }

    // Taking ties in the order of their indexes would lay a stack of copies out in a line.
    rng.shuffle(edit clashes)
    clashes.sort_by_int(clash => -depth(scene, plan, clash))

    // Parting two frames parts all that's in them, so the outermost clashes go first.
    clashes.sort_by_int(clash => scene.level(clash.first) + scene.level(clash.second))
    for clash in clashes {
      if is_parted(scene, plan, clash) { continue }
      outcome = part_pair(scene, edit plan, clash)
      if outcome is not :in_order { strained[clash] = outcome }
    }
  }
}

internal fn part_pair(scene: Scene, edit plan: Plan, clash: Clash) -> Outcome {
  proved require plan.is_solved()
  claim plan.is_solved() and plan.is_within(old plan)

  cheapest = cheapest_way(scene, plan, clash) else return :stuck
  plan.add(cheapest.axis, cheapest.separation)
  if cheapest.swaps(scene) { :swapped } else { :in_order }
}

internal fn can_part(scene: Scene, plan: Plan, clash: Clash) -> Bool {
  proved require plan.is_solved()

  ways(scene, plan, clash)
    .sorted_by(each => each.shortfall)
    .any(each => plan.on(each.axis).price(each.separation) is not none)
}

fn ways(scene: Scene, plan: Plan, clash: Clash) -> [Way; 4] {
  (a, b) = (clash.first, clash.second)
  [
    way(scene, plan, a, b, :x),
    way(scene, plan, a, b, :y),
    way(scene, plan, b, a, :x),
    way(scene, plan, b, a, :y),
  ]
}

fn way(scene: Scene, plan: Plan, before: Size, after: Size, axis: Axis) -> Way {
  separation = plan.parting(scene, before, after, axis)
  Way { axis, before, after, separation, shortfall: plan.on(axis).shortfall(separation) }
}

// Whether earlier moves have resolved a clash. It doesn't count if the two went through each other,
// unless they're in different frames, whose own order decides theirs.
fn is_parted(scene: Scene, plan: Plan, clash: Clash) -> Bool {
  may_swap = scene.boxes[clash.first].frame != scene.boxes[clash.second].frame
  ways(scene, plan, clash).any(each => each.shortfall <= 0 and (may_swap or not each.swaps(scene)))
}

// The shortest move that would resolve a clash.
fn depth(scene: Scene, plan: Plan, clash: Clash) -> Int {
  [a, b, c, d] = ways(scene, plan, clash)
  min(min(a.shortfall, b.shortfall), min(c.shortfall, d.shortfall))
}

// Swapping two boxes spoils the picture that the user knows, and in a crowd it tangles the later
// separations, so it's only done if there's no other way.
fn cheapest_way(scene: Scene, plan: Plan, clash: Clash) -> Way? {
  proved require plan.is_solved()

  var cheapest: Way? = none, lowest = F64.infinity()
  all_ways = ways(scene, plan, clash).sorted_by(each => (each.swaps(scene), each.shortfall))
  for way in all_ways {
    if way.swaps(scene) and cheapest is some(found) and not found.swaps(scene) { break }

    // Pricing is the slow part, so it's skipped where the answer can't matter.
    if way.price_if_alone(scene) >= lowest { continue }
    price = plan.on(way.axis).price(way.separation) else continue
    if price < lowest { (cheapest, lowest) = (way, price) }
  }

  cheapest
}

fn Way.swaps(self, scene: Scene) -> Bool { scene.is_swap(@before, @after, @axis) }

// What it would cost with nothing in the way.
fn Way.price_if_alone(self, scene: Scene) -> F64 {
  (a, b) = (F64(scene.boxes[@before].weight), F64(scene.boxes[@after].weight))
  F64(max(@shortfall, 0)).powi(2) * a * b / (a + b)
}
