import random
import /tests/helpers { rect }
import ./input

// Sideways, the sweep would compare every pair in the column.
test "a tall column is swept downward, even with a note far off to one side" {
  column = List.filled_by(50, index => rect(0, index * 70, 100, 60))
  scene = input.to_model(input.Scene { boxes: column + [rect(1_000_000, 0, 100, 60)] })
  expect roomier_axis(scene, scene.homes()) == :y
}

fn near_pairs(scene: Scene, axis: Axis) -> Int {
  var count = 0
  for index, a in scene.boxes {
    count += scene.boxes[..index].count(b => {
      max(a.start(axis), b.start(axis))
        < min(a.start(axis) + a.length(axis), b.start(axis) + b.length(axis)) + scene.gap
    })
  }

  count
}

test "the sweep takes the axis that has fewer pairs to compare" (seed: u32) {
  var rng = random.new(seed)
  boxes = List.filled_by(20, _ => {
    spread = if rng.chance(0.1) { 100_000 } else { 100 }
    rect(rng.below(spread), rng.below(spread), rng.between(1, 30), rng.between(1, 30))
  })

  scene = input.to_model(input.Scene { boxes, gap: rng.below(3) })
  axis = roomier_axis(scene, scene.homes())
  expect near_pairs(scene, axis) <= near_pairs(scene, axis.other())
}
