import /tests/helpers { inside, pinned, rect }
import ./input { Rect }

// In a shaft, a box of weight 1 is on another's home, and would have to go down 150 to get clear.
// Returns where the two end up, when the other starts `drop` below its home.
fn heights(weight: Int, drop: Int) -> (Int, Int) {
  scene = input.to_model(input.Scene {
    boxes: [
      pinned(rect(0, 0, 100, 1000)),
      inside(0, rect(0, 0, 100, 100)),
      inside(0, Rect { ..rect(0, 50, 100, 100), weight }),
    ],
  })

  var positions = scene.homes()
  positions[2].y += drop
  _ = send_home(scene, Ties.new(scene), edit positions, Held.new(scene))
  (positions[1].y, positions[2].y)
}

test "a light box steps aside only if that saves at least half of the heavy one's cost" {
  expect heights(2, 150) == (150, 50)
  expect heights(2, 149) == (0, 199)
}

test "a box of the same weight keeps its place" { expect heights(1, 500) == (0, 550) }
