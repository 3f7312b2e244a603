import /tests/plain { rect }

// Sideways, the sweep would compare every pair in the column.
test "a tall column is swept downward, even with a note far off to one side" {
  column = List.filled_by(50, index => rect(0, index * 70, 100, 60))
  scene = Scene { boxes: column + [rect(1_000_000, 0, 100, 60)] }
  expect roomier_axis(scene, scene.homes()) == :y
}
