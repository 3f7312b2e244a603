import ./input
import ./scene { Alignment }

test "the check notices each kind of broken rule" {
  scene = input.to_model(input.Scene {
    boxes: [
      input.Rect { x: 0, y: 0, width: 10, height: 10, is_pinned: true },
      input.Rect { x: 0, y: 0, width: 10, height: 5, frame: 0 },
      input.Rect { x: 20, y: 0, width: 4, height: 4 },
      input.Rect { x: 30, y: 0, width: 4, height: 4 },
    ],
    alignments: [Alignment { edge: :top, boxes: [2, 3] }],
  })

  expect keeps_rules(scene, scene.homes())
  for (box, x, y) in [(0, 0, -1), (1, 1, 0), (3, 30, 1)] {
    var positions = scene.homes()
    positions[box] = Point { x, y }
    expect not keeps_rules(scene, positions)
  }
}
