// Frames that take their tidy groups along. Each scene is also tried with x and y swapped. The gap
// and each side's padding are 10.

import nudge { Alignment, Clash, Growth, Rect, Scene, separate }
import ./helpers { Shape, expect_changes, frame, inside, note, pinned, rect, spots }
import ./plain

// A frame at some height, with two notes that are laid out with care.
fn pair(y: Int) -> List<Rect> {
  [frame(:fixed, 0, y, 300, 200), note(0, 30, 130, 100, 60), note(0, 160, 150, 100, 60)]
}

test "a frame that gives way to a pin takes its notes along" {
  expect_changes(pair(80) + [pinned(rect(0, 0, 300, 100))], [
    (0, (0, 110, 300, 200)),
    (1, (30, 160, 100, 60)),
    (2, (160, 180, 100, 60)),
  ])
}

test "so do the frames below one that grows" {
  boxes = [
    pinned(frame(:height, 0, 0, 220, 150)),
    note(0, 10, 10, 200, 100),
    note(0, 10, 80, 200, 60),
    frame(:height, 0, 160, 220, 200),
    note(3, 10, 200, 200, 60),
    note(3, 10, 280, 200, 60),
    frame(:fixed, 0, 380, 220, 200),
    note(6, 10, 450, 200, 60),
  ]

  expect_changes(boxes, [
    (0, (0, 0, 220, 190)),
    (2, (10, 120, 200, 60)),
    (3, (0, 200, 220, 200)),
    (4, (10, 240, 200, 60)),
    (5, (10, 320, 200, 60)),
    (6, (0, 410, 220, 200)),
    (7, (10, 480, 200, 60)),
  ])
}

test "the carried notes' moves count by their weights" {
  (weight, down) = each((1, 10), (5, 5))
  var boxes = pair(70) + [rect(0, 0, 300, 100)]
  boxes[1].weight = weight
  expect_changes(boxes, [
    (0, (0, 70 + down, 300, 200)),
    (1, (30, 130 + down, 100, 60)),
    (2, (160, 150 + down, 100, 60)),
    (3, (0, down - 40, 300, 100)),
  ])
}

test "together they may weigh more than any one box can" {
  boxes = (pair(70) + [rect(0, 0, 300, 100)]).map(box => Rect { ..box, weight: 1_000_000 })
  expect spots(separate(Scene { boxes, gap: 10 })) == [(0, 80), (30, 140), (160, 160), (0, -30)]
}

test "a tidy column stays straight when its frame is pushed sideways" {
  boxes = [
    frame(:height, 0, 0, 300, 400),
    note(0, 80, 20, 200, 60),
    note(0, 80, 100, 100, 60),
    pinned(rect(260, 0, 100, 400)),
  ]

  expect_changes(boxes, [(0, (-50, 0, 300, 400)), (1, (30, 20, 200, 60)), (2, (30, 100, 100, 60))])
}

fn nest() -> List<Rect> {
  [
    frame(:fixed, 0, 60, 400, 300),
    inside(0, frame(:fixed, 40, 140, 200, 150)),
    note(1, 80, 190, 100, 60),
    pinned(rect(0, 0, 400, 100)),
  ]
}

test "a group is carried at every depth" {
  expect_changes(nest(), [
    (0, (0, 110, 400, 300)),
    (1, (40, 190, 200, 150)),
    (2, (80, 240, 100, 60)),
  ])
}

test "a frame that's lined up takes its note along" {
  expect_changes(
    [pinned(rect(0, 0, 100, 100)), frame(:fixed, 200, 30, 300, 200), note(1, 230, 100, 100, 60)],
    [(1, (200, 0, 300, 200)), (2, (230, 70, 100, 60))],
    [Alignment { edge: :top, boxes: [0, 1] }],
  )
}

test "so does one that's brought inside its outer frame" {
  expect_changes(
    [
      pinned(frame(:fixed, 0, 50, 400, 400)),
      inside(0, frame(:fixed, 20, 30, 300, 200)),
      note(1, 50, 100, 100, 60),
    ],
    [(1, (20, 60, 300, 200)), (2, (50, 130, 100, 60))],
  )
}

test "a group whose notes lack the gap stays behind" {
  var boxes = pair(80) + [pinned(rect(0, 0, 300, 100))]
  boxes[2] = note(0, 120, 130, 100, 60)
  expect_changes(boxes, [
    (0, (0, 110, 300, 200)),
    (1, (20, 130, 100, 60)),
    (2, (130, 130, 100, 60)),
  ])
}

test "so does one with a note in the padding, at any depth" {
  var boxes = nest()
  boxes[2].x = 49
  expect_changes(boxes, [(0, (0, 110, 400, 300)), (1, (39, 140, 200, 150))])
}

test "a stranger that lies over the notes doesn't make them untidy" {
  expect_changes(pair(80) + [pinned(rect(0, 0, 300, 170))], [
    (0, (0, 180, 300, 200)),
    (1, (30, 230, 100, 60)),
    (2, (160, 250, 100, 60)),
  ])
}

test "a refusal names its box, whatever is carried" {
  boxes = pair(80) + [frame(:fixed, 0, 0, 50, 50), note(3, 0, 0, 60, 60)]
  expect separate(Scene { boxes, gap: 10 }) fails :cannot_fit(4)
}

fn with_a_pin(y: Int, growth: Growth = :fixed) -> List<Rect> {
  var boxes = pair(y)
  (boxes[0].growth, boxes[1].is_pinned) = (growth, true)
  boxes
}

test "a pinned note holds its frame still, so a stranger goes all the way" {
  stranger = Rect { ..rect(0, 0, 300, 100), weight: 1000 }
  expect_changes(with_a_pin(80) + [stranger], [(3, (0, -30, 300, 100))])
}

test "if the stranger is pinned too, the clash is listed" {
  scene = Scene { boxes: with_a_pin(80) + [pinned(rect(0, 0, 300, 100))], gap: 10 }
  layout = separate(scene)
  expect layout.positions == plain.corners(scene)
  expect layout.unresolved == [Clash { first: 0, second: 3 }]
}

test "a pin holds every tidy frame around it" {
  var boxes = nest()
  (boxes[2].is_pinned, boxes[3].is_pinned) = (true, false)
  expect_changes(boxes, [(3, (0, -50, 400, 100))])
}

test "a loose box comes to be lined up with such a frame" {
  expect_changes(
    with_a_pin(80) + [rect(400, 100, 50, 50)],
    [(3, (400, 80, 50, 50))],
    [Alignment { edge: :top, boxes: [0, 3] }],
  )
}

test "a frame that has to be lined up or brought in, and can't take its group, goes alone" {
  expect_changes(
    with_a_pin(80) + [pinned(rect(400, 100, 50, 50))],
    [(0, (0, 100, 300, 200))],
    [Alignment { edge: :top, boxes: [0, 3] }],
  )

  var boxes = with_a_pin(80) + [pinned(frame(:fixed, -10, 90, 400, 400))]
  boxes[0].frame = 3
  expect_changes(boxes, [(0, (0, 100, 300, 200))])
}

// It could keep its corner by growing, but wouldn't be snug.
test "it does so rather than grow" {
  expect_changes(
    with_a_pin(80, :height) + [pinned(rect(400, 250, 50, 50))],
    [(0, (0, 100, 300, 200))],
    [Alignment { edge: :bottom, boxes: [0, 3] }],
  )
}

// The loose box can only get clear of the pin by going down, or far to the side.
test "nor does a push make it grow, or leave its pinned note" {
  boxes = with_a_pin(80, :height) + [rect(400, 230, 50, 50), pinned(rect(400, -500, 50, 740))]
  scene = Scene {
    boxes,
    gap: 10,
    alignments: [
      Alignment { edge: :bottom, boxes: [0, 3] },
      Alignment { edge: :left, boxes: [3, 4] },
    ],
  }

  layout = separate(scene)
  expect layout.positions == plain.corners(scene) and layout.sizes == plain.sizes(scene)
  expect layout.unresolved == [Clash { first: 3, second: 4 }]
}

test "a tidy list that's pushed carries its card, and still grows along with its neighbor" {
  boxes = [
    frame(:height, 0, 0, 120, 150),
    note(0, 10, 10, 100, 100),
    note(0, 10, 80, 100, 60),
    frame(:height, 130, 0, 120, 150),
    note(3, 140, 60, 100, 60),
    pinned(rect(-500, -100, 1000, 120)),
  ]

  expect_changes(
    boxes,
    [
      (0, (0, 30, 120, 190)),
      (1, (10, 40, 100, 100)),
      (2, (10, 150, 100, 60)),
      (3, (130, 30, 120, 190)),
      (4, (140, 90, 100, 60)),
    ],
    [Alignment { edge: :top, boxes: [0, 3] }, Alignment { edge: :bottom, boxes: [0, 3] }],
  )
}

// The first note is aligned by the top with the fourth box.
fn expect_aligned(boxes: List<Rect>, changes: List<(Size, Shape)>) {
  expect_changes(boxes, changes, [Alignment { edge: :top, boxes: [1, 3] }])
}

test "a carried note takes along a box that it's aligned with" {
  expect_aligned(pair(80) + [rect(400, 130, 50, 50), pinned(rect(0, 0, 300, 100))], [
    (0, (0, 110, 300, 200)),
    (1, (30, 160, 100, 60)),
    (2, (160, 180, 100, 60)),
    (3, (400, 160, 50, 50)),
  ])
}

test "if that box is pinned, the frame gives way on the other axis" {
  expect_aligned(pair(80) + [pinned(rect(900, 130, 50, 50)), pinned(rect(0, 0, 100, 100))], [
    (0, (110, 80, 300, 200)),
    (1, (140, 130, 100, 60)),
    (2, (270, 150, 100, 60)),
  ])
}

test "a note goes alone to meet its own alignment, while its frame stays where it is" {
  expect_aligned(pair(80) + [pinned(rect(400, 100, 50, 50))], [(1, (30, 100, 100, 60))])
}

test "the whole group goes, if the frame has to move for that" {
  expect_aligned(pair(80) + [pinned(rect(400, 80, 50, 50))], [
    (0, (0, 30, 300, 200)),
    (1, (30, 80, 100, 60)),
    (2, (160, 100, 100, 60)),
  ])
}

test "a frame that has to grow to be lined up still takes its group along" {
  var boxes = pair(80) + [pinned(rect(400, 60, 50, 300))]
  boxes[0].growth = :height
  expect_changes(
    boxes,
    [(0, (0, 60, 300, 300)), (1, (30, 110, 100, 60)), (2, (160, 130, 100, 60))],
    [Alignment { edge: :top, boxes: [0, 3] }, Alignment { edge: :bottom, boxes: [0, 3] }],
  )
}

// The first two notes each go 10 to be level, and the push adds 30 for all three.
test "notes that have to be lined up with each other are carried from there" {
  expect_changes(
    pair(80) + [note(0, 30, 220, 50, 40), pinned(rect(0, 0, 300, 100))],
    [
      (0, (0, 110, 300, 200)),
      (1, (30, 170, 100, 60)),
      (2, (160, 170, 100, 60)),
      (3, (30, 250, 50, 40)),
    ],
    [Alignment { edge: :top, boxes: [1, 2] }],
  )
}

test "if that makes them clash, they're parted like any other group" {
  expect_changes(
    pair(80) + [note(0, 30, 200, 100, 40), pinned(rect(0, 0, 300, 100))],
    [
      (0, (0, 110, 300, 200)),
      (1, (30, 137, 100, 60)),
      (2, (160, 137, 100, 60)),
      (3, (30, 207, 100, 40)),
    ],
    [Alignment { edge: :top, boxes: [1, 2] }],
  )
}

// Lining up alone would take the first card past the second, and make no clash.
test "a column keeps its order, though a card is lined up and its frame is pushed" {
  boxes = [
    frame(:height, 0, 0, 300, 600),
    note(0, 10, 10, 100, 60),
    note(0, 10, 80, 100, 60),
    Rect { ..note(0, 150, 300, 100, 60), weight: 1_000_000 },
    pinned(rect(-100, -5000, 110, 10_000)),
  ]

  expect_changes(
    boxes,
    [(0, (20, 0, 300, 600)), (1, (30, 300, 100, 60)), (2, (30, 370, 100, 60))],
    [Alignment { edge: :top, boxes: [1, 3] }],
  )
}

test "an outer frame doesn't grow to spare a frame from being brought in without its group" {
  var boxes = with_a_pin(80) + [pinned(frame(:height, -10, 0, 400, 270))]
  boxes[0].frame = 3
  expect_changes(boxes, [(0, (0, 60, 300, 200))])
}

// The alignment has to change one of the two groups.
test "where only one of two nested tidy groups can be kept, it's the inner one" {
  boxes = [
    pinned(rect(0, 0, 400, 100)),
    frame(:fixed, 0, 60, 600, 400),
    inside(1, frame(:fixed, 40, 110, 260, 200)),
    note(2, 60, 120, 100, 60),
    note(2, 180, 210, 100, 60),
    note(1, 400, 80, 100, 60),
  ]

  expect_changes(
    boxes,
    [
      (1, (0, 110, 600, 400)),
      (2, (40, 127, 260, 200)),
      (3, (60, 137, 100, 60)),
      (4, (180, 227, 100, 60)),
      (5, (400, 227, 100, 60)),
    ],
    [Alignment { edge: :top, boxes: [4, 5] }],
  )
}
