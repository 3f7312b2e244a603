import ./columns { find_columns }
import ./input
import ./repack { repack }
import ./rescue { free_trapped }
import ./scene { Clash }
import ./ties { Ties }
import ./untangle { untangle }

type Stage = jumping | repacking | untangling

// Returns the second note's x after a stage. A pin covers it, and the only room is beside it.
fn x_after(stage: Stage, is_held: Bool) -> Int {
  scene = input.to_model(input.Scene {
    boxes: [
      input.Rect { x: 0, y: 0, width: 300, height: 120, is_pinned: true, growth: :height },
      input.Rect { x: 0, y: 0, width: 100, height: 60, frame: 0 },
      input.Rect { x: 0, y: 60, width: 100, height: 60, frame: 0 },
      input.Rect { x: -50, y: 100, width: 100, height: 60, is_pinned: true },
    ],
  })

  ties = Ties.new(scene)
  held = Held.new(scene, if is_held { find_columns(scene, ties) } else { [] })
  var positions = scene.homes(), given_up = Set<Clash>()
  _ = match stage {
    :jumping => free_trapped(scene, ties, edit positions, held)
    :repacking => repack(scene, ties, edit positions, held)
    :untangling => untangle(scene, ties, edit positions, edit given_up, held)
  }

  positions[2].x
}

test "no stage takes a note out of a column that's held, even to resolve a clash" {
  stage = each(Stage.all)
  expect x_after(stage, false) > 0 and x_after(stage, true) == 0
}
