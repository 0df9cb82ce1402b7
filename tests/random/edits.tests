// Runs the same random edits on a plan and on squared paper.
import random
import ../../floorplan { OpeningKind, Options, Plan, Segment, Tool }
import ../helpers/plans { segments_of }
import ../models/grid { Grid, extent }
import ./comparisons { expect_openings, expect_record, expect_same }
import ./generators {
  random_corners, random_erasure, random_place, random_point, random_shape, random_stretch,
  random_swipe, random_tap,
}
import ./lockstep {
  add_both, drag_both, draw_both, expect_push, expect_slide, place_both, push_both, resize_both,
  rub_both, slide_both,
}

test "a plan agrees with squared paper" (seed: u32) {
  widest_clearance = each(1, 5)
  var rng = random.new(seed), plan = Plan(), grid = Grid {}
  for step in 0..60 {
    before = grid
    match rng.below(20) {
      0..=4 => {
        segments = random_shape(edit rng)
        grid.draw(segments)
        expect_record(plan.draw(segments), before, grid)
      }
      5..=7 => {
        segments = random_erasure(plan, edit rng)
        grid.erase(segments)
        expect_record(plan.erase(segments), before, grid)
      }
      8..=17 => if random_stretch(plan, edit rng) is some(wall) {
        distance = rng.below(2 * extent + 1) - extent - wall.at
        clearance = 1 + rng.below(widest_clearance)
        push = plan.push(wall, distance, clearance)
        expect_push(push, plan, edit grid, wall, distance, clearance)
      }
      else => rename_some(edit plan, edit grid, step, edit rng)
    }

    expect_same(plan, grid)
    expect Plan.load(plan.sketch()) == plan
  }
}

test "pointer strokes agree with squared paper" (seed: u32) {
  var rng = random.new(seed), plan = Plan(), grid = Grid {}
  for step in 0..60 {
    options = Options { snap: rng.below(4), clearance: 1 + rng.below(3) }
    match rng.below(20) {
      0..=4 => draw_both(edit plan, edit grid, random_corners(edit rng))
      5..=7 => rub_both(edit plan, edit grid, random_swipe(edit rng), options)
      8..=17 => {
        tool: Tool = if rng.below(2) == 0 { :push } else { :push_line }
        points = List.filled_by(2 + rng.below(2), _ => random_point(edit rng))
        drag_both(edit plan, edit grid, tool, points, options)
      }
      else => rename_some(edit plan, edit grid, step, edit rng)
    }

    expect_same(plan, grid)
  }
}

// Taps are rare above, and seldom meet a tie. These are each tried afresh on one crowded plan.
test "taps of the eraser agree with squared paper" (seed: u32) {
  var rng = random.new(seed), plan = Plan(), grid = Grid {}
  for _ in 0..=rng.below(6) { draw_both(edit plan, edit grid, random_corners(edit rng)) }

  for _ in 0..20 {
    var tapped = copy plan, paper = copy grid
    snap = rng.below(4)
    rub_both(edit tapped, edit paper, random_tap(snap, edit rng), Options { snap })
    expect_same(tapped, paper)
  }
}

test "doors and windows agree with squared paper" (seed: u32) {
  var rng = random.new(seed), plan = Plan(), grid = Grid {}
  for _ in 0..3 { draw_both(edit plan, edit grid, random_corners(edit rng)) }

  for _ in 0..40 {
    options = Options { snap: rng.below(4), clearance: 1 + rng.below(3) }
    for _ in 0..4 { edit_openings(edit plan, edit grid, options, edit rng) }

    match rng.below(10) {
      0..=1 => draw_both(edit plan, edit grid, random_corners(edit rng))
      2 => rub_both(edit plan, edit grid, random_swipe(edit rng), options)
      3 => {
        (before, segments) = (grid, random_erasure(plan, edit rng))
        grid.erase(segments)
        expect_record(plan.erase(segments), before, grid)
      }
      4..=5 => {
        tool: Tool = if rng.below(2) == 0 { :push } else { :push_line }
        points = List.filled_by(2, _ => random_point(edit rng))
        drag_both(edit plan, edit grid, tool, points, options)
      }
      else => if random_stretch(plan, edit rng) is some(wall) {
        push_both(edit plan, edit grid, wall, random_place(edit rng) - wall.at, options.clearance)
      }
    }

    expect_same(plan, grid)
    expect Plan.load(plan.sketch()) == plan
  }
}

fn edit_openings(edit plan: Plan, edit grid: Grid, options: Options, edit rng: random.Rng) {
  kind = OpeningKind.all[rng.below(2)]
  points = List.filled_by(1 + rng.below(3), _ => random_point(edit rng))
  match rng.below(15) {
    0..=3 => if rng.choice(segments_of(plan)) is some(wall) {
      from = wall.from - 1 + rng.below(wall.length() + 1)
      add_both(edit plan, edit grid, kind, Segment { ..wall, from, to: from + 1 + rng.below(3) })
    }
    4..=6 => place_both(edit plan, edit grid, kind, 1 + rng.below(4), points, options)
    7..=8 => slide_both(edit plan, edit grid, points, options)
    9..=10 => if rng.choice(copy grid.openings) is some(opening) {
      distance = rng.below(13) - 6
      expect_slide(plan.slide_opening(opening.id, distance), edit grid, opening, distance)
    }
    11..=13 => if rng.choice(copy grid.openings) is some(opening) {
      resize_both(edit plan, edit grid, opening.id, 1 + rng.below(7))
    }
    else => if not grid.openings.is_empty() {
      plan.remove_opening(grid.openings.remove(rng.below(grid.openings.size)).id)
    }
  }

  expect_openings(plan, grid)
}

fn rename_some(edit plan: Plan, edit grid: Grid, step: Int, edit rng: random.Rng) {
  for edit room in grid.rooms {
    if rng.below(2) == 0 { continue }
    room.name = "room {room.id} at step {step}"
    plan.rename(room.id, room.name)
  }
}
