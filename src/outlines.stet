// Traces each region's boundary as loops of corners.
import ./geometry { Point }
import ./junctions { Side, opposite }
import ./regions { Survey }

// Each loop has its region on the left, starts at its lowest corner and never touches itself.
pub data Shape { outline: List<Point> = [], holes: List<List<Point>> = [] }

// Returns a shape for each of the survey's regions.
pub fn trace_shapes(survey: Survey) -> List<Shape> {
  claim result.size == survey.regions.size

  var shapes = List.filled(survey.regions.size, Shape {})
  var is_traced = List.filled(survey.faced.size, false)
  for side, faced in survey.faced {
    region = faced else continue
    if is_traced[side] or not is_boundary(survey, side, region) { continue }
    corners = trace_loop(survey, side, region, edit is_traced)

    // From its lowest corner, an outline sets off horizontally, and a hole vertically.
    if corners[0].y == corners[1].y {
      shapes[region].outline = corners
    } else {
      shapes[region].holes.push(corners)
    }
  }

  shapes
}

// A wall with the same region on both sides stands inside it, and isn't part of its boundary.
fn is_boundary(survey: Survey, side: Side, region: Size) -> Bool {
  survey.faced[side] == region and survey.faced[opposite(side)] != region
}

fn trace_loop(survey: Survey, first: Side, region: Size, edit is_traced: [Bool]) -> List<Point> {
  steps = survey.junctions.steps
  var corners = List<Point>(), side = first
  while not is_traced[side] {
    is_traced[side] = true
    next = survey.junctions.next_in_loop(side, exit => is_boundary(survey, exit, region))
    if steps[next].heading != steps[side].heading { corners.push(steps[side].to) }
    side = next
  }

  lowest = corners.find_min_by(corner => (corner.x, corner.y)) else panic("a loop has corners")
  corners[lowest..] + corners[..lowest]
}
