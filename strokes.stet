// Edits a plan by pointer strokes, which are turned into the exact edits in floorplan.stet and
// openings.stet.
part of floorplan

pub type Tool =
  | draw       // Draws walls along the stroke, straightened.
  | push       // Drags the wall where the stroke begins, as far as the junctions on either side.
  | push_line  // Drags that wall together with those that carry on its line.
  // Erases the wall nearest to a tap. A rub erases each wall that it touches away from that wall's
  // ends, but one that goes along a wall spares those that join it.
  | erase
  | slide  // Drags the opening where the stroke begins along its wall.
  // Puts a door or a window on the wall where the stroke begins.
  | place(kind: OpeningKind, width: Width)

// The places that a pointer passed, from press to release, in the plan's units.
pub data Stroke { tool: Tool, points: List<Point> }

pub data Options { snap: Snap = 0, clearance: Clearance = 1 }

pub type Outcome =
  | missed  // The stroke found nothing to work on, or was too short to draw a wall.
  | drew(List<Change>)
  | pushed(Push)
  | erased(List<Change>)
  | slid(Slide)
  | placed(OpeningId)

// Applies a whole stroke. To preview one that's under way, apply it so far to a copy of the plan.
pub fn Plan.apply(edit self, stroke: Stroke, options: Options = Options {}) -> Outcome
    fails OutOfIds | OutOfOpeningIds {
  claim succeeds
    or (stroke.tool == :draw and old @ids.next > 1 << 62)
    or (stroke.tool is :place(_, _) and old @fitted.ids.next == Int.max_value())
  claim if fails { identical(self, old self) }
  claim if succeeds {
    result.suits(stroke.tool) and @has_outcome(old self, result, options.clearance)
  }

  claim if succeeds and result is :placed(_) and stroke.tool is :place(kind, width) {
    @fitted.list.last() is some(opening)
      and opening.kind == kind
      and opening.segment.length() == width
  }

  // A tap of the eraser takes one whole wall or none. One that's exactly on a single wall takes it.
  claim if stroke.is_eraser_tap(options.snap) {
    identical(self, old self) or any wall in old @survey.walls { @lacks_just(old self, wall) }
  }

  claim if stroke.is_eraser_tap(options.snap) {
    every wall in old @survey.walls {
      if (old self).is_only_wall_at(wall, stroke.points[0]) { @lacks_just(old self, wall) }
    }
  }

  // A rub along one wall leaves all of every wall that joins it.
  claim every wall in old @survey.walls {
    every other in old @survey.walls {
      if stroke.rubs_along(wall, options.snap) and other != wall and touch(wall, other) {
        network.is_all_wall(@survey.walls, other)
      }
    }
  }

  drag = Drag.of(stroke.points) else return :missed
  match stroke.tool {
    :draw => {
      segments = straighten(stroke.points, @survey.walls, options.snap)
      if segments.is_empty() { :missed } else { :drew(@draw(segments)) }
    }
    :push | :push_line => @drag_wall(drag, stroke.tool == :push_line, options)
    :erase => {
      walls = picking.erased(@survey.walls, stroke.points, options.snap)
      prove every wall in @survey.walls {
        every other in @survey.walls {
          if stroke.rubs_along(wall, options.snap) and other != wall and touch(wall, other) {
            every taken in walls { not share_wall(taken, other) }
          }
        }
      }

      if walls.is_empty() { :missed } else { :erased(@erase(walls)) }
    }
    :slide => @drag_opening(drag, options.snap)
    :place(kind, width) => @place(kind, width, drag.press, options.snap)
  }
}

fn Plan.drag_wall(edit self, drag: Drag, is_whole_line: Bool, options: Options) -> Outcome {
  claim never panics except [too_many_walls]
  claim terminates
  claim result.suits(:push) and @has_outcome(old self, result, options.clearance)
  claim @ids == old @ids and @fitted.carry_on(old @fitted)

  index = picking.grabbed(@survey.walls, drag, options.snap) else return :missed
  segment = if is_whole_line { @line_through(index) } else { @survey.walls[index] }
  distance = picking.push_distance(segment, @survey.walls, drag, options.snap)
  :pushed(@push_wall(segment, distance, options.clearance))
}

fn Plan.drag_opening(edit self, drag: Drag, snap: Snap) -> Outcome {
  claim never panics
  claim if result is :slid(slide) {
    @is_after_slide(old self, slide)
  } else {
    result == :missed and identical(self, old self)
  }

  index = picking.opening_near(@fitted.list, drag.press, snap) else return :missed
  axis = @fitted.list[index].segment.axis
  :slid(@fitted.slide(@survey.walls, index, drag.along(axis)))
}

fn Plan.place(edit self, kind: OpeningKind, width: Width, press: Point, snap: Snap) -> Outcome
    fails OutOfOpeningIds {
  index = picking.tapped(@survey.walls, press, snap) else return :missed
  wall = @survey.walls[index]
  spot = press.along(wall.axis).clamp(wall.from, wall.to)
  segment = @fitted.place_at(wall, spot, width) else return :missed
  :placed(@fitted.insert(kind, segment))
}

// Returns the unbroken line that a wall is part of. It ends where the outside begins or ends on
// either side, so that dragging an inner wall never takes an outer one along.
fn Plan.line_through(self, index: Size) -> Segment {
  proved require index < @survey.walls.size
  claim never panics
  claim network.is_all_wall(@survey.walls, result)
  claim not @fitted.straddle(result)

  walls = @walls()
  grabbed = walls[index]
  alike = walls.filter(wall => {
    wall.segment.is_in_line_with(grabbed.segment) and wall.exposure() == grabbed.exposure()
  })

  chosen = alike.map(wall => wall.segment)
  lines = network.join(chosen)
  prove covers(lines, Unit {
    axis: grabbed.segment.axis,
    at: grabbed.segment.at,
    along: grabbed.segment.from,
  })

  line = lines.first_where(each => each.overlaps(grabbed.segment))
    else panic("a wall is in its own line")
  prove every opening in @fitted.list {
    network.is_within(opening.segment, line) or not share_wall(opening.segment, line)
  } by {
    network.line_takes_all_or_none(@survey.walls, chosen, lines, line, opening.segment)
  }

  line
}
