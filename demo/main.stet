// Lays out a flat by pointer strokes, in centimeters, and says what each one did. With the argument
// `svg`, it prints a picture of each step instead.
import floorplan { Change, Coordinate, Options, Outcome, Plan, Point, RoomId, Stroke, Tool }
import ./picture { Panel }

const options = Options { snap: 15, clearance: 120 }

fn stroke(tool: Tool, points: [(Coordinate, Coordinate)]) -> Stroke {
  Stroke { tool, points: points.map(((x, y)) => Point(x, y)) }
}

// If the stroke makes a room, that gets the name.
data Step { title: Text, stroke: Stroke, name: Text? = none }

const steps = [
  Step {
    title: "Draw a rough loop",
    stroke: stroke(:draw, [
      (0, 0),
      (410, 12),
      (800, -6),
      (800, 500),
      (390, 512),
      (8, 500),
      (-6, 9),
    ]),
    name: "Lounge",
  },
  Step { title: "Divide it", stroke: stroke(:draw, [(300, -8), (311, 494)]), name: "Kitchen" },
  Step { title: "Place a door", stroke: stroke(:place(:door, 90), [(306, 145)]) },
  Step { title: "Place a window", stroke: stroke(:place(:window, 120), [(180, 6)]) },
  Step { title: "Slide it", stroke: stroke(:slide, [(190, -4), (130, 20)]) },
  Step { title: "Divide again", stroke: stroke(:draw, [(9, 300), (306, 290)]), name: "Bath" },
  Step { title: "Push the whole line", stroke: stroke(:push_line, [(304, 150), (384, 170)]) },
  Step { title: "Push one wall too far", stroke: stroke(:push, [(380, 400), (-50, 420)]) },
  Step {
    title: "Add an extension",
    stroke: stroke(:draw, [(806, 100), (1000, 108), (1000, 400), (795, 400)]),
    name: "Porch",
  },
  Step { title: "Place another door", stroke: stroke(:place(:door, 90), [(994, 380)]) },
  Step { title: "Push an outer wall", stroke: stroke(:push, [(200, 4), (210, -76)]) },
  Step { title: "Knock through", stroke: stroke(:erase, [(760, 230), (840, 270)]) },
]

fn main() {
  var plan = Plan(), panels = List<Panel>()
  for step in steps {
    outcome = plan.apply(step.stroke, options)
    if outcome is :drew(changes) {
      for id in changes.flat_map(new_rooms) { plan.rename(id, step.name) }
    }

    panels.push(Panel { title: step.title, caption: describe(outcome), stroke: step.stroke, plan })
  }

  if Env.args() is ["svg"] { return Console.print(picture.storyboard(panels).text()) }

  for panel in panels {
    Console.print("{panel.title}: {panel.caption}")
    for room in panel.plan.rooms() {
      Console.print("  {room.id} {room.name else "unnamed"}, {picture.square_meters(room.area)}")
    }
  }
}

fn new_rooms(change: Change) -> List<RoomId> {
  match change {
    :enclosed(id) => [id]
    :split(split) => split.added
    :merged(_) | :opened(_) | :lost(_) => []
  }
}

fn describe(outcome: Outcome) -> Text {
  match outcome {
    :missed => "missed"
    :drew(changes) | :erased(changes) => changes.map(describe_change).join(", ")
    :pushed(push) => describe_move(push.distance, push.is_stopped)
    :slid(slide) => describe_move(slide.distance, slide.is_stopped)
    :placed(id) => "placed opening {id}"
  }
}

fn describe_move(distance: Int, is_stopped: Bool) -> Text {
  "{if is_stopped { "stopped after" } else { "moved" }} {distance.abs()} cm"
}

fn describe_change(change: Change) -> Text {
  match change {
    :enclosed(id) => "enclosed room {id}"
    :split(split) => "split {split.added} from room {split.kept}"
    :merged(merge) => "merged {merge.absorbed.map(tag => tag.id)} into room {merge.kept}"
    :opened(tag) => "opened room {tag.id}"
    :lost(opening) => "lost {opening.kind.name} {opening.id}"
  }
}
