import ../rules/vector { Line }

type LegNumber = Int where 0 <= it <= 3

type Act =
  | add
  | remove(LegNumber)
  | write(LegNumber)
  | drag(LegNumber)
  | draw
  | rub_out
  | undo
  | redo

// The model never takes back a figure or a position. It keeps every leg and stop that there has
// ever been, and a step only changes which of them are on the route.
data Listed { figures: Int, stop: Int }
data Page { route: List<Listed>, marks: List<Mark> = [] }

data Model { figures: List<Text> = ["", ""], stops: List<Point>, pages: List<Page>, shown: Int = 0 }

fn Model.page(self) -> Page { @pages[@shown] }

fn Model.step_to(edit self, next: Page) {
  @shown += 1
  @pages.truncate(@shown)
  @pages.push(next)
}

fn Model.blank_leg(edit self, stop: Int) -> Listed {
  @figures.push("")
  Listed { figures: @figures.size - 1, stop }
}

fn Model.written(self) -> Draft {
  Draft {
    legs: @page().route.map(it => draft.Leg {
      to: @stops[it.stop],
      heading: @figures[it.figures],
      minutes: @figures[it.figures].repeat(2),
    }),
  }
}

// `turn` makes each figure, position and mark different from all the others.
fn act_on_both(edit current: Work, edit model: Model, act: Act, turn: Int) {
  var page = model.page()
  (legs, somewhere) = (page.route.size, Point { x: 300 + turn, y: 300 + turn * 3700 % 8000 })
  match act {
    :add => if legs < 4 {
      current.add_waypoint()
      split = current.written.legs.find_where(it => not model.written().legs.has(it))
        else panic("no leg was split")
      model.stops.push(current.written.legs[split].to)
      page.route[split] = model.blank_leg(page.route[split].stop)
      page.route.insert(split, model.blank_leg(model.stops.size - 1))
      model.step_to(page)
    }
    :remove(index) => if index < legs - 1 {
      current.remove_waypoint(index)
      _ = page.route.remove(index)
      page.route[index] = model.blank_leg(page.route[index].stop)
      model.step_to(page)
    }
    :write(index) => if index < legs {
      edit leg = current.written.legs[index]
      (leg.heading, leg.minutes) = ("{turn}", "{turn}{turn}")
      model.figures[page.route[index].figures] = "{turn}"
    }
    :drag(index) => if index < legs - 1 {
      current.written.put_waypoint(index, somewhere.vector())
      model.stops[page.route[index].stop] = somewhere
    }
    :draw => {
      mark: Mark = :line(Line { from: Vector {}, to: somewhere.vector() })
      current.draw(mark)
      page.marks.push(mark)
      model.step_to(page)
    }
    :rub_out => {
      current.run(:rub_out)
      if not page.marks.is_empty() { model.step_to(Page { route: page.route }) }
    }
    :undo => {
      current.run(:undo)
      model.shown = max(model.shown - 1, 0)
    }
    :redo => {
      current.run(:redo)
      model.shown = min(model.shown + 1, model.pages.size - 1)
    }
  }
}

fn expect_as_modeled(acts: [Act]) {
  var current = Work(Assignment { chart: 1, exercise: :passage, level: :crew })
  var model = Model {
    stops: current.written.legs.map(it => it.to),
    pages: [Page { route: [Listed { figures: 0, stop: 0 }, Listed { figures: 1, stop: 1 }] }],
  }

  for turn, act in acts {
    act_on_both(edit current, edit model, act, turn)
    expect current.plot() == Plot { marks: model.page().marks, written: model.written() }
    expect current.can(:undo) == (model.shown > 0)
    expect current.can(:redo) == (model.shown < model.pages.size - 1)
  }
}

test "Undo and Redo change just what their step did, whatever is done between" (acts: List<Act>) {
  expect_as_modeled(acts)
}

// Generated acts seldom go back and forth so much.
test "every leg can be rewritten and dragged on each side of an Undo and a Redo" {
  step: Act = each(:add, :remove(0), :remove(1), :draw)
  var acts: List<Act> = [:add]
  for act in [step, :undo, :redo, :undo, :undo, :redo, :redo] {
    for index in 0..4 { acts.extend([:write(index), :drag(index)]) }
    acts.push(act)
  }

  expect_as_modeled(acts)
}
