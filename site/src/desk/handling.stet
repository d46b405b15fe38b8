// Moving things about on the chart, by dragging them or with the arrow keys.
import ../chart/sheet
import ../rules/vector { Line, Vector }
import ./draft { Draft }
import ./instruments { Target }
import ./work { Work }

// The parts that can be taken hold of.
pub type Grip = rules | near_end | far_end | pencil | dividers | lead | pin | waypoint(Int)

// Where a pointer is on the chart. `reach` is how near it has to bring something for that to
// settle on a known point, which is less when the chart is zoomed in.
pub data Hand { position: Vector, reach: F64 }

pub type Drag {
  pub readonly grip: Grip,
  pub readonly pointer: Int,
  pressed_at: Vector,
  before: Work,

  // This is none until the hand has moved enough to make a drag of a click.
  pub readonly target: Target? = none,
}

pub fn Drag.new(before: Work, grip: Grip, pointer: Int, pressed_at: Vector) -> Drag {
  Drag { grip, pointer, pressed_at, before }
}

// Until a position has been given, the pin waits at the top of the chart.
pub fn pin_position(written: Draft) -> Vector {
  written.pin()?.vector() else Vector { x: sheet.middle.x, y: 650.0 }
}

// The point by which a thing is carried. The other grips just follow the hand.
fn carried_point(current: Work, grip: Grip) -> Vector? {
  match grip {
    :rules => current.rules.ring
    :dividers => current.dividers.needle
    :lead => current.dividers.lead()
    :pin => pin_position(current.written)
    :waypoint(index) => current.written.legs[index].to.vector()
    :near_end | :far_end | :pencil => none
  }
}

fn put(edit current: Work, grip: Grip, target: Target) {
  match grip {
    :rules => current.rules.slide(target.position)
    :near_end | :far_end => current.rules.aim(target, grip == :far_end)
    :dividers => current.dividers.carry(target.position)
    :lead => current.dividers.open_to(target)
    :pin => current.written.put_pin(target.position)
    :waypoint(index) => current.written.put_waypoint(index, target.position)
    :pencil => {}
  }
}

// A thing also settles on the other things that can be moved, but never on itself.
fn points_for(current: Work, grip: Grip) -> List<Vector> {
  match grip {
    :waypoint(_) => current.fixed_points()
    :dividers | :lead => current.known_points() + [current.rules.ring]
    else => current.known_points() + [current.dividers.needle, current.dividers.lead()]
  }
}

pub fn Drag.follow(edit self, edit current: Work, hand: Hand) {
  moved = hand.position - @pressed_at
  if @target is none and moved.length() < hand.reach / 4.0 { return }
  position = (carried_point(@before, @grip) else @pressed_at) + moved
  target = Target.near(position, points_for(current, @grip), hand.reach)
  put(edit current, @grip, target)
  @target = target
}

// The line that the pencil is in the middle of drawing.
pub fn Drag.stroke(self) -> Line? {
  if @grip != :pencil { return none }
  @before.rules.stroke_to((try @target).position)
}

// A click on the pencil rules the whole line. A stroke that's taken back to the ring draws nothing.
pub fn Drag.finish(self, edit current: Work) {
  if @grip != :pencil { return }
  match @stroke() {
    none => current.run(:rule_line)
    some(line) => if line.run().length() >= 100.0 { current.draw(:line(line)) }
  }
}

// Puts back what was being dragged. Whatever was ruled or typed meanwhile stays.
pub fn Drag.cancel(self, edit current: Work) {
  match @grip {
    :rules | :near_end | :far_end => current.rules = @before.rules
    :dividers | :lead => current.dividers = @before.dividers
    :pin => {
      current.written.latitude = @before.written.latitude
      current.written.longitude = @before.written.longitude
    }
    :waypoint(index) => current.written.legs[index].to = @before.written.legs[index].to
    :pencil => {}
  }
}

// A key's reach is enough to find any point between steps, and too little to hold on to one.
const key_step = 50.0
const key_reach = 36.0

pub fn nudge(edit current: Work, grip: Grip, right: Int, up: Int) {
  match grip {
    :near_end | :far_end => current.rules.turn(right + up)
    :lead => if up == 0 { current.dividers.swing(right) } else { current.dividers.widen(up) }
    else => {
      from = carried_point(current, grip) else return
      position = from + Vector { x: F64(right), y: F64(-up) } * key_step
      put(edit current, grip, Target.near(position, points_for(current, grip), key_reach))
    }
  }
}
