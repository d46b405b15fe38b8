// The parallel rules and the dividers.
import ../chart/sheet
import ../rules/bearing { Bearing }
import ../rules/vector { Line, Vector, mile, polar }
import ./pencil { Arc }

// Where a hand has taken something. If that was near a known point, it has settled on that point.
pub data Target { position: Vector, is_settled: Bool = false }

pub fn Target.near(hand: Vector, known: [Vector], reach: F64) -> Target {
  nearest = known.min_by(point => point.distance_to(hand))
  if nearest is some(position) and position.distance_to(hand) <= reach {
    Target { position, is_settled: true }
  } else {
    Target { position: hand }
  }
}

// The ruling edge runs through `ring`, at `degrees` from north. `lean` is the angle of the links
// that join it to the second rule, which trails behind as the pair is walked about.
pub data ParallelRules { ring: Vector, degrees: F64, lean: F64 = 35.0 }

pub fn ParallelRules.bearing(self) -> Bearing { bearing.nearest(@degrees) }

pub fn ParallelRules.slide(edit self, to: Vector) {
  claim identical(@degrees, old @degrees)
  claim if sheet.holds(to) { @ring == to }

  ring = sheet.keep_on(to)
  @lean = (@lean + (ring - @ring).dot(polar(@degrees, 1.0)) / 25.0).clamp(-48.0, 48.0)
  @ring = ring
}

// Points one end at the target. Unless that's a known point, the rules stop at a whole degree.
pub fn ParallelRules.aim(edit self, target: Target, is_far_end: Bool) {
  run = target.position - @ring
  if run.length() < 50.0 { return }
  degrees = run.degrees() + if is_far_end { 180.0 } else { 0.0 }
  @degrees = if target.is_settled { degrees } else { degrees.round() }
}

pub fn ParallelRules.turn(edit self, degrees: Int) {
  @degrees = F64(bearing.wrap(@bearing() + degrees))
}

// The line of the edge, which is long enough to cross the whole chart.
pub fn ParallelRules.edge(self) -> Line {
  half = polar(@degrees, 15.0 * mile)
  Line { from: @ring - half, to: @ring + half }
}

// What a pencil draws if it's held to the edge, and run from the ring until it's abreast of `hand`.
pub fn ParallelRules.stroke_to(self, hand: Vector) -> Line {
  along = polar(@degrees, 1.0)
  Line { from: @ring, to: @ring + along * (hand - @ring).dot(along) }
}

// The needle stands on the chart, and the lead is `spread` away from it.
pub data Dividers { needle: Vector, spread: Vector }

// Unless they're set on a known point, the dividers open by a twentieth of a mile at a time.
pub const span_step = 50.0

// They reach from one corner of the chart to the other.
const widest_span = Vector { x: sheet.width, y: sheet.height }.length()

pub fn Dividers.lead(self) -> Vector { @needle + @spread }
pub fn Dividers.span(self) -> F64 { @spread.length() }
pub fn Dividers.arc(self) -> Arc { Arc { center: @needle, radius: @span() } }

pub fn Dividers.carry(edit self, to: Vector) {
  claim identical(@spread, old @spread)
  claim if sheet.holds(to) { @needle == to }

  @needle = sheet.keep_on(to)
}

pub fn Dividers.open_to(edit self, target: Target) {
  run = sheet.keep_on(target.position) - @needle
  span = if target.is_settled { run.length() } else { whole_steps(run.length()) }
  @spread = polar(run.degrees(), max(span, span_step))
}

pub fn Dividers.widen(edit self, steps: Int) {
  span = whole_steps(@span()) + F64(steps) * span_step
  @spread = polar(@spread.degrees(), span.clamp(span_step, widest_span))
}

pub fn Dividers.swing(edit self, degrees: Int) {
  @spread = polar(@spread.degrees() + F64(degrees), @span())
}

fn whole_steps(span: F64) -> F64 { (span / span_step).round() * span_step }
