// Pencil marks, and the points where they cross.
import json { Json }
import ../rules/vector { Line, Vector }

pub data Arc { center: Vector, radius: F64 }
pub Arc is Json

pub type Mark = line(Line) | arc(Arc)
pub Mark is Json

// The points of a construction that an instrument can be set on.
pub fn points_of(marks: [Mark]) -> List<Vector> {
  var points = List<Vector>()
  for index, mark in marks {
    match mark {
      :line(line) => points.extend([line.from, line.to])
      :arc(arc) => points.push(arc.center)
    }

    for earlier in marks[..index] { points.append(crossings(mark, earlier)) }
  }

  points
}

fn crossings(a: Mark, b: Mark) -> List<Vector> {
  match (a, b) {
    (:line(one), :line(other)) => lines_cross(one, other)
    (:line(line), :arc(arc)) | (:arc(arc), :line(line)) => line_cuts_arc(line, arc)
    (:arc(one), :arc(other)) => arcs_cross(one, other)
  }
}

fn lines_cross(a: Line, b: Line) -> List<Vector> {
  (some(along_a), some(along_b)) = (a.cut_by(b), b.cut_by(a)) else return []
  if 0.0 <= along_a <= 1.0 and 0.0 <= along_b <= 1.0 { [a.at(along_a)] } else { [] }
}

fn line_cuts_arc(line: Line, arc: Arc) -> List<Vector> {
  length = line.run().length()
  if length == 0.0 { return [] }
  nearest = (arc.center - line.from).dot(line.run()) / (length * length)
  offset = line.at(nearest).distance_to(arc.center)
  if offset > arc.radius { return [] }

  half_chord = (arc.radius.powi(2) - offset.powi(2)).sqrt() / length
  shares = [nearest - half_chord, nearest + half_chord]
  shares.filter(share => 0.0 <= share <= 1.0).map(share => line.at(share))
}

// Two circles cross on a line that's square to the one between their centers.
fn arcs_cross(a: Arc, b: Arc) -> List<Vector> {
  apart = a.center.distance_to(b.center)
  if apart < 1.0 { return [] }
  along = (b.center - a.center) / apart
  foot = a.center + along * ((apart.powi(2) + a.radius.powi(2) - b.radius.powi(2)) / (2.0 * apart))
  across = Vector { x: -along.y, y: along.x } * (2.0 * a.radius)
  line_cuts_arc(Line { from: foot - across, to: foot + across }, a)
}
