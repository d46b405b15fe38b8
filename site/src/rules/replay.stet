// Where the boat has got to, part of the way through a track.
import ./bearing { Bearing }
import ./geometry { Point }
import ./navigation { Stretch }

// The wake runs from the start to the boat.
pub data Scene { wake: List<Point>, boat: Point, heading: Bearing = 0 }

pub fn scene_at(start: Point, track: [Stretch], minute: F64) -> Scene {
  var scene = Scene { wake: [start], boat: start }, left = minute
  for stretch in track {
    scene.boat = Point.nearest(stretch.path.line().at(min(left / F64(stretch.minutes), 1.0)))
    scene.wake.push(scene.boat)
    scene.heading = stretch.heading
    left -= F64(stretch.minutes)
    if left <= 0.0 { break }
  }

  scene
}
