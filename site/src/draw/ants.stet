// The ants. All their legs go in one path and all their bodies in another, which keeps a frame
// cheap.
import browser
import math { tau }

import ../rules/ant { Ant, stride }
import ../rules/geometry { direction, grains, radians }
import ./brush { Pen }

// Where an ant is drawn, and which way it faces.
data Pose { x: F64, y: F64, cos: F64, sin: F64, angle: F64, gait: F64 }

// `time` is in ticks. Its fraction says how much of their latest step the ants have taken.
pub fn draw(pen: Pen, ants: [Ant], time: F64) {
  poses = ants.map(ant => pose_of(ant, time))

  pen.begin_path()
  for pose in poses { trace_legs(pen, pose) }
  pen.stroke_style = "#c9772e"
  pen.line_width = 0.65
  pen.stroke()

  pen.begin_path()
  for pose in poses { trace_body(pen, pose) }
  pen.stroke_style = "#2a1004"
  pen.line_width = 1.3
  pen.stroke()
  pen.fill_style = "#ffb454"
  pen.fill()
}

fn pose_of(ant: Ant, time: F64) -> Pose {
  way = direction(ant.heading)
  (cos, sin) = (F64(way.x) / F64(grains), F64(way.y) / F64(grains))
  behind = F64(stride) * (1.0 - (time - time.floor()))
  Pose {
    x: F64(ant.x) / F64(grains) - cos * behind,
    y: F64(ant.y) / F64(grains) - sin * behind,
    cos,
    sin,
    angle: radians(ant.heading),
    gait: (time * 1.1 + F64(ant.id)).sin(),
  }
}

fn Pose.at(self, forward: F64, sideways: F64) -> (F64, F64) {
  (@x + @cos * forward - @sin * sideways, @y + @sin * forward + @cos * sideways)
}

fn trace_legs(pen: Pen, pose: Pose) {
  trace_pair(pen, pose, 0.8, 3.2, 3.4, pose.gait)
  trace_pair(pen, pose, 0.2, 0.0, 4.2, -pose.gait)
  trace_pair(pen, pose, -0.4, -3.6, 3.8, pose.gait)

  // These are the feelers.
  trace_pair(pen, pose, 3.6, 6.8, 1.9, pose.gait * 0.3)
}

// Two limbs that meet at the body. One swings forward as the other swings back.
fn trace_pair(pen: Pen, pose: Pose, joint: F64, tip: F64, spread: F64, swing: F64) {
  (left, middle) = (pose.at(tip + swing, -spread), pose.at(joint, 0.0))
  right = pose.at(tip - swing, spread)
  pen.move_to(left.0, left.1)
  pen.line_to(middle.0, middle.1)
  pen.line_to(right.0, right.1)
}

fn trace_body(pen: Pen, pose: Pose) {
  trace_segment(pen, pose, -3.3, 2.2, 1.5)
  trace_segment(pen, pose, 0.2, 1.6, 0.8)
  trace_segment(pen, pose, 3.0, 1.3, 1.2)
}

fn trace_segment(pen: Pen, pose: Pose, forward: F64, length: F64, width: F64) {
  (start, middle) = (pose.at(forward + length, 0.0), pose.at(forward, 0.0))
  pen.move_to(start.0, start.1)
  pen.ellipse(middle.0, middle.1, length, width, pose.angle, 0, tau)
}
