// A level is a patch of forest floor, with the mills that are on it and the nest to lead them to.
import ./geometry { Circle, Point }
import ./mill { Mill }
import ./shape { Shape }

pub data Level {
  name: Text,
  advice: Text,
  mills: List<Mill>,
  nest: Circle,
  roots: List<Shape> = [],
  puddles: List<Shape> = [],
  // Each drop of scent makes one stroke.
  drops: Size,
  // How long the round lasts after the first stroke has begun.
  seconds: Size,
  seed: Int,
  // Strokes that bring the ants home, each as the points that the pointer goes through.
  hint: List<List<Point>> = [],
}
