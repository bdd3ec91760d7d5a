// A bus's measurements, and where its parts are when it stands in some pose. All are in feet.
import ./geometry { Point }

// `nose` is how far the front bumper is ahead of the front axle. `turn_radius` is the tightest turn
// as a maker gives it, curb to curb: the radius of the circle that the outer front wheel traces.
pub data Measurements { length: F64, width: F64, wheelbase: F64, nose: F64, turn_radius: F64 }

pub type Build = Measurements where it.flaw() is none, "isn't a bus that could be built"

pub table Flaw | advice: Str {
  length       | "The length has to be from 15 to 60 ft."
  width        | "The width has to be from 6 to 9 ft."
  wheelbase    | "The wheelbase has to be from 8 to 35 ft."
  nose         | "The front overhang has to be from 1 to 12 ft."
  no_tail      | "The length has to be at least 1 ft more than the wheelbase and front overhang."
  turn_radius  | "The tightest turn has to be at least 4 ft more than the wheelbase, up to 100 ft."
}

pub fn Measurements.flaw(self) -> Flaw? {
  if not (15.0 <= @length <= 60.0) { return :length }
  if not (6.0 <= @width <= 9.0) { return :width }
  if not (8.0 <= @wheelbase <= 35.0) { return :wheelbase }
  if not (1.0 <= @nose <= 12.0) { return :nose }
  if @tail() < 1.0 { return :no_tail }
  if not (@wheelbase + 4.0 <= @turn_radius <= 100.0) { return :turn_radius }
  none
}

// How far the rear bumper is behind the rear axle.
pub fn Measurements.tail(self) -> F64 { @length - @wheelbase - @nose }

// The tightest circle that the middle of the rear axle can follow. A bus turns about a point that's
// in line with that axle, so this comes from `turn_radius` by Pythagoras.
pub fn pivot_radius(build: Build) -> F64 {
  // On that circle, the outer front wheel is on the circle that the maker gave.
  spec outer = result + build.width / 2.0
  claim (squared(outer) + squared(build.wheelbase) - squared(build.turn_radius)).abs() <= 1e-6
  claim result >= 1.0

  (squared(build.turn_radius) - squared(build.wheelbase)).sqrt() - build.width / 2.0
}

fn squared(x: F64) -> F64 { x * x }

// Typical figures, to start from.
pub table Model | label: Str {
  conventional  | "Conventional (type C)"
  transit       | "Flat front (type D)"
  small         | "Small (type A)"
}

pub fn Model.build(self) -> Build {
  match self {
    :conventional => Measurements {
      length: 40.0,
      width: 8.0,
      wheelbase: 23.0,
      nose: 4.0,
      turn_radius: 36.0,
    }
    :transit => Measurements {
      length: 40.0,
      width: 8.0,
      wheelbase: 20.0,
      nose: 7.0,
      turn_radius: 33.0,
    }
    :small => Measurements {
      length: 24.0,
      width: 7.5,
      wheelbase: 13.0,
      nose: 3.0,
      turn_radius: 27.0,
    }
  }
}

// `at` is the middle of the rear axle.
pub data Pose { at: Point, heading: F64 }

pub fn Pose.ahead(self, feet: F64) -> Point { @at + Point.toward(@heading) * feet }

pub fn Pose.mix(self, other: Pose, share: F64) -> Pose {
  Pose { at: @at.mix(other.at, share), heading: @heading + (other.heading - @heading) * share }
}

// A corner of a bus's body, or the wheel that's nearest to it.
pub type BusCorner = front_left | front_right | rear_right | rear_left

pub const front_corners: List<BusCorner> = [:front_left, :front_right]
pub const rear_corners: List<BusCorner> = [:rear_right, :rear_left]

// The door is on the right.
pub const door_corners: List<BusCorner> = [:front_right, :rear_right]

// Picks this one from a body, a set of wheels, or anything else that's in Pose.rectangle's order.
pub fn BusCorner.of(self, rectangle: [Point]) -> Point { rectangle[Int(self)] }

// The corners of a rectangle that lies along the bus, in the order that BusCorner lists them.
pub fn Pose.rectangle(self, ahead: F64, behind: F64, width: F64) -> List<Point> {
  (along, half) = (Point.toward(@heading), width / 2.0)
  (front, rear) = (@at + along * ahead, @at + along * -behind)
  (left, right) = (along.to_right() * -half, along.to_right() * half)
  [front + left, front + right, rear + right, rear + left]
}

// The point that's so many feet ahead of the middle of the rear axle, and so many to its right.
pub spec fn place(pose: Pose, ahead: F64, right: F64) -> Point {
  Point {
    x: pose.at.x + pose.heading.cos() * ahead + -pose.heading.sin() * right,
    y: pose.at.y + pose.heading.sin() * ahead + pose.heading.cos() * right,
  }
}

// The body that was entered, with `spare` feet more all round.
pub spec fn corners_of(build: Measurements, pose: Pose, spare: F64) -> [Point] {
  front = build.wheelbase + build.nose + spare
  rear = -(build.length - build.wheelbase - build.nose + spare)
  half = (build.width + 2.0 * spare) / 2.0
  [
    place(pose, front, -half),
    place(pose, front, half),
    place(pose, rear, half),
    place(pose, rear, -half),
  ]
}

pub fn Measurements.body(self, pose: Pose, spare: F64 = 0.0) -> List<Point> {
  claim identical(result, corners_of(self, pose, spare))

  pose.rectangle(@wheelbase + @nose + spare, @tail() + spare, @width + 2.0 * spare)
}

pub fn Measurements.wheels(self, pose: Pose) -> List<Point> {
  pose.rectangle(@wheelbase, 0.0, @width)
}

pub fn Measurements.front_axle(self, pose: Pose) -> Point { pose.ahead(@wheelbase) }

pub fn Measurements.middle(self, pose: Pose) -> Point { pose.ahead(@length / 2.0 - @tail()) }
