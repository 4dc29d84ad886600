// Where a panel is in space. The base lies on the table, and z points up from it.
import vectors { Vec3, vec3 }
import ./flat { Line, Point }

pub type Place = Vec3<F64>

// A panel's own x and y axes. They're square and of unit length, so it can't bend or stretch.
pub data Frame { origin: Place, x: Place, y: Place }
  where is_within(origin, 1e5)
    and is_within(x, 2.0)
    and is_within(y, 2.0)
    and (x.dot(x) - 1.0).abs() <= 1e-10
    and (y.dot(y) - 1.0).abs() <= 1e-10
    and x.dot(y).abs() <= 1e-10

fn is_within(place: Place, limit: F64) -> Bool {
  place.x.abs() <= limit and place.y.abs() <= limit and place.z.abs() <= limit
}

pub const on_table = Frame {
  origin: vec3(0.0, 0.0, 0.0),
  x: vec3(1.0, 0.0, 0.0),
  y: vec3(0.0, 1.0, 0.0),
}

pub fn Frame.place(self, point: Point) -> Place { @origin + @direction(point) }
pub fn Frame.direction(self, way: Point) -> Place { @x * way.x + @y * way.y }

// This points up from the panel when the card is closed.
pub fn Frame.normal(self) -> Place { @x.cross(@y) }

// The frame of a panel that's hinged to this one along `hinge`, and lifted by the given angle.
pub fn Frame.hinged(self, hinge: Line, cos: F64, sin: F64) -> Frame {
  along = @direction(hinge.along)
  out = @direction(hinge.out) * cos + @normal() * sin

  // Rounding would grow with each layer, so the axes are trued up again.
  x = (along * hinge.along.x + out * hinge.out.x).normalize_or_zero()
  rough_y = along * hinge.along.y + out * hinge.out.y
  y = (rough_y - x * x.dot(rough_y)).normalize_or_zero()
  Frame { origin: @place(hinge.origin) - x * hinge.origin.x - y * hinge.origin.y, x, y }
}

// Panels are rigid: any two points of one are as far apart in space as they are on the paper.
pub proof fn keeps_distances(frame: Frame, a: Point, b: Point) {
  require a.x.abs() <= 500.0, a.y.abs() <= 500.0, b.x.abs() <= 500.0, b.y.abs() <= 500.0
  claim ((frame.place(a) - frame.place(b)).length_squared() - (a - b).length_squared()).abs()
    <= 1e-3

  way = a - b
  placed = frame.place(a) - frame.place(b)
  prove is_within(placed - frame.direction(way), 1e-9)
  near_lengths(placed, frame.direction(way))
  keeps_length(frame, way)
}

proof fn keeps_length(frame: Frame, way: Point) {
  require way.x.abs() <= 1000.0, way.y.abs() <= 1000.0
  claim (frame.direction(way).length_squared() - way.length_squared()).abs() <= 5e-4
}

proof fn near_lengths(a: Place, b: Place) {
  require is_within(b, 5000.0), is_within(a - b, 1e-9)
  claim (a.length_squared() - b.length_squared()).abs() <= 1e-4
}
