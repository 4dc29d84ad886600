// Looks at the card in perspective. On the screen, the origin is in the middle and y points down.
import vectors { vec2, vec3 }
import ../paper/card_size { CardSize }
import ../paper/flat { Point }
import ../paper/frame { Place }
import ../paper/goal { Opening }

// The part of the screen that's always in view, whatever the window's shape.
pub const view_width = 800.0
pub const view_height = 620.0

const distance = 620.0

// Angles are in degrees. With no yaw, the camera looks along the spine.
pub data Camera { focus: Place, yaw: F64, pitch: F64, zoom: F64 }

// It zooms out for a large card. It doesn't zoom in for a small one, whose pieces can be as tall.
pub fn Camera.facing(opening: Opening, size: CardSize) -> Camera {
  stretch = size.stretch()
  (middle, scale) = (F64(size.length) / 2.0, max(1.0, max(stretch.x, stretch.y)))
  match opening {
    :upright => Camera {
      focus: vec3(42.0 * stretch.x, middle, 42.0 * stretch.x),
      yaw: 62.0,
      pitch: 24.0,
      zoom: 3.35 / scale,
    }
    :flat => Camera {
      focus: vec3(0.0, middle, 26.0 * stretch.x),
      yaw: 22.0,
      pitch: 25.0,
      zoom: 2.8 / scale,
    }
  }
}

// The camera stays above the table.
pub fn Camera.orbit(edit self, dx: F64, dy: F64, scale: F64) {
  @yaw = (@yaw - dx * 0.4).floor_mod(360.0)
  @pitch = (@pitch + dy * 0.3).clamp(3.0, 89.0)
  @zoom = (@zoom * scale).clamp(1.5, 9.0)
}

pub data Lens { eye: Place, right: Place, up: Place, forward: Place, focal_length: F64 }

pub fn Camera.lens(self) -> Lens {
  (yaw, pitch) = (@yaw.to_radians(), @pitch.to_radians())
  back = vec3(pitch.cos() * yaw.sin(), -pitch.cos() * yaw.cos(), pitch.sin())
  right = vec3(yaw.cos(), yaw.sin(), 0.0)
  Lens {
    eye: @focus + back * distance,
    right,
    up: back.cross(right),
    forward: -back,
    focal_length: @zoom * distance,
  }
}

// How many units of the screen a millimeter takes up at this place. Paper that
// sticks far out can get behind the camera, and mustn't then be drawn upside down.
pub fn Lens.scale_at(self, place: Place) -> F64 {
  @focal_length / max((place - @eye).dot(@forward), 20.0)
}

pub fn Lens.project(self, place: Place) -> Point {
  seen = place - @eye
  vec2(seen.dot(@right), -seen.dot(@up)) * @scale_at(place)
}

// The point of the screen that's under a pointer at (x, y), in an element of this size.
pub fn screen_point(x: F64, y: F64, width: F64, height: F64) -> Point {
  vec2(x - width / 2.0, y - height / 2.0) / min(width / view_width, height / view_height)
}

expect screen_point(900.0, 155.0, 1000.0, 310.0) == vec2(800.0, 0.0)

test "seen along the spine, the base is on the right and up is up" {
  lens = Camera { focus: vec3(0.0, 0.0, 0.0), yaw: 0.0, pitch: 0.0, zoom: 2.0 }.lens()
  expect lens.project(vec3(10.0, 0.0, 5.0)) == vec2(20.0, -10.0)
  expect lens.project(vec3(10.0, distance, 5.0)) == vec2(10.0, -5.0)
}

test "the whole card is in view, at any size and any angle" {
  (opening, width) = (each(Opening.all), each(60..=150))
  for length in 80..=210 {
    lens = Camera.facing(opening, CardSize { width, length }).lens()
    for degrees in 0..=opening.degrees by 5 {
      (angle, reach) = (F64(degrees).to_radians(), F64(width))
      for y in [0.0, F64(length)] {
        corner = lens.project(vec3(reach * angle.cos(), y, reach * angle.sin()))
        expect corner.x.abs() < view_width / 2.0 and corner.y.abs() < view_height / 2.0
      }
    }
  }
}
