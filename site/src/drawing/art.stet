// What's printed on the paper: stones, windows, roofs and snow, and the card's own scenery.
import math { pi }
import vectors { vec2 }
import ../paper/card_size { CardSize }
import ../paper/flat { Point, Polygon, covers, intersection, middle, rectangle }
import ../paper/goal { Opening }
import ../paper/model { Model }
import ../paper/panels { base, side_of }
import ../paper/piece { Half, Piece }
import ../paper/silhouette { eaves, scaled }
import ./paint { Paint, hsl, paper, roof }

// Some shapes in one ink.
pub data Print { ink: Paint, shapes: List<Polygon> }

pub data Art { paper: Paint, prints: List<Print> }

const card_stock = hsl(44, 60, 96)
const window_ink = hsl(228, 32, 27)

// The art on each of the model's panels.
pub fn of_model(model: Model, opening: Opening) -> List<Art> {
  List.filled_by(model.panel_count(), panel => {
    piece = model.owner(panel) else return of_page(panel, model.size, opening)
    of_half(piece, piece.half(side_of(panel)))
  })
}

fn of_page(panel: Int, size: CardSize, opening: Opening) -> Art {
  ground = [rectangle(0.0, 5.0, F64(size.width) - 5.0, F64(size.length) - 10.0)]
  prints: List<Print> = if panel == base or opening == :flat {
    [
      Print { ink: hsl(88, 40, 76), shapes: ground },
      Print { ink: hsl(94, 36, 69), shapes: tufts().flat_map(tuft => fitted([tuft], size)) },
    ]
  } else {
    clouds = [cloud(72.0, 34.0), cloud(86.0, 84.0)].flat_map(puffs => fitted(puffs, size))
    [
      Print { ink: hsl(200, 70, 85), shapes: ground },
      Print { ink: hsl(48, 98, 78), shapes: fitted([disc(84.0, 130.0, 11.0)], size) },
      Print { ink: card_stock, shapes: clouds },
    ]
  }

  Art { paper: card_stock, prints }
}

// The outside of the cover, with a little gold castle on it.
pub fn of_jacket(size: CardSize) -> Art {
  jacket = hsl(268, 34, 46)
  corners: List<(Int, Int)> = [
    (0, 0), (40, 0), (40, 26), (34, 40), (28, 26), (28, 18), (24, 18), (24, 22), (16, 22),
  ] + [(16, 18), (12, 18), (12, 26), (6, 40), (0, 26)]
  castle = corners.map(((x, y)) => vec2(F64(35 + x), F64(62 + y)))
  Art {
    paper: jacket,
    prints: [
      Print {
        ink: jacket.lighter(-6),
        shapes: [rectangle(7.0, 7.0, F64(size.width - 14), F64(size.length - 14))],
      },
      Print { ink: hsl(44, 80, 68), shapes: fitted([castle], size) },
    ],
  }
}

// Moves a picture from its spot on a standard card to the same spot on this one, keeping its shape.
fn fitted(picture: [Polygon], size: CardSize) -> List<Polygon> {
  (spot, stretch) = (middle(picture.map(shape => middle(shape))), size.stretch())
  moved = vec2(spot.x * stretch.x, spot.y * stretch.y)
  picture.map(shape => shape.map(point => moved + (point - spot) * min(stretch.x, stretch.y)))
}

fn tufts() -> List<Polygon> {
  List.filled_by(14, i => disc(F64(12 + i * 53 % 86), F64(14 + i * 10), F64(2 + i % 3)))
}

fn cloud(x: F64, y: F64) -> List<Polygon> {
  [disc(x, y - 8.0, 4.5), disc(x + 2.0, y, 6.5), disc(x, y + 8.0, 4.5)]
}

fn disc(x: F64, y: F64, radius: F64) -> Polygon {
  List.filled_by(18, i => vec2(x, y) + vec2(radius, 0.0).rotate(turned(F64(i) / 18.0)))
}

fn turned(turns: F64) -> Point { vec2((2.0 * pi * turns).cos(), (2.0 * pi * turns).sin()) }

fn of_half(piece: Piece, half: Half) -> Art {
  (color, width, height) = (piece.support.color, half.plot.width, half.plot.height)
  stock = paper(color)
  stonework = stamp(half, stock.lighter(-7), stones(width, height))
  is_front = half.side == piece.front

  prints: List<Print> = match piece.support.cut {
    :wall => [stonework, stamp(half, window_ink, [gate(width, height)] + slits(width, height))]
    :tower => [
      stonework,
      wash(half, roof(color), [scaled([(0.0, eaves), (1.3, eaves), (0.0, 1.1)], width, height)]),
      stamp(half, window_ink, [arch(width * 0.45, height * eaves - 14.0, 4.5, 9.0)]),
    ]
    :peak => [wash(half, card_stock, snow(width, height))]
    :fir => [wash(half, stock.lighter(8), boughs(width, height))]
    :house if is_front => [
      stamp(half, window_ink, [door(width, height)] + windows(width, height, 14.0)),
    ]
    :house => [wash(half, roof(color), [rectangle(0.0, 0.0, width, height)])]
    _ if is_front => [stonework, stamp(half, window_ink, windows(width, height, 5.0))]
    else => []
  }

  Art { paper: stock, prints }
}

// Prints those of the convex shapes that fit on the half.
fn stamp(half: Half, ink: Paint, shapes: [Polygon]) -> Print {
  Print { ink, shapes: plotted(half, shapes).filter(shape => covers(half.outline, shape)) }
}

// Prints as much of each convex shape as falls on the half.
fn wash(half: Half, ink: Paint, shapes: [Polygon]) -> Print {
  Print { ink, shapes: plotted(half, shapes).map(shape => intersection(half.outline, shape)) }
}

fn plotted(half: Half, shapes: [Polygon]) -> List<Polygon> {
  shapes.map(shape => shape.map(point => half.plot.at(point)))
}

// The odd stone, scattered over courses that are 4 mm high.
fn stones(width: F64, height: F64) -> List<Polygon> {
  var found = List<Polygon>()
  for row in 0..(height / 4.0).to_int_clamped(0, 40) {
    for column in 0..(width / 7.0).to_int_clamped(0, 40) {
      if (row * 3 + column * 5) % 7 > 1 { continue }
      found.push(rectangle(F64(column * 7 + row % 2 * 3 + 1), F64(row * 4 + 1), 5.5, 2.6))
    }
  }

  found
}

fn arch(x: F64, y: F64, width: F64, height: F64) -> Polygon {
  radius = width / 2.0
  top = List.filled_by(7, i => vec2(x, y + height - radius) + turned(F64(i) / 12.0) * radius)
  [vec2(x - radius, y), vec2(x + radius, y)] + top
}

// Each half of a wall has half of the gate.
fn gate(width: F64, height: F64) -> Polygon {
  size = min(min(width * 0.4, height * 0.6), 20.0)
  intersection(arch(0.0, 0.0, size, size), rectangle(0.0, 0.0, size, size))
}

fn slits(width: F64, height: F64) -> List<Polygon> {
  count = (width / 16.0).to_int_clamped(1, 9)
  List.filled_by(count - 1, i => arch(width * (F64(i) + 1.5) / F64(count), height - 15.0, 2.4, 7.0))
}

fn door(width: F64, height: F64) -> Polygon { arch(width / 2.0, 0.0, 7.0, min(height - 2.0, 11.0)) }

// Rows of windows from the top of a front down to `floor`.
fn windows(width: F64, height: F64, floor: F64) -> List<Polygon> {
  columns = (width / 13.0).to_int_clamped(1, 12)
  rows = ((height - floor + 5.0) / 16.0).to_int_clamped(0, 8)
  List.filled_by(rows * columns, i => {
    x = width * (F64(i % columns) + 0.5) / F64(columns)
    arch(x, height - 11.0 - F64(i / columns * 16), 4.0, 7.0)
  })
}

fn snow(width: F64, height: F64) -> List<Polygon> {
  [
    scaled([(0.0, 0.62), (0.4, 1.0), (0.0, 1.0)], width, height),
    scaled([(0.17, 0.6), (0.4, 1.0), (0.0, 1.0)], width, height),
    scaled([(0.4, 0.6), (0.4, 1.0), (0.0, 0.84)], width, height),
  ]
}

fn boughs(width: F64, height: F64) -> List<Polygon> {
  [0.0, 0.33, 0.65].map(
    y => scaled([(0.0, y + 0.12), (1.0, y - 0.06), (0.0, y + 0.24)], width, height)
  )
}

test "the scenery stays on its page, at any size" (size: CardSize) {
  for look in of_model(Model(size), :upright) + [of_jacket(size)] {
    for shape in look.prints.flat_map(print => print.shapes) {
      expect shape.all(at => 0.0 <= at.x <= F64(size.width) and 0.0 <= at.y <= F64(size.length))
    }
  }
}
