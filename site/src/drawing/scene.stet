// Turns an opened model into flat shapes, in the order in which to draw them.
import vectors { vec2, vec3 }
import ../paper/flat {
  Point, Polygon, Segment, clip, counterclockwise, edges, intersection, rectangle,
}
import ../paper/flat { Line }
import ../paper/frame { Frame, Place, on_table }
import ../paper/model { Model, base, cover, page }
import ./art { Art }
import ./camera { Lens }
import ./depth { Fragment, back_to_front }
import ./paint { Paint, hsl }
import ./path

const sun: Place = vec3(0.52, -0.42, 0.744)
const jacket = hsl(268, 34, 46)

pub data Fill { paint: Paint, path: Text }

// All or part of one panel.
pub data Layer { panel: Int, fills: List<Fill>, shadows: Text, edges: Text }

pub fn layers(model: Model, frames: [Frame], art: [Art], lens: Lens) -> List<Layer> {
  back_to_front(model, frames, lens.eye)
    .map(fragment => { layer(model, frames, art[fragment.panel], lens, fragment) })
}

fn layer(model: Model, frames: [Frame], art: Art, lens: Lens, fragment: Fragment) -> Layer {
  (panel, frame) = (fragment.panel, frames[fragment.panel])
  sees_top = frame.normal().dot(lens.eye - frame.origin) > 0.0
  facing = if sees_top { frame.normal() } else { -frame.normal() }
  light = 0.5 + 0.5 * facing.dot(sun)
  look = if panel == cover and sees_top { jacket_art() } else { art }

  stock = outline_path(lens, frame, [fragment.trim(model.outline(panel))])
  prints = look.prints.map(print => Fill {
    paint: print.ink.lit(light),
    path: outline_path(lens, frame, print.shapes.map(shape => fragment.trim(shape))),
  })

  is_sunlit_page = panel <= cover and sees_top == (panel == base) and facing.dot(sun) > 0.1
  shadows: List<Polygon> = if is_sunlit_page {
    shadows_on(model, frames, panel, facing)
  } else {
    []
  }

  sides = edges(model.outline(panel)).filter_map(edge => fragment.trim_segment(edge))

  Layer {
    panel,
    fills: [Fill { paint: look.paper.lit(light), path: stock }] + prints,
    shadows: outline_path(lens, frame, shadows.map(shadow => fragment.trim(shadow))),
    edges: segment_path(lens, frame, sides),
  }
}

// The outside of the cover, with a little gold castle on it.
fn jacket_art() -> Art {
  corners: List<(Int, Int)> = [
    (0, 0), (40, 0), (40, 26), (34, 40), (28, 26), (28, 18), (24, 18), (24, 22), (16, 22),
  ] + [(16, 18), (12, 18), (12, 26), (6, 40), (0, 26)]
  castle = corners.map(((x, y)) => vec2(F64(35 + x), F64(62 + y)))
  Art {
    paper: jacket,
    prints: [
      art.Print { ink: jacket.lighter(-6), shapes: [rectangle(7.0, 7.0, 96.0, 146.0)] },
      art.Print { ink: hsl(44, 80, 68), shapes: [castle] },
    ],
  }
}

// The shadows that the other panels cast on a page. They all go the same way round, so that SVG
// fills their union.
fn shadows_on(model: Model, frames: [Frame], receiver: Int, facing: Place) -> List<Polygon> {
  var shadows = List<Polygon>()
  for caster in cover..frames.size {
    if caster == receiver { continue }
    shadow = cast(model.outline(caster), frames[caster], frames[receiver], facing)
    shadows.push(counterclockwise(intersection(shadow, page)))
  }

  shadows
}

fn cast(outline: [Point], caster: Frame, receiver: Frame, facing: Place) -> Polygon {
  outline.map(corner => {
    offset = caster.place(corner) - receiver.origin
    landed = offset - sun * (max(offset.dot(facing), 0.0) / sun.dot(facing))
    vec2(landed.dot(receiver.x), landed.dot(receiver.y))
  })
}

// The shadow of the whole card on the table.
pub fn table_shadow(frames: [Frame], lens: Lens) -> Text {
  of_cover = counterclockwise(cast(page, frames[cover], on_table, on_table.normal()))
  outline_path(lens, on_table, [page, of_cover])
}

// The lines of the cutting mat that the card lies on.
pub fn mat_lines(lens: Lens, spacing: Int) -> Text {
  var lines = List<Segment>()
  for step in 0..=400 by spacing {
    across = F64(step) - 200.0
    lines.push(Segment { from: vec2(across, -120.0), to: vec2(across, 280.0) })
    lines.push(Segment { from: vec2(-200.0, across + 80.0), to: vec2(200.0, across + 80.0) })
  }

  segment_path(lens, on_table, lines)
}

pub fn outline_path(lens: Lens, frame: Frame, polygons: [Polygon]) -> Text {
  path.of_polygons(polygons.map(polygon => polygon.map(point => lens.project(frame.place(point)))))
}

pub fn segment_path(lens: Lens, frame: Frame, segments: [Segment]) -> Text {
  path.of_segments(segments.map(segment => Segment {
    from: lens.project(frame.place(segment.from)),
    to: lens.project(frame.place(segment.to)),
  }))
}
