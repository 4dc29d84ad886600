// Turns an opened model into flat shapes, in the order in which to draw them.
import vectors { vec2, vec3 }
import ../paper/flat { Point, Polygon, Segment, clip, counterclockwise, edges, intersection }
import ../paper/frame { Frame, Place, on_table }
import ../paper/model { Model }
import ../paper/panels { base, cover, is_page }
import ./art { Art }
import ./camera { Lens }
import ./depth { Fragment, back_to_front }
import ./paint { Paint }
import ./path

const sun: Place = vec3(0.52, -0.42, 0.744)

pub data Fill { paint: Paint, path: Text }

// All or part of one panel.
pub data Layer { panel: Int, fills: List<Fill>, shadows: Text, edges: Text }

// Each panel has the same art on both faces, except that the outside of the cover has `jacket`.
pub fn layers(model: Model, frames: [Frame], art: [Art], jacket: Art, lens: Lens) -> List<Layer> {
  back_to_front(model, frames, lens.eye).map(fragment => {
    is_outside = fragment.panel == cover and sees_top(lens, frames[cover])
    layer(model, frames, if is_outside { jacket } else { art[fragment.panel] }, lens, fragment)
  })
}

fn sees_top(lens: Lens, frame: Frame) -> Bool { frame.normal().dot(lens.eye - frame.origin) > 0.0 }

fn layer(model: Model, frames: [Frame], look: Art, lens: Lens, fragment: Fragment) -> Layer {
  (panel, frame) = (fragment.panel, frames[fragment.panel])
  facing = if sees_top(lens, frame) { frame.normal() } else { -frame.normal() }
  light = 0.5 + 0.5 * facing.dot(sun)

  stock = outline_path(lens, frame, [fragment.trim(model.outline(panel))])
  prints = look.prints.map(print => Fill {
    paint: print.ink.lit(light),
    path: outline_path(lens, frame, print.shapes.map(shape => fragment.trim(shape))),
  })

  is_sunlit_page =
    is_page(panel) and sees_top(lens, frame) == (panel == base) and facing.dot(sun) > 0.1
  shadows: List<Polygon> = if is_sunlit_page {
    shadows_on(model, frames, panel, facing)
  } else {
    []
  }

  sides = edges(model.outline(panel)).filter_map(edge => fragment.trim_segment(edge))

  Layer {
    panel,
    fills: [Fill { paint: look.paper.lit(light), path: stock }] + prints,
    shadows: outline_path(lens, frame, shadows.map(shadow => fragment.trim(shadow))),
    edges: segment_path(lens, frame, sides),
  }
}

// The shadows that the pieces and the cover cast on a page. They all go the same way round, so
// that SVG fills their union.
fn shadows_on(model: Model, frames: [Frame], receiver: Int, facing: Place) -> List<Polygon> {
  var shadows = List<Polygon>()
  for caster in 0..frames.size {
    if caster == base or caster == receiver { continue }
    shadow = cast(model.outline(caster), frames[caster], frames[receiver], facing)
    shadows.push(counterclockwise(intersection(shadow, model.page)))
  }

  shadows
}

fn cast(outline: [Point], caster: Frame, receiver: Frame, facing: Place) -> Polygon {
  outline.map(corner => {
    offset = caster.place(corner) - receiver.origin
    landed = offset - sun * (max(offset.dot(facing), 0.0) / sun.dot(facing))
    vec2(landed.dot(receiver.x), landed.dot(receiver.y))
  })
}

// The shadow of the whole card on the table.
pub fn table_shadow(page: Polygon, frames: [Frame], lens: Lens) -> Text {
  of_cover = counterclockwise(cast(page, frames[cover], on_table, on_table.normal()))
  outline_path(lens, on_table, [page, of_cover])
}

// The lines of the cutting mat that the card lies on.
pub fn mat_lines(lens: Lens, spacing: Int) -> Text {
  var lines = List<Segment>()
  for step in 0..=400 by spacing {
    across = F64(step) - 200.0
    lines.push(Segment { from: vec2(across, -120.0), to: vec2(across, 280.0) })
    lines.push(Segment { from: vec2(-200.0, across + 80.0), to: vec2(200.0, across + 80.0) })
  }

  segment_path(lens, on_table, lines)
}

pub fn outline_path(lens: Lens, frame: Frame, polygons: [Polygon]) -> Text {
  path.of_polygons(polygons.map(polygon => polygon.map(point => lens.project(frame.place(point)))))
}

pub fn segment_path(lens: Lens, frame: Frame, segments: [Segment]) -> Text {
  path.of_segments(segments.map(segment => Segment {
    from: lens.project(frame.place(segment.from)),
    to: lens.project(frame.place(segment.to)),
  }))
}
