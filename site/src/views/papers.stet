// Draws the table, the card and the pieces on it.
import ../drawing/art { Art }
import ../drawing/camera { Lens }
import ../drawing/paint
import ../drawing/path
import ../drawing/scene { Fill }
import ../paper/flat { Segment }
import ../paper/panels { cover }
import ../paper/support { Id }
import ../state/editor
import ../state/faults
import ../state/motion
import ../state/workshop

live printed = art.of_model(workshop.model, workshop.goal.opening)

live looks = List.filled_by(@printed.size, panel => {
  if faults.jammed.has(panel) { return Art { paper: paint.jammed, prints: [] } }
  if faults.sticking_out.has(panel) { return Art { paper: paint.sticking_out, prints: [] } }
  @printed[panel]
})

live jacket = if faults.jammed.has(cover) { @looks[cover] } else { art.of_jacket(workshop.size) }

pub view Mat(lens: Lens) {
  <path class="mat" d={scene.mat_lines(lens, 10)}/>
  <path class="mat major" d={scene.mat_lines(lens, 50)}/>
  <path class="shadow" d={scene.table_shadow(workshop.model.page, motion.pose.frames, lens)}/>
}

pub view Panels(lens: Lens, on.grab: Id) {
  live lines =
    motion.collisions.map(it => Segment { from: lens.project(it.from), to: lens.project(it.to) })

  for i, layer in scene.layers(workshop.model, motion.pose.frames, @looks, @jacket, lens) key i {
    is_jammed = faults.jammed.has(layer.panel)
    owner = workshop.model.owner(layer.panel)?.support.id

    // A jam is often deep inside a card that's nearly shut, so the rest turns to tracing paper.
    <g
      class="panel"
      data-panel={layer.panel}
      class.jammed={is_jammed}
      class.traced={motion.is_frozen}
      class.piece={owner is not none}
      class.selected={owner is not none and owner == editor.selected?.id}
      on.pointerdown={if owner is some(id) { on.grab(id) }}
    >
      for j, fill in layer.fills key j { <Painted fill={fill}/> }
      <path class="shadow" d={layer.shadows}/>
      <path class="edges" d={layer.edges}/>
    </g>
  }
  <path class="collisions" d={path.of_segments(@lines)}/>
  for i, line in @lines key i {
    middle = line.from.mix(line.to, 0.5)
    <circle class="impact" cx={middle.x} cy={middle.y} r="16"/>
  }
}

pub view Painted(fill: Fill) {
  <path
    d={fill.path}
    fill="hsl({fill.paint.hue} {fill.paint.saturation}% {fill.paint.lightness}%)"
  />
}
