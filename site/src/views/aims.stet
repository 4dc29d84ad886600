// Draws the rings, and the marked tips that aim for them.
import vectors { vec2, vec3 }
import ../drawing/camera { Lens }
import ../drawing/path
import ../paper/flat { Segment }
import ../paper/frame { Place }
import ../paper/goal { is_reached, nearest, reach }
import ../paper/panels { panel_of }
import ../paper/support { letter }
import ../state/editor
import ../state/faults
import ../state/motion
import ../state/workshop

pub view Aims(lens: Lens) {
  live tips = motion.pose.tips(workshop.model)

  // A ring is lit by where the tips end up, which a card that's drawn a hair from flat could miss.
  live reaching = if motion.step == motion.last { motion.open_tips } else { @tips }

  <g class="aims">
    for i, target in workshop.goal.targets key i {
      <Ring lens={lens} number={i + 1} target={target} tips={@reaching}/>
    }
    for i, tip in @tips key i {
      if not is_marked(i) { continue }
      at = lens.project(tip)
      <circle class="tip" cx={at.x} cy={at.y} r="4.5"/>
      <text class="letter" x={at.x - 17.0} y={at.y - 9.0}>
        {letter(workshop.model.pieces[i].support.id)}
      </text>
    }
  </g>
}

// On a card with no rings, a piece's letter shows only while the page is using it.
fn is_marked(piece: Size) -> Bool {
  at_fault = faults.jammed + faults.sticking_out
  if at_fault.has(panel_of(piece, :base)) or at_fault.has(panel_of(piece, :cover)) { return true }
  editor.placing is not none or (not workshop.goal.targets.is_empty() and motion.step > 0)
}

// A plumb line down to the card shows how far back a ring is.
view Ring(lens: Lens, number: Int, target: Place, tips: List<Place>) {
  live center = lens.project(target)
  live ground = lens.project(vec3(target.x, target.y, 0.0))
  live radius = reach * lens.scale_at(target)
  live is_lit = is_reached(tips, target)

  <g class="target" class.reached={@is_lit}>
    if not @is_lit {
      <path
        class="plumb"
        d={path.of_segments([Segment { from: @center + vec2(0.0, @radius), to: @ground }])}
      />
      <ellipse class="spot" cx={@ground.x} cy={@ground.y} rx="6" ry="2.6"/>
    }
    <circle class="rim" cx={@center.x} cy={@center.y} r={@radius}/>
    <circle class="ring" cx={@center.x} cy={@center.y} r={@radius}/>
    <text x={@center.x + @radius + 4.0} y={@center.y - @radius + 4.0}>"{number}"</text>
  </g>
}
