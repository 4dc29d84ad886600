// The things on the stage that can be pressed, other than the paper itself.
import ../drawing/camera { Lens }
import ../drawing/handles { Handle }
import ../drawing/scene
import ../paper/support { Id, Seat, letter }
import ../state/editor
import ../state/motion
import ../state/workshop
import ../wording

// What a pointer went down on.
pub type Grab = table | piece(Id) | crease(Seat) | handle(Handle) | grip

pub view Controls(lens: Lens, on.grab: Grab) {
  if editor.placing is not none {
    for i, seat in workshop.model.seats() key i {
      <Crease lens={lens} seat={seat} on.grab={on.grab(:crease(seat))}/>
    }
  } else {
    <Grip lens={lens} on.grab={on.grab(:grip)}/>
  }
  if editor.selected is some(support) and motion.is_fully_open {
    for handle in handles.handles(support.cut.kind) {
      at = lens.project(handles.place(workshop.model, motion.pose, support, handle))
      <g class="handle" data-handle={handle.name} on.pointerdown={on.grab(:handle(handle))}>
        <circle class="reach" cx={at.x} cy={at.y} r="20"/>
        <circle class="knob" cx={at.x} cy={at.y} r="8.5"/>
      </g>
    }
  }
}

view Crease(lens: Lens, seat: Seat, on.grab) {
  crease = workshop.model.crease(seat) else return
  line = scene.segment_path(lens, motion.pose.frames[crease.below], [crease.segment()])

  <g
    class="crease"
    class.inside={seat is :on(_, :inside)}
    class.pointed={editor.pointed_at == seat}
    data-seat={wording.seat(seat)}
    on.pointerdown={on.grab()}
  >
    <title>{wording.seat(seat)}</title>
    <path class="reach" d={line}/>
    <path class="halo" d={line}/>
    <path class="glow" d={line}/>
  </g>
}

view Grip(lens: Lens, on.grab) {
  at = lens.project(handles.grip(workshop.size, motion.step))

  <g class="grip" transform="translate({at.x} {at.y})" on.pointerdown={on.grab()}>
    <title>"Drag to open and close the card"</title>
    <circle class="reach" r="26"/>
    <circle class="tag" r="14"/>
    <path d="M-7 0H7M-3.5-3.5L-7 0L-3.5 3.5M3.5-3.5L7 0L3.5 3.5"/>
  </g>
}
