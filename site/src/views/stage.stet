// The card in three dimensions, and the controls that open it.
import icons { Icon }
import extra/gestures
import ../drawing/camera { Camera, Lens, screen_point, view_height, view_width }
import ../drawing/handles { Handle }
import ../paper/flat { Point }
import ../paper/trial { Step, degrees }
import ../state/editor
import ../state/motion
import ../state/workshop
import ../wording
import ./aims { Aims }
import ./controls { Controls, Grab }
import ./outcome { Outcome }
import ./papers

pub view Stage() {
  live front = Camera.facing(workshop.goal.opening, workshop.size)
  var camera = @front
  var pointers = gestures.Pointers.new()
  var pressed = Grab.table
  var grabbed = Grab.table
  live lens = @camera.lens()

  task keep_card_in_view {
    restart on @front

    @camera = @front
  }

  fn orbit(moved: gestures.Motion) { @camera.orbit(moved.dx, moved.dy, moved.scale) }

  // What's pressed hears the event before the stage does. A second finger makes it a pinch.
  fn press(event: PointerEvent) {
    if event.button == 0 { @pointers.press(event) }
    @grabbed = if @pointers.count() == 1 { @pressed } else { :table }
    @pressed = :table
    if @grabbed is :handle(_) { editor.pause_scrolling() }
  }

  fn move(event: PointerEvent) {
    moved = @pointers.move(event) else return
    pointer = screen_point(event.x, event.y, event.width, event.height)
    match @grabbed {
      :handle(handle) => drag(handle, @lens, pointer)
      :grip => motion.pull_by_hand(handles.pulled(@lens, workshop.size, motion.last, pointer))
      else => orbit(moved)
    }
  }

  // Only a pointer can move a handle, so its pause in scrolling and its step to undo end together.
  fn end_drag() {
    @grabbed = :table
    editor.resume_scrolling()
    workshop.end_undo_step()
  }

  <section id="stage" class="stage" aria-label="The card">
    <svg
      class="scene"
      viewBox="{-view_width / 2.0} {-view_height / 2.0} {view_width} {view_height}"
      role="img"
      aria-label="The card in three dimensions. Drag it or use the arrow keys to look around."
      tabindex="0"
      on.pointerdown={press(event)}
      on.pointermove={move(event)}
      on.pointerup={
        if @pointers.lift(event) { tap(@grabbed) }
        end_drag()
      }
      on.pointercancel={
        @pointers.cancel(event)
        end_drag()
      }
      on.wheel.prevent={@camera.orbit(0.0, 0.0, gestures.wheel(event, always_zooms: true).scale)}
      on.keydown={
        if gestures.key(event, 200.0, 200.0) is some(moved) {
          event.prevent_default()
          orbit(moved)
        }
      }
    >
      <papers.Mat lens={@lens}/>
      <papers.Panels lens={@lens} on.grab={@pressed = :piece(value)}/>
      <Aims lens={@lens}/>
      <Controls lens={@lens} on.grab={@pressed = value}/>
    </svg>
    <Outcome/>
    if @camera != @front {
      <button class="small recenter" on.click={@camera = @front}>
        <Icon name={icons.focus}/>
        "Front view"
      </button>
    }
    <PullBar/>
  </section>
}

fn tap(grab: Grab) {
  match grab {
    :table => editor.put_down()
    :piece(id) => editor.select(id)
    :crease(seat) => editor.place(seat)
    :grip => motion.play()
    :handle(_) => {}
  }
}

fn drag(handle: Handle, lens: Lens, pointer: Point) {
  support = editor.selected else return
  wanted = handles.dragged(workshop.model, motion.open_pose, lens, support, handle, pointer)
  editor.turn(handles.dials(support.cut.kind, handle).map(dial => (dial, wanted.sizes.get(dial))))
}

view PullBar() {
  <div class="pull-bar">
    <button class="pull" on.click={motion.play()}><Icon name={icons.book_open}/>"Pull"</button>
    <input
      type="range"
      aria-label="Opening"
      aria-valuetext="{degrees(motion.step)} degrees"
      min="0"
      max={motion.last}
      value={motion.step}
      on.input={motion.pull_by_hand(value)}
    />
    <span class="angle number">{wording.angle(motion.step)}</span>
  </div>
}
