// The card in three dimensions, and the controls that open it.
import icons { Icon }
import extra/gestures
import ../drawing/camera { Camera, view_height, view_width }
import ../paper/trial { Step, degrees }
import ../state/motion
import ../state/workshop
import ../wording
import ./aims { Aims }
import ./outcome { Outcome }
import ./papers

pub view Stage() {
  var camera = Camera.facing(workshop.goal.opening)
  var pointers = gestures.Pointers.new()
  live lens = @camera.lens()

  fn orbit(motion: gestures.Motion) { @camera.orbit(motion.dx, motion.dy, motion.scale) }

  <section class="stage" aria-label="The card">
    <svg
      class="scene"
      viewBox="{-view_width / 2.0} {-view_height / 2.0} {view_width} {view_height}"
      role="img"
      aria-label="The card in three dimensions. Drag it or use the arrow keys to look around."
      tabindex="0"
      on.pointerdown={@pointers.press(event)}
      on.pointermove={if @pointers.move(event) is some(moved) { orbit(moved) }}
      on.pointerup={@pointers.lift(event)}
      on.pointercancel={@pointers.cancel(event)}
      on.wheel.prevent={@camera.orbit(0.0, 0.0, gestures.wheel(event, always_zooms: true).scale)}
      on.keydown={
        if gestures.key(event, 200.0, 200.0) is some(moved) {
          event.prevent_default()
          orbit(moved)
        }
      }
    >
      <papers.Mat lens={@lens}/>
      <papers.Panels lens={@lens}/>
      <Aims lens={@lens}/>
    </svg>
    <Outcome/>
    if @camera != Camera.facing(workshop.goal.opening) {
      <button class="small recenter" on.click={@camera = Camera.facing(workshop.goal.opening)}>
        <Icon name={icons.focus}/>
        "Front view"
      </button>
    }
    <PullBar/>
  </section>
}

view PullBar() {
  <div class="pull-bar">
    <button class="pull" on.click={motion.play()}><Icon name={icons.book_open}/>"Pull"</button>
    <input
      type="range"
      aria-label="Opening"
      aria-valuetext="{degrees(motion.step)} degrees"
      min="0"
      max={motion.last}
      value={motion.step}
      on.input={motion.pull_by_hand(value)}
    />
    <span class="angle number">{wording.angle(motion.step)}</span>
  </div>
}
