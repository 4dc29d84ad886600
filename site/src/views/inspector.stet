// The settings of the piece that's selected.
import icons { Icon }
import ../drawing/paint
import ../paper/mirror { can_mirror }
import ../paper/support { Color, Cut, Dial, Kind, Support, letter, limits }
import ../state/editor
import ../state/workshop

// Each dial's label and unit.
table caption(kind: Kind, dial: Dial) -> (Str, Str) {
  _       | :position   => ("Position", " mm")
  :pleat  | :base_side  => ("Base side", " mm")
  :pleat  | :cover_side => ("Cover side", " mm")
  :pleat  | :rise       => ("Slack", " mm")
  :pleat  | :height     => ("Trim", " mm")
  :v_fold | :base_side  => ("Base side", "°")
  :v_fold | :cover_side => ("Cover side", "°")
  :v_fold | :rise       => ("Lean", "°")
  :v_fold | :height     => ("Height", " mm")
  _       | :width      => ("Width", " mm")
}

pub view Inspector(support: Support) {
  <div class="inspector" role="group" aria-label="Piece {letter(support.id)}">
    <header>
      <h3>"{support.cut.kind.label} {letter(support.id)}"</h3>
      <div class="tools">
        <button
          class="small ghost"
          on.click={editor.restyle(Support { ..support, is_flipped: not support.is_flipped })}
        >
          <Icon name={icons.arrow_left_right}/>
          "Flip"
        </button>
        <button class="small ghost" disabled={not can_mirror(support)} on.click={editor.mirror()}>
          <Icon name={icons.flip_vertical_2}/>"Mirror"
        </button>
        <button class="small ghost" on.click={editor.remove()}>
          <Icon name={icons.trash}/>"Remove"
        </button>
      </div>
    </header>
    <div class="segmented" role="group" aria-label="Cut">
      for cut in Cut.all.filter(it => it.kind == support.cut.kind) {
        <button
          class="small"
          aria-pressed={cut == support.cut}
          on.click={editor.restyle(Support { ..support, cut })}
        >
          {cut.label}
        </button>
      }
    </div>
    <div class="swatches" role="group" aria-label="Paper">
      for color in Color.all { <Swatch support={support} color={color}/> }
    </div>
    for dial in Dial.all {
      if support.cut != :block or dial != :height { <Slider support={support} dial={dial}/> }
    }
  </div>
}

view Swatch(support: Support, color: Color) {
  stock = paint.paper(color)

  <button
    class="plain swatch"
    aria-label="{color.name} paper"
    aria-pressed={color == support.color}
    style.background-color="hsl({stock.hue} {stock.saturation}% {stock.lightness}%)"
    on.click={editor.restyle(Support { ..support, color })}
  ></button>
}

// Scrolling waits only while a pointer is down. A step to undo can't go by the pointer, since keys
// move a slider too. So it ends when the browser says that the value has changed, or else when the
// focus leaves, since the browser says nothing of a drag that ends where it began.
view Slider(support: Support, dial: Dial) {
  (label, unit) = caption(support.cut.kind, dial)
  (low, high) = limits(support.cut.kind, dial)
  crease_length = (workshop.model.crease(support.seat)?.length else 0.0).to_int_clamped(0, high)

  <label class="dial">
    <span>{label}</span>
    <input
      type="range"
      aria-label={label}
      min={low}
      max={if dial == :position { crease_length } else { high }}
      value={support.sizes.get(dial)}
      on.input={editor.turn([(dial, value)])}
      on.pointerdown={if event.button == 0 { editor.pause_scrolling() }}
      on.pointerup={editor.resume_scrolling()}
      on.pointercancel={editor.resume_scrolling()}
      on.change={workshop.end_undo_step()}
      on.blur={workshop.end_undo_step()}
    />
    <span class="amount number">"{support.sizes.get(dial)}{unit}"</span>
  </label>
}
