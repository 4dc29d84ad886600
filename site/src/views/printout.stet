// The pattern, on sheets that print at full size.
import icons { Icon }
import unicode
import vectors { vec2 }
import widgets/dialog
import ../drawing/art { Art }
import ../drawing/path
import ../drawing/scene { Fill }
import ../paper/layout { Placement, is_one_piece, sheet_height, sheet_width }
import ../paper/model { Model }
import ../paper/numbering { Label, Numbering }
import ../paper/panels { Side, is_page, panel_of }
import ../paper/pattern { Mark, Pattern }
import ../paper/support { letter }
import ../paper/trial { Trial }
import ../state/motion
import ../state/workshop
import ../wording
import ./papers { Painted }

// The lengths of the marks in a line, and of the gaps between them, in millimeters.
data Dashes { mark: F64, gap: F64 }

// The shortest fold, beside the gable of the narrowest house, has room for a dash and a gap.
const dashed = Dashes { mark: 1.0, gap: 0.6 }
const dotted = Dashes { mark: 0.01, gap: 1.4 }

var is_open = false

pub live pattern: Pattern? = if motion.verdict is some(trial) { Pattern.of(trial) } else { none }

pub fn open() { @is_open = @pattern is not none }

// Another tab can change the design, and the dialog mustn't then come back at the next success.
task close_when_gone {
  restart on @pattern

  if @pattern is none { @is_open = false }
}

pub view Printout() {
  var is_colored = true

  if @is_open and @pattern is some(pattern) {
    looks = art.of_model(workshop.model, workshop.goal.opening)
    <dialog.Dialog class="printout" aria-label="Pattern" on.close={@is_open = false}>
      <header>
        <h2>"Pattern: {workshop.title}"</h2>
        <label><input type="checkbox" checked={edit @is_colored}/>"In color"</label>
        <button class="primary" on.click={Window.print()}>
          <Icon name={icons.printer}/>"Print"
        </button>
        <button class="icon ghost" aria-label="Close" on.click={@is_open = false}>
          <Icon name={icons.x}/>
        </button>
      </header>
      <div class="sheets">
        for sheet in 0..pattern.sheet_count() {
          <Sheet pattern={pattern} sheet={sheet} looks={looks} is_colored={@is_colored}/>
        }
        <Instructions model={workshop.model} pattern={pattern}/>
      </div>
    </dialog.Dialog>
  }
}

view Sheet(pattern: Pattern, sheet: Int, looks: List<Art>, is_colored: Bool) {
  live panels = List
    .filled_by(pattern.parts.size, i => i)
    .filter(i => pattern.parts[i].placement.sheet == sheet)
  live numbering = Numbering.of(pattern)

  <svg
    class="sheet"
    viewBox="-1 -1 {sheet_width + 2.0} {sheet_height + 2.0}"
    role="img"
    aria-label="Sheet {sheet + 1}"
  >
    <text class="heading" y="5" style.font-size="{heading_size(workshop.title)}px">
      "{workshop.title} · sheet {sheet + 1} of {pattern.sheet_count()}"
    </text>
    <path class="cut" d="M{sheet_width - 50.0} 8.5v3h50v-3"/>
    <text class="scale" x={sheet_width - 25.0} y="10">"50 mm"</text>
    <text class="size" y="11">{wording.size(workshop.size)}</text>
    if is_colored {
      for panel in @panels {
        for i, fill in fills(workshop.model, panel, pattern.parts[panel].placement, looks[panel])
            key i {
          <Painted fill={fill}/>
        }
      }
    }

    // The places on the back come last, so that none is hidden under a white one.
    for mark in pattern.places.sorted_by(place => place.is_on_back) key mark.number {
      if @panels.has(mark.panel) {
        <Numbered mark={mark} label={@numbering.places[mark.number - 1]} is_tab={false}/>
      }
    }
    for mark in pattern.tabs key mark.number {
      if @panels.has(mark.panel) {
        <Numbered mark={mark} label={@numbering.tabs[mark.number - 1]} is_tab={true}/>
      }
    }
    for panel in @panels {
      dashes = if is_page(panel) { dotted } else { dashed }
      <path class="cut" d={path.of_segments(pattern.parts[panel].cuts)}/>
      <path
        class="fold"
        class.valley={is_page(panel)}
        stroke-dasharray="{dashes.mark} {dashes.gap}"
        d={path.of_segments(pattern.parts[panel].folds)}
      />
      if is_page(panel) and not is_one_piece(workshop.size) {
        <SpineLabel panel={panel} placement={pattern.parts[panel].placement}/>
      }
    }
  </svg>
}

// A long name is written smaller, to stay on its sheet. A wide character, such as an emoji, takes
// 1.25 times the size of its type, and the sheet's number takes 10.
fn heading_size(name: Str) -> F64 {
  min(4.2, sheet_width / (1.25 * F64(unicode.grapheme_count(name)) + 10.0))
}

// This is beside the page, where it can't cover a place.
view SpineLabel(panel: Int, placement: Placement) {
  at = placement.point(vec2(-4.0, F64(workshop.size.length) / 2.0))

  <text class="spine-edge" transform="translate({at.x} {at.y}) rotate(-90)">
    "Spine edge of {wording.panel_name(workshop.model, panel)}"
  </text>
}

fn fills(model: Model, panel: Int, placement: Placement, look: Art) -> List<Fill> {
  stock = Fill {
    paint: look.paper,
    path: path.of_polygons([placement.polygon(model.outline(panel))]),
  }

  [stock] + look.prints.map(print => Fill {
    paint: print.ink,
    path: path.of_polygons(print.shapes.map(shape => placement.polygon(shape))),
  })
}

view Numbered(mark: Mark, label: Label, is_tab: Bool) {
  at = label.spot

  <g class={if is_tab { "tab" } else { "place" }} class.back={mark.is_on_back}>
    <path d={path.of_polygons([mark.outline])}/>
    <text x={at.x} y={at.y} style.font-size="{label.size}px">"{mark.number}"</text>
    if is_tab {
      <text class="letter" x={at.x + 3.8} y={at.y}>
        {wording.panel_name(workshop.model, mark.panel)}
      </text>
    }
  </g>
}

view Instructions(model: Model, pattern: Pattern) {
  <div class="instructions">
    <h3>"To make it"</h3>
    <p>
      "Print on card stock at 100%, so that the bar on each sheet is 50 mm long. Cut along the solid black lines."
    </p>
    <p>
      if is_one_piece(model.size) {
        "Fold the card shut along its dotted spine."
      } else {
        "Glue both pages inside a folded blank of {wording.size(model.size)}, with their spine edges meeting in its fold."
      }
      " Fold each piece along its dashed lines, with the printed side out and the gray tabs tucked under."
    </p>
    <p>"Then glue each tab onto the white place that has its number, in this order:"</p>
    <ol>
      for i, piece in model.pieces key piece.support.id {
        places = Side.all.map(side => pattern.place_for(panel_of(i, side)))
        <li>
          <strong>"{piece.support.cut.label} {letter(piece.support.id)}: "</strong>
          "{places.map(place => destination(model, place)).join(", and ")}."
        </li>
      }
    </ol>
    if pattern.places.any(place => place.is_on_back) {
      <p>
        "A place with a dotted edge and a slanted number is on the back. Prick its corners through with a pin."
      </p>
    }
  </div>
}

fn destination(model: Model, place: Mark) -> Text {
  face = if place.is_on_back { "the back of " } else { "" }
  "tab {place.number} onto {face}{wording.panel_name(model, place.panel)}"
}
