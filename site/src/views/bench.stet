// The tools for adding pieces, and the list of those that are glued in.
import icons { Icon }
import extra/tree_view
import ../cards { first_design, solution }
import ../paper/design { Design }
import ../paper/support { Id, Kind, Seat, letter }
import ../state/editor
import ../state/workshop
import ../wording
import ./inspector { Inspector }

pub view Bench() {
  <section class="bench" aria-label="Pieces" tabindex="-1">
    <div class="adders">
      for kind in Kind.all { <Adder kind={kind}/> }
    </div>
    if not editor.has_room() {
      <p class="hint">{wording.full_card}</p>
    }
    if editor.placing is not none {
      <Creases/>
    } else if workshop.design.supports.is_empty() {
      <p class="hint">"The card is empty. Add a piece, and it's glued across the spine."</p>
    } else {
      <Pieces/>
    }
    if editor.selected is some(support) { <Inspector key={support.id} support={support}/> }
    <p id="refusal" class="refusal" role="alert">{editor.refusal}</p>
    <History/>
  </section>
}

view Adder(kind: Kind) {
  <button
    class="adder"
    aria-label="Add a {kind.label}"
    aria-pressed={editor.placing == kind}
    disabled={not editor.has_room()}
    on.click={editor.start_placing(kind)}
  >
    <svg viewBox="0 0 48 32" aria-hidden="true">
      match kind {
        :pleat => {
          <path class="card" d="M10 2H38V20L46 30H18L10 20Z M10 20H38"/>
          <path class="paper" d="M16 10H30L35 16V26H21V16Z M21 16H35"/>
        }
        :v_fold => {
          <path class="card" d="M8 16H40L47 30H1Z M24 16V30"/>
          <path class="paper" d="M24 27L11 20L24 2L37 20Z M24 2V27"/>
        }
      }
    </svg>
    "+ {kind.label}"
  </button>
}

view Creases() {
  <p class="hint">
    "Which crease should it straddle? Pick a glowing one on the card, or one of these."
  </p>
  <div class="creases">
    // A button that's removed hears no blur, so one that comes back starts afresh.
    for seat in workshop.model.seats() key wording.seat(seat) {
      <button
        class="small ghost"
        on.click={editor.place(seat)}
        on.pointerenter={editor.point_at(seat)}
        on.focus={editor.point_at(seat)}
        on.pointerleave={editor.point_away(seat)}
        on.blur={editor.point_away(seat)}
        on.mount={editor.point_away(seat)}
      >
        {wording.seat(seat)}
      </button>
    }
  </div>
}

// Each piece is listed under the one whose crease it straddles.
view Pieces() {
  // Keeping the branches that are closed lets a new one start open.
  var closed: List<Text> = []
  live selected = editor.selected.map(support => letter(support.id))
  live all = workshop.design.supports.map(support => letter(support.id))

  fn has_pieces_on(name: Str) -> Bool {
    workshop.design.supports.any(support => support.seat.owner().map(id => letter(id)) == name)
  }

  fn select(name: Str) {
    if workshop.design.supports.first_where(it => letter(it.id) == name) is some(support) {
      editor.select(support.id)
    }
  }

  <tree_view.Tree
    class="pieces"
    label="Pieces"
    items={standing_on(workshop.design, none)}
    selected={@selected}
    open={@all.filter(name => not @closed.has(name))}
    on.open={@closed = @all.filter(name => not value.has(name) and has_pieces_on(name))}
    selects_branches={true}
    on.select={select(value)}
  />
}

fn standing_on(design: Design, parent: Id?) -> List<tree_view.Item> {
  design.supports.filter(support => support.seat.owner() == parent).map(support => tree_view.Item {
    id: letter(support.id),
    label: "{letter(support.id)} · {support.cut.label}",
    detail: if support.seat is :on(_, fold) { fold.label } else { "spine" },
    children: standing_on(design, support.id),
  })
}

view History() {
  <footer>
    <button
      class="small icon ghost"
      aria-label="Undo"
      title="Undo"
      disabled={not workshop.can_undo}
      on.click={workshop.undo()}
    >
      <Icon name={icons.undo_2}/>
    </button>
    <button
      class="small icon ghost"
      aria-label="Redo"
      title="Redo"
      disabled={not workshop.can_redo}
      on.click={workshop.redo()}
    >
      <Icon name={icons.redo_2}/>
    </button>
    <button
      class="small ghost end"
      disabled={workshop.design == first_design(workshop.card)}
      on.click={editor.offer(first_design(workshop.card))}
    >
      "Start over"
    </button>
    if solution(workshop.card) is some(answer) {
      <button
        class="small ghost"
        disabled={workshop.design == answer}
        on.click={editor.offer(answer)}
      >
        "Show me"
      </button>
    }
  </footer>
}
