// What the card asks for, and how the design measures up.
import icons { Icon }
import vectors { vec2 }
import ../cards { brief }
import ../drawing/path
import ../paper/frame { Place }
import ../paper/goal { is_reached, nearest }
import ../paper/model { Model }
import ../paper/support { letter }
import ../state/faults
import ../state/motion
import ../state/my_cards
import ../state/workshop
import ../wording
import ./card_settings { CardSettings }
import ./printout

type Standing = passed | failed | unknown

pub view Report() {
  <section class="report" aria-label="The task">
    <h2>{workshop.title}</h2>
    if workshop.is_damaged {
      <p class="damage" role="alert">
        "This card's saved design couldn't be read, so it has started over."
      </p>
    }
    if workshop.is_unsaved {
      <p class="damage" role="alert">
        "This card couldn't be saved, since the browser has no room for it. Save it as a file to keep it."
      </p>
    }
    if workshop.card is some(card) {
      <p class="brief">{brief(card)}</p>
    } else {
      <CardSettings key={workshop.choice.name()}/>
    }
    <ul class="checks">
      <MotionCheck/>
      if faults.sticking_out.is_empty() {
        <Check standing={:passed} title="Hides when closed" detail=""/>
      } else {
        <Check
          standing={:failed}
          title="Hides when closed"
          detail={wording.how_far_out(workshop.model, faults.sticking_out)}
        />
      }
      <StandingCheck/>
      for i, target in workshop.goal.targets key i { <RingCheck number={i + 1} target={target}/> }
    </ul>
    <ClosedCard/>
    <footer>
      <button class="primary" disabled={printout.pattern is none} on.click={printout.open()}>
        <Icon name={icons.scissors}/>
        "Printable pattern"
      </button>
      <button class="small ghost" on.click={my_cards.copy_open_card()}>
        <Icon name={icons.copy_plus}/>"Copy to my cards"
      </button>
      <button class="small ghost" on.click={my_cards.save_as_file()}>
        <Icon name={icons.download}/>"Save as file"
      </button>
      if workshop.choice is :mine(id) {
        <button class="small ghost" on.click={my_cards.offer_to_delete(id)}>
          <Icon name={icons.trash}/>"Delete"
        </button>
      }
    </footer>
  </section>
}

view MotionCheck() {
  title = "Opens freely"

  if motion.verdict?.jam is some(jam) {
    hits = wording.collisions(workshop.model, faults.jam_collisions)
    <Check standing={:failed} title={title} detail="{hits} at {wording.angle(jam.step)}"/>
  } else if not motion.collisions.is_empty() {
    <Check
      standing={:failed}
      title={title}
      detail={wording.collisions(workshop.model, motion.collisions)}
    />
  } else if motion.verdict is none {
    <Check standing={:unknown} title={title} detail="Pull to find out"/>
  } else {
    <Check standing={:passed} title={title} detail=""/>
  }
}

view StandingCheck() {
  title = "Stands up"

  if workshop.design.supports.is_empty() {
    <Check standing={:failed} title={title} detail="No piece yet"/>
  } else if faults.lies_flat {
    <Check standing={:failed} title={title} detail="Everything lies flat"/>
  } else {
    <Check standing={:passed} title={title} detail=""/>
  }
}

view RingCheck(number: Int, target: Place) {
  title = "Ring {number}"

  if nearest(motion.open_tips, target) is some(best) {
    name = letter(workshop.model.pieces[best.piece].support.id)
    if is_reached(motion.open_tips, target) {
      <Check standing={:passed} title="{title} has tip {name}" detail=""/>
    } else {
      way = wording.directions(target - best.tip, workshop.goal.opening)
      <Check standing={:unknown} title={title} detail="From tip {name}: {way}"/>
    }
  } else {
    <Check standing={:unknown} title={title} detail="No tip yet"/>
  }
}

view Check(standing: Standing, title: Str, detail: Str) {
  <li class="check {standing.name}">
    match standing {
      :passed => <span role="img" aria-label="Passed"><Icon name={icons.circle_check}/></span>
      :failed => <span role="img" aria-label="Failed"><Icon name={icons.circle_x}/></span>
      :unknown => <span role="img" aria-label="Not yet"><Icon name={icons.circle_dashed}/></span>
    }
    <div>
      <span class="title">{title}</span>
      if not detail.is_empty() { <small>{detail}</small> }
    </div>
  </li>
}

// The closed card as if it were held up to the light, with the spine on the left.
view ClosedCard() {
  (width, length) = (workshop.size.width, workshop.size.length)

  <figure>
    <svg
      viewBox={view_box(workshop.model)}
      role="img"
      aria-label="The pieces inside the closed card"
    >
      <g transform="translate(0 {length}) scale(1 -1)">
        <rect class="page" width={width} height={length}/>
        for panel in workshop.model.piece_panels() {
          <path
            class="folded"
            class.outside={faults.sticking_out.has(panel)}
            d={path.of_polygons([workshop.model.outline(panel)])}
          />
        }
        <path class="spine" d="M0 0V{length}"/>
      </g>
    </svg>
    <figcaption>"Inside the closed card"</figcaption>
  </figure>
}

// The card with a margin round it, which grows to take in whatever sticks out.
fn view_box(model: Model) -> Text {
  (width, length) = (F64(model.size.width), F64(model.size.length))
  var low = vec2(-30.0, -20.0), high = vec2(width + 30.0, length + 20.0)
  for panel in model.piece_panels() {
    for corner in model.outline(panel) {
      drawn = vec2(corner.x, length - corner.y)
      (low, high) = (low.min(drawn - vec2(3.0, 3.0)), high.max(drawn + vec2(3.0, 3.0)))
    }
  }

  "{low.x} {low.y} {high.x - low.x} {high.y - low.y}"
}
