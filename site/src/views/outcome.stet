// Says how a pull ended.
import ../paper/goal { is_reached }
import ../paper/trial { Trial }
import ../state/faults
import ../state/motion
import ../state/workshop
import ../wording
import ./printout

pub view Outcome() {
  <div class="outcome" role="status">
    if motion.verdict is some(trial) {
      if trial.jam is some(jam) {
        <div class="banner jam">
          <p>
            <strong>"Jammed at {wording.angle(jam.step)}."</strong>
            " {wording.collisions(trial.model, faults.jam_collisions)}."
          </p>
          if motion.is_pulled {
            <button class="small" on.click={motion.lay_open()}>"Lay it open"</button>
          }
        </div>
      } else if trial.is_success() {
        <div class="banner success">
          <p><strong>"It rises!"</strong></p>
          <button class="small" on.click={printout.open()}>"Get the pattern"</button>
          if workshop.card is some(card) and card.next() is some(next) and next.is_challenge() {
            <button class="small" on.click={workshop.open(:given(next))}>
              if card.is_challenge() { "Next challenge" } else { "Try a challenge" }
            </button>
          }
        </div>
      } else {
        <div class="banner"><p><strong>"It opens,"</strong>" but {shortfall(trial)}."</p></div>
      }
    }
  </div>
}

fn shortfall(trial: Trial) -> Text {
  if trial.model.pieces.is_empty() { return "there's nothing in it yet" }
  if not faults.sticking_out.is_empty() {
    return "{wording.sticking_out(trial.model, faults.sticking_out)} when it's closed"
  }

  if faults.lies_flat {
    return "nothing stands up. Give a pleat some slack, or add a V-fold"
  }

  missed = trial.goal.targets.count(target => not is_reached(motion.open_tips, target))
  "{missed.with_noun("ring has", "rings have")} no tip"
}
