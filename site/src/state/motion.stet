// How far the card is open, and what pulling it has shown.
import math { pi }
import ../paper/collision { collisions_at, cuts_and_tangles }
import ../paper/pose { Pose }
import ../paper/trial { Step, Trial, degrees, last_step }
import ./workshop

// How far someone is pulling. It's none while the card is laid open to be worked on.
var pull: Step? = none

// Whether this design has been pulled as far as it goes.
var is_judged = false

// A trial takes a moment, so there's none until the card is pulled.
live needs_trial = @pull is not none or @is_judged
live trial: Trial? = if @needs_trial { Trial(workshop.model, workshop.goal) } else { none }

pub live verdict: Trial? = if @is_judged { @trial } else { none }
pub live last = last_step(workshop.goal.opening)

pub live step: Step = if (@trial, @pull) is (some(trial), some(pull)) {
  trial.pulled_to(pull)
} else {
  @last
}

pub live is_pulled = @pull is not none
pub live is_frozen = @is_pulled and @trial?.jam?.step == @step
pub live is_fully_open = @step == @last and not play.running

live angle = if @is_pulled and @trial is some(trial) {
  trial.angle_at(@step)
} else {
  degrees(@step)
}

// Paper has no thickness here, so a card that's shut or flat is drawn a hair from that, where its
// layers still have an order.
pub live pose = Pose(workshop.model, @angle.clamp(0.05, 179.95))
pub live open_pose = Pose(workshop.model, degrees(@last))
pub live open_tips = @open_pose.tips(workshop.model)

// What collides at the angle that's shown. A card that's laid open didn't move to get there, so it
// has no presses, and a pull finds nothing before it freezes.
pub live collisions = if @is_frozen {
  collisions_at(workshop.model, @angle)
} else if @step == @last {
  cuts_and_tangles(workshop.model, @open_pose.frames)
} else {
  []
}

pub fn pull_by_hand(wanted: Step) {
  play.stop()
  pull_to(wanted)
}

fn pull_to(wanted: Step) {
  @pull = wanted
  if @is_frozen or @step == @last { @is_judged = true }
}

pub fn lay_open() {
  play.stop()
  @pull = none
}

pub fn forget_trial() {
  lay_open()
  @is_judged = false
}

// Shuts the card, and then pulls it open as far as it goes.
pub action play(starts_shut: Bool = false) {
  restart if running

  @is_judged = false
  @pull = if starts_shut { 0 } else { @step }
  await glide(0, F64(@step) * 1.1)
  await sleep(300ms)
  await glide(@last, 1400.0 + F64(@last) * 1.6)
}

// Eases the card to a step. Only an opening can end in a verdict, which cuts it short.
fn glide(to: Step, milliseconds: F64) {
  from = @step
  var elapsed = 0.0, last_frame = await Window.next_frame()
  while elapsed < milliseconds and not @is_judged {
    now = await Window.next_frame()

    // A hidden tab gets no frames, so a long gap counts as a short one.
    elapsed += min(now - last_frame, 100.0)
    last_frame = now
    eased = (1.0 - (pi * min(elapsed / milliseconds, 1.0)).cos()) / 2.0
    reached = (F64(from) + F64(to - from) * eased).round().to_int_clamped(0, 720)
    if to > from { pull_to(reached) } else { @pull = reached }
  }
}
