// What's wrong with the design, and the panels that are at fault, which every view colors alike.
import ../paper/collision/kinds { Crossing }
import ../paper/goal { overhangs, stands_up }
import ../paper/sweep { crossings_at }
import ./motion
import ./workshop

pub live jam_crossings: List<Crossing> = if motion.verdict?.jam is some(jam) {
  crossings_at(workshop.model, jam.degrees)
} else {
  []
}

pub live jammed = (@jam_crossings + motion.cuts).flat_map(it => [it.first, it.second])
pub live sticking_out = overhangs(workshop.model)
pub live lies_flat = not stands_up(workshop.model, motion.open_pose.frames, workshop.goal.opening)
