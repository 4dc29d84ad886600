// The keyboard's shortcuts, and a short guide.
import icons { Icon }
import widgets/dialog
import widgets/shortcuts
import ../paper/card_size { max_length, max_width, min_length, min_width }
import ../paper/goal { reach }
import ../state/editor
import ../state/motion
import ../state/workshop

type Action = pull | add_pleat | add_v_fold | remove | put_down | undo | redo | help

live commands: List<shortcuts.Command<Action>> = [
  shortcuts.Command { id: :pull, label: "Pull the card open", keys: "p" },
  shortcuts.Command { id: :add_pleat, label: "Add a box pleat", keys: "b" },
  shortcuts.Command { id: :add_v_fold, label: "Add a V-fold", keys: "v" },
  shortcuts.Command { id: :remove, label: "Remove the piece", keys: "delete" },
  shortcuts.Command { id: :put_down, label: "Put the piece down", keys: "escape" },
  shortcuts.Command { id: :undo, label: "Undo", keys: "mod+z" },
  shortcuts.Command { id: :redo, label: "Redo", keys: "mod+shift+z" },
  shortcuts.Command { id: :help, label: "Show this guide", keys: "?" },
]

var listener = shortcuts.Listener()
var is_open = false

pub fn press(event: KeyEvent) {
  chosen = @listener.press(event, @commands) else return
  match chosen {
    :pull => motion.play()
    :add_pleat => editor.start_placing(:pleat)
    :add_v_fold => editor.start_placing(:v_fold)
    :remove => editor.remove()
    :put_down => editor.put_down()
    :undo => workshop.undo()
    :redo => workshop.redo()
    :help => @is_open = true
  }
}

pub view Help() {
  <button
    class="ghost icon"
    aria-label="How it works"
    title="How it works"
    on.click={@is_open = true}
  >
    <Icon name={icons.circle_question_mark}/>
  </button>
  if @is_open {
    <dialog.Dialog class="guide" aria-label="Guide" on.close={@is_open = false}>
      // Otherwise the focus would start on Got it, and scroll the guide to its end.
      <h2 tabindex="-1" autofocus>"How it works"</h2>
      <p>
        "The card's base stays on the table, and its cover swings open. Every piece straddles a crease, with one half glued on the base's side and the other on the cover's."
      </p>
      <p>
        <strong>"A box pleat"</strong>
        " makes a step in a crease that opens to a right angle. On a flat one it needs some slack, and makes a tent."
      </p>
      <p>
        <strong>"A V-fold"</strong>
        " meets its crease at a point. It stands up as the crease opens, and lies down away from its glue lines."
      </p>
      <p>
        "Each piece has three creases of its own, at its two feet and inside its fold. Build on those, and the pull passes up through every layer."
      </p>
      <p>
        <strong>"Mirror"</strong>
        " gives a piece on one foot a twin on the other, along with all that stands on it. Twins are ordinary pieces, so changing one leaves its original alone."
      </p>
      <p>
        "A design succeeds if it opens without a jam, hides inside the closed card, has something that stands up, and brings a tip within {reach.to_fixed(0)} mm of the middle of every ring. Panels that collide turn red, and those that stick out turn orange."
      </p>
      <p>
        "A card of your own can be any size from {min_width} by {min_length} mm to {max_width} by {max_length}. Its width is from the spine to the edge, and its length is along the spine."
      </p>
      <shortcuts.Sheet commands={@commands}/>
      <footer><button class="primary" on.click={@is_open = false}>"Got it"</button></footer>
    </dialog.Dialog>
  }
}
