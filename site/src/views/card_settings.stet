// The settings of one of someone's own cards.
import ../named_card { NamedCard, max_name_length, name_from }
import ../state/workshop

pub view CardSettings() {
  // Why the latest change was refused, with the card as it was then.
  var refusal: (NamedCard, Text)? = none
  live notice: Text = if @refusal is some((card, why)) and card == workshop.shown {
    why
  } else {
    ""
  }

  fn refuse(why: Str) { @refusal = (workshop.shown, why) }

  fn rename(typed: Str) {
    name = name_from(typed) else return refuse("A name needs 1 to {max_name_length} characters.")
    @refusal = none
    workshop.rename(name)
  }

  <div class="settings" role="group" aria-label="My card's settings">
    <label>
      "Name"
      <input autocomplete="off" value="{workshop.title}" on.change={rename(value)}/>
    </label>
    <p class="refusal" role="alert">{@notice}</p>
  </div>
}
