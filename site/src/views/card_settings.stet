// The settings of one of someone's own cards.
import ../named_card { max_name_length, name_from }
import ../paper/card_size { Preset }
import ../paper/goal { Opening }
import ../state/workshop
import ../wording

pub view CardSettings() {
  // Why the latest change was refused.
  var refusal = ""

  task forget_refusal {
    restart on workshop.shown

    @refusal = ""
  }

  fn refuse(why: Str) { @refusal = why }

  fn rename(typed: Str) {
    name = name_from(typed) else return refuse("A name needs 1 to {max_name_length} characters.")
    workshop.rename(name)
  }

  fn resize(width: Int?, length: Int?) {
    @refusal = ""
    whole_width = width else return refuse(wording.bad_size(:width))
    whole_length = length else return refuse(wording.bad_size(:length))
    workshop.resize(whole_width, whole_length) catch why { refuse(wording.bad_size(why)) }
  }

  <div class="settings" role="group" aria-label="My card's settings" on.input={@refusal = ""}>
    <label>
      "Name"
      <input autocomplete="off" value="{workshop.title}" on.change={rename(value)}/>
    </label>
    <div class="sides">
      <Side
        label="Card width"
        millimeters={workshop.size.width}
        on.enter={resize(value, workshop.size.length)}
      />
      <Side
        label="Card length"
        millimeters={workshop.size.length}
        on.enter={resize(workshop.size.width, value)}
      />
    </div>
    <div class="presets" role="group" aria-label="Usual sizes">
      for preset in Preset.all {
        <button
          class="small"
          title={wording.size(preset.size)}
          aria-pressed={preset.size == workshop.size}
          on.click={resize(preset.size.width, preset.size.length)}
        >
          {preset.label}
        </button>
      }
    </div>
    <div class="segmented" role="group" aria-label="How far it opens">
      for opening in Opening.all {
        <button
          class="small"
          aria-pressed={opening == workshop.goal.opening}
          on.click={workshop.open_to(opening)}
        >
          "Opens to {opening.degrees}°"
        </button>
      }
    </div>
    <p class="refusal" role="alert">{@refusal}</p>
  </div>
}

// It sends none for anything but a whole number, so that every refusal is worded in one place.
view Side(label: Str, millimeters: Int, on.enter: Int?) {
  <label>
    {label}
    <span class="input">
      <input
        aria-label={label}
        inputmode="numeric"
        autocomplete="off"
        value="{millimeters}"
        on.change={on.enter(value.trim().to_int())}
      />
      <span>"mm"</span>
    </span>
  </label>
}
