// The list of someone's own cards.
import icons { Icon }
import uploads
import widgets/dialog
import ../named_card { NamedCard }
import ../state/card_store
import ../state/my_cards
import ../state/workshop
import ../wording

const unreadable = "Unreadable card"

pub view CardList() {
  var is_open = false
  var was_file_refused = false

  fn show() {
    @is_open = true
    @was_file_refused = false
  }

  action open_file(file: File) {
    queue if running

    @was_file_refused = false
    is_added = await my_cards.open_file(file)

    // A refusal is said in the list, even if that was closed while the file was being read.
    (@is_open, @was_file_refused) = (not is_added, not is_added)
  }

  fn add_new() {
    my_cards.add(NamedCard())
    @is_open = false
  }

  fn open(id: Str) {
    workshop.open(:mine(id))
    @is_open = false
  }

  <button class="my-cards" on.click={show()}><Icon name={icons.layers}/>"My cards"</button>
  if @is_open {
    <dialog.Dialog class="card-list" aria-label="My cards" on.close={@is_open = false}>
      <header>
        <h2>"My cards"</h2>
        <button class="icon ghost" aria-label="Close" on.click={@is_open = false}>
          <Icon name={icons.x}/>
        </button>
      </header>
      <div class="row">
        <button class="primary" autofocus on.click={add_new()}>
          <Icon name={icons.plus}/>"New card"
        </button>
        <uploads.FileButton multiple={false} on.files={for file in value { open_file(file) }}>
          <Icon name={icons.folder_open}/>"Open a file"
        </uploads.FileButton>
      </div>
      if @was_file_refused {
        <p class="alert danger" role="alert">"That file isn't a card that can be opened."</p>
      }
      if card_store.ids.is_empty() {
        <p class="muted">"You have no cards yet. Make a new one, or copy one that you like."</p>
      }
      <ul class="list" tabindex="-1">
        for id in card_store.ids { <Row id={id} on.open={open(id)}/> }
      </ul>
    </dialog.Dialog>
  }
}

view Row(id: Str, on.open) {
  // A card is read again only when its own text changes.
  live text = card_store.text_of(id)
  live found = if @text is some(text) { NamedCard.from_text(text) } else { none }

  <li>
    if @found is some(card) {
      <button class="plain entry" aria-current={workshop.choice == :mine(id)} on.click={on.open()}>
        <span class="name">{card.name}</span>
        <small>
          "{wording.size(card.draft.size)} · {wording.pieces(card.draft.design)}"
          if card_store.is_unsaved(id) { " · not saved" }
        </small>
      </button>
    } else {
      <span class="entry muted">{unreadable}</span>
    }
    <button
      class="icon ghost"
      aria-label="Delete {@found?.name else unreadable}"
      title="Delete"
      on.click={my_cards.offer_to_delete(id)}
    >
      <Icon name={icons.trash}/>
    </button>
  </li>
}
