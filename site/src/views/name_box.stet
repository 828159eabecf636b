// Asks what's being named, and what it's called.
import browser
import widgets/dialog
import ../state/naming
import ../typing { Typing }

fn take_typing(text: Str) {
  caret = document.element("input#spelling").selection_end else panic("a text field has a caret")
  head = String.slice(text, 0, caret)
  typing = Typing { head: head.char_list(), tail: text[head.size..].char_list() }
  kept = naming.set_typed(typing)

  // Left alone, the caret would jump to the end as the excess is taken out.
  if kept != typing { Window.place_caret("spelling", Text.from_chars(kept.head)) }
}

pub view NameBox() {
  if naming.chosen is some(chosen) {
    <dialog.Dialog class="naming" aria-label="Name this place" on.close={naming.close()}>
      <form on.submit={naming.keep()}>
        <div class="segmented" role="group" aria-label="What to name">
          for at, offer in naming.offers key at {
            <button
              type="button"
              aria-pressed={at == naming.choice}
              on.click={
                naming.choose(at)
                Window.focus("spelling")
              }
            >
              is_another = at > 0 and offer.kind == naming.offers[0].kind
              if is_another { "New {offer.kind.name}" } else { {offer.kind.label} }
            </button>
          }
        </div>
        <label>
          "{chosen.kind.label}’s name"
          <input
            id="spelling"
            key={naming.choice}
            autofocus
            autocomplete="off"
            spellcheck="false"
            value={naming.typed}
            on.input={take_typing(value)}
            on.keydown.enter={
              // The Enter that opened the box may still be held down.
              if event.repeat { event.prevent_default() }
            }
            on.mount={element.select()}
          />
          if chosen.mine is not none { <small>"A blank removes your name."</small> }
        </label>
        <footer>
          <button class="primary">"Keep"</button>
          <button type="button" on.click={naming.close()}>"Cancel"</button>
        </footer>
      </form>
    </dialog.Dialog>
  }
}
