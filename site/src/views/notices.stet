// Reports each save that couldn't be read.
import ../state/damage
import ../state/files

pub view Notices() {
  for found in damage.to_report key found.text {
    instead = match found.stand_in {
      :example => "the example"
      :older_map(title) => "an older map, “{title}”,"
    }

    <section class="damage alert warning" role="alert">
      <p>
        "The map that this browser kept couldn’t be read, so the page showed {instead} instead."
      </p>
      <div class="row">
        <button class="small" on.click={files.save_damaged(found.text)}>
          "Download the damaged text"
        </button>
        <button class="small" on.click={damage.dismiss(found.text)}>"Dismiss"</button>
      </div>
    </section>
  }
}
