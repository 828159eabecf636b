// Asks what's to become of unsaved work, before New map or Open replaces it.
import widgets/dialog
import ../state/files
import ../state/studio

pub view Question() {
  if files.question is some(question) {
    <dialog.AlertDialog
      class="question"
      aria-labelledby="question"
      aria-describedby="stakes"
      on.close={files.answer(:cancel)}
    >
      <h2 id="question">"Replace “{studio.title}”?"</h2>
      <p id="stakes">"It may have work in it that you haven’t saved as a sketch."</p>
      if question.is_repeated {
        <p role="alert">"It was changed in another tab meanwhile, so please choose again."</p>
      }
      // A question that's put again has new buttons, or a double-click would answer it unseen.
      <footer class="row" key={question.about}>
        <button class="primary" autofocus on.click={files.answer(:save)}>
          "Save the sketch and go on"
        </button>
        <button on.click={files.answer(:replace)}>"Replace it"</button>
        <button on.click={files.answer(:cancel)}>"Cancel"</button>
      </footer>
    </dialog.AlertDialog>
  }
}
