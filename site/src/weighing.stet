// The dialog in which the gardener enters her own weights.
import storage
import uploads
import widgets/dialog
import ./garden
import ./rules/entry { read_weights }
import ./rules/weight { Weight, grams }
import ./words

// What's typed is kept at every key, so that closing the dialog or the page loses nothing.
// Another tab may change it at any time, so the dialog keeps no copy of its own.
live notebook = storage.slot<Text>("weights", "")

// A tab that was asleep may have missed such a change.
task catch_up {
  loop {
    await Window.wait_for(["visibilitychange"])

    // If the last save failed, the list here is newer than the saved one.
    if not @notebook.has_failed { @notebook.read_again() }
  }
}

type Reading = ready(List<Weight>) | refused(advice: Text)

fn read_notebook(text: Str) -> Reading {
  weights = read_weights(text) catch mistake { return :refused(mistake.advice()) }
  :ready(weights)
}

fn summary(weights: [Weight]) -> Text {
  sorted = weights.sorted()
  "{words.potatoes(sorted.size)}, from {grams(sorted[0])} to {grams(sorted[sorted.size - 1])}."
}

pub view Weighing(on.close) {
  var is_file_unreadable = false
  live text = @notebook.value
  live reading = read_notebook(@text)

  fn write(written: Text) {
    @is_file_unreadable = false
    @notebook.set(written)
  }

  // A file adds to the list, since what was typed may be the only copy.
  action open_file(file: File) {
    restart if running

    if await Files.read_text(file) is some(contents) {
      write(if @text.is_blank() { contents } else { "{@text}\n{contents}" })
    } else {
      @is_file_unreadable = true
    }
  }

  fn submit() {
    :ready(weights) = @reading else return
    garden.load_own(weights)
    on.close()
  }

  <dialog.Dialog aria-label="Your own harvest" on.close={on.close()}>
    <form on.submit={submit()}>
      <h2>"Your own harvest"</h2>
      <label>
        "Weights in grams"
        <textarea
          autofocus
          aria-label="Weights in grams"
          placeholder="84  132  97.5  210"
          value={@text}
          on.input={write(value)}
        ></textarea>
        <small>
          "One for each potato, with spaces or new lines between. They stay in this browser."
        </small>
      </label>
      <p class="reading" role="status">
        match @reading {
          _ if @is_file_unreadable => <span class="danger">"That file isn't plain text."</span>
          :ready(weights) => "{summary(weights)}"
          :refused(advice) => <span class.danger={not @text.is_blank()}>{advice}</span>
        }
      </p>
      <footer>
        <uploads.FileButton
          accept=".txt,.csv"
          multiple={false}
          on.files={for file in value { open_file(file) }}
        >
          "Add a file"
        </uploads.FileButton>
        <button type="button" on.click={on.close()}>"Close"</button>
        <button class="primary" disabled={@reading is :refused(_)}>"Tip them on the belt"</button>
      </footer>
    </form>
  </dialog.Dialog>
}
