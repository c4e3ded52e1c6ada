// The dialog in which a broker pastes a season's entries.
import widgets/dialog
import widgets/toasts
import ../../src/seasons { BadLine }

pub view PasteDialog(on.close) {
  var bad_lines: List<BadLine> = []

  <dialog.Dialog class="roomy" aria-label="Paste a season" on.close={on.close()}>
    <form
      on.submit={
        @bad_lines = []
        match await Server.seasons.paste(form) {
          :refused(lines) => @bad_lines = lines
          :saved(added, skipped) => {
            toasts.show("Added {added} and skipped {skipped}.", kind: :success, duration: 15s)
            on.close()
          }
        }
      }
    >
      <h2>"Paste a season"</h2>
      <p class="muted">
        "Each line has a yacht, a first day, a last day, charter or yard, and any note, with tabs or commas between them. A line that's already on the calendar is skipped."
      </p>
      <div>
        <label>
          "Up to 500 lines"
          <textarea
            name="text"
            class="pasted"
            placeholder="Kyma, 2027-07-03, 2027-07-10, charter, Meyer"
            spellcheck="false"
            required
            autofocus
          ></textarea>
        </label>
      </div>
      if not @bad_lines.is_empty() {
        <p class="alert danger" role="alert">
          "Nothing was saved. Mend these lines, and try again."
        </p>
        <ul class="bad-lines" tabindex="0" aria-label="Lines to mend">
          for line in @bad_lines {
            <li><strong>"Line {line.number}: "</strong>{line.reason}</li>
          }
        </ul>
      }
      <footer>
        <button type="button" on.click={on.close()}>"Cancel"</button>
        <button class="primary">"Add these lines"</button>
      </footer>
    </form>
  </dialog.Dialog>
}
