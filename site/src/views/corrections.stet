// The corrections that the organizer has made, each with a way to remove it.
import ../desk

pub view CorrectionList() {
  if desk.saved.corrections.is_empty() { return }
  <section class="card stack corrections">
    <h3>"Corrections"</h3>
    <ul tabindex="-1" aria-label="Corrections">
      for misspelled, chosen in desk.saved.corrections {
        <li>
          <span class="about">
            <b>"{misspelled} is read as {chosen}"</b>
            if not desk.corrections.has(misspelled) {
              " "
              <span class="idle">
                "Not in use, since the junctions "
                if desk.known_streets.has(misspelled) {
                  "have {misspelled}."
                } else {
                  "don't have {chosen}."
                }
              </span>
            }
          </span>
          <button
            class="small"
            aria-label="Remove the correction for {misspelled}"
            on.click={desk.remove_correction(misspelled)}
          >
            "Remove"
          </button>
        </li>
      }
    </ul>
  </section>
}
