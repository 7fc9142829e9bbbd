// The streets that the junctions don't have, each of which can be read as one that they do.
import widgets/menus
import ../desk

pub view UnknownStreets() {
  if desk.unknown_streets.is_empty() { return }
  <div class="unknown-streets">
    <p class="muted">
      "These streets aren't in the junctions. If one is misspelled, choose the street that it means."
    </p>
    <ul tabindex="-1" aria-label="Streets that aren't in the junctions">
      for street in desk.unknown_streets {
        <li>
          <span class="about">
            <b>{street.name}</b> " "
            <span class="muted">{street.doors.with_noun("door", "doors")}</span>
          </span>
          <menus.Menu
            class="small"
            aria-label="Read {street.name} as…"
            disabled={desk.known_streets.is_empty()}
          >
            view label() { "Read as…" }
            for choice in desk.known_streets {
              <menus.MenuItem on.click={desk.correct(street.name, choice)}>{choice}</menus.MenuItem>
            }
          </menus.Menu>
        </li>
      }
    </ul>
  </div>
}
