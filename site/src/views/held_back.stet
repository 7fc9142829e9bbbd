// What's shown in place of the sheets while a line holds them back.
import ../desk

pub view HeldBack() {
  <section class="card stack held-back">
    <h3>"The sheets are held back"</h3>
    <p>
      "The page didn't understand {desk.holds.size.with_noun("line", "lines")}, so a walk could leaflet "
      "someone who asked to be left alone, or cross a barrier. The sheets come back when that's mended under Lists."
    </p>
    <ul>
      for at, hold in desk.holds key at {
        <li>
          <b>"{hold.source.label}, line {hold.line.number}: {hold.line.text}"</b> " "
          <span>"{hold.advice}."</span>
        </li>
      }
    </ul>
  </section>
}
