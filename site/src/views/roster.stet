// The packets side by side, so that their effort can be compared and their volunteers named.
import ../desk
import ../rules/effort { duration }
import ../rules/report { Summary }
import ./colors

pub view Roster() {
  live longest = desk.summaries.map(summary => summary.seconds).max() else 0

  <ol class="card roster" aria-label="Packets">
    for summary in desk.summaries {
      <Row summary={summary} percent={100 * summary.seconds / max(@longest, 1)}/>
    }
  </ol>
}

view Row(summary: Summary, percent: Int) {
  fn rename(name: Str) {
    index = summary.index
    desk.change(it => it.set_name(index, name))
  }

  <li style.--packet={colors.of_packet(summary.index)}>
    <span class="packet-number">"{summary.number()}"</span>
    <input
      aria-label="Volunteer for packet {summary.number()}"
      placeholder="Add a name"
      value={desk.saved.name(summary.index)}
      on.input={rename(value)}
    />
    <span class="doors muted">{summary.doors.with_noun("door", "doors")}</span>
    <b class="time">{duration(summary.seconds)}</b>
    <div class="bar" style.width="{percent}%"></div>
  </li>
}
