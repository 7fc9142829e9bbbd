// The packets side by side, so that their effort can be compared and their volunteers named.
import ../desk
import ../rules/effort { duration }
import ../rules/report { Summary }
import ./colors
import ./selection

pub view Roster() {
  live longest = desk.summaries.map(summary => summary.seconds).max() else 0

  <ol class="card roster" aria-label="Packets">
    for summary in desk.summaries {
      <Row summary={summary} percent={100 * summary.seconds / max(@longest, 1)}/>
    }
  </ol>
}

view Row(summary: Summary, percent: Int) {
  live is_chosen = selection.packet == summary.index

  fn rename(name: Str) {
    index = summary.index
    desk.change(it => it.set_name(index, name))
  }

  <li class.chosen={@is_chosen} style.--packet={colors.of_packet(summary.index)}>
    <button
      class="packet-number"
      aria-label="Show packet {summary.number()}"
      aria-pressed={@is_chosen}
      on.click={selection.toggle(:packet(summary.index))}
    >
      "{summary.number()}"
    </button>
    <input
      aria-label="Volunteer for packet {summary.number()}"
      placeholder="Add a name"
      value={desk.saved.name(summary.index)}
      on.input={rename(value)}
    />
    <span class="doors muted">{summary.doors.with_noun("door", "doors")}</span>
    <b class="time">{duration(summary.seconds)}</b>
    <div class="bar" style.width="{percent}%"></div>
  </li>
}
