// The packets side by side, so that their effort can be compared and their volunteers named.
import ../desk
import ../rules/effort { duration }
import ../rules/report { Summary }
import ./colors
import ./selection

pub view Roster() {
  live longest = desk.summaries.map(summary => summary.seconds).max() else 0

  <ol class="card roster" aria-label="Packets">
    for summary in desk.summaries {
      <Row summary={summary} percent={100 * summary.seconds / max(@longest, 1)}/>
    }
  </ol>
}

view Row(summary: Summary, percent: Int) {
  <li
    class.chosen={selection.packet == summary.index}
    style.--packet={colors.of_packet(summary.index)}
  >
    <PacketButton summary={summary}/>
    <NameField
      volunteer={summary.volunteer}
      label="Volunteer for packet {summary.number()}"
      placeholder="Add a name"
    />
    <span class="doors muted">{summary.doors.with_noun("door", "doors")}</span>
    <b class="time">{duration(summary.seconds)}</b>
    <div class="bar" style.width="{percent}%"></div>
  </li>
}

pub view PacketButton(summary: Summary) {
  <button
    class="packet-number"
    aria-label="Show packet {summary.number()}"
    aria-pressed={selection.packet == summary.index}
    on.click={selection.toggle(:packet(summary.index))}
  >
    "{summary.number()}"
  </button>
}

pub view NameField(volunteer: Size, label: Str, placeholder: Str) {
  <input
    aria-label={label}
    placeholder={placeholder}
    value={desk.saved.name(volunteer)}
    on.input={desk.change(it => it.set_name(volunteer, value))}
  />
}
