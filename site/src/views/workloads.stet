// Takes the roster's place under a walk limit, and lists each volunteer with their packets.
import ../desk
import ../rules/effort { duration }
import ../rules/report { Summary, Workload }
import ./colors
import ./roster { NameField, PacketButton }
import ./selection

pub view Workloads() {
  <ol class="card workloads" aria-label="Volunteers and their packets">
    for workload in desk.workloads { <Volunteer workload={workload}/> }
  </ol>
}

view Volunteer(workload: Workload) {
  number = workload.volunteer + 1

  <li id="volunteer-{number}">
    <div class="line total">
      <NameField
        volunteer={workload.volunteer}
        label="Name of volunteer {number}"
        placeholder="Volunteer {number}"
      />
      <span class="doors muted">{workload.doors().with_noun("leaflet", "leaflets")}</span>
      <b class="time">{duration(workload.seconds())}</b>
    </div>
    <ol>
      for summary in workload.packets { <PacketRow summary={summary}/> }
    </ol>
  </li>
}

view PacketRow(summary: Summary) {
  <li
    class="line packet"
    class.chosen={selection.packet == summary.index}
    style.--packet={colors.of_packet(summary.index)}
  >
    <div class="about">
      <PacketButton summary={summary}/>
      if summary.is_over { <span class="badge warning over">"Over the limit"</span> }
    </div>
    <span class="doors muted">{summary.doors.with_noun("leaflet", "leaflets")}</span>
    <span class="time">{duration(summary.seconds)}</span>
  </li>
}
