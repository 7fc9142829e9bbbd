// Takes the roster's place under a walk limit, and lists each volunteer with their packets.
import widgets/menus
import ../desk
import ../rules/effort { duration }
import ../rules/report { Summary, Workload }
import ./colors
import ./roster { NameField, PacketButton }
import ./selection

pub view Workloads() {
  <ol class="card workloads" aria-label="Volunteers and their packets">
    for workload in desk.workloads { <Volunteer workload={workload}/> }
  </ol>
}

view Volunteer(workload: Workload) {
  number = workload.volunteer + 1

  <li id="volunteer-{number}">
    <div class="line total">
      <NameField
        volunteer={workload.volunteer}
        label="Name of volunteer {number}"
        placeholder="Volunteer {number}"
      />
      <span class="doors muted">{workload.doors().with_noun("leaflet", "leaflets")}</span>
      <b class="time">{duration(workload.seconds())}</b>
    </div>
    <ol>
      for summary in workload.packets { <PacketRow summary={summary}/> }
    </ol>
  </li>
}

view PacketRow(summary: Summary) {
  <li
    class="line packet"
    class.chosen={selection.packet == summary.index}
    style.--packet={colors.of_packet(summary.index)}
  >
    <div class="about">
      <PacketButton summary={summary}/>
      if desk.workloads.size > 1 { <GiveMenu summary={summary}/> }
      if summary.is_over { <span class="badge warning over">"Over the limit"</span> }
    </div>
    <span class="doors muted">{summary.doors.with_noun("leaflet", "leaflets")}</span>
    <span class="time">{duration(summary.seconds)}</span>
  </li>
}

view GiveMenu(summary: Summary) {
  fn give_to(volunteer: Size) {
    number = summary.number()
    desk.give(summary.index, volunteer)

    // The row is drawn afresh under its new volunteer.
    Window.focus("give-{number}")
  }

  <menus.Menu
    id="give-{summary.number()}"
    class="small ghost give"
    aria-label="Give packet {summary.number()} to another volunteer"
  >
    view label() { "Give to…" }
    for workload in desk.workloads {
      if workload.volunteer == summary.volunteer { continue }
      <menus.MenuItem on.click={give_to(workload.volunteer)}>
        "{desk.saved.who(workload.volunteer)}, who has {duration(workload.seconds())}"
      </menus.MenuItem>
    }
  </menus.Menu>
}
