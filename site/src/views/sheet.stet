// The sheet of paper that one volunteer carries.
import ../desk
import ../rules/directions
import ../rules/door { unit_of }
import ../rules/effort { duration }
import ../rules/plan { Leg, Packet }
import ../rules/report { Summary }
import ../rules/stop { Stop, stops }
import ./colors
import ./town_map { PacketMap }

// This is walk number `walk` of the `walks` that its volunteer has.
pub view Sheet(summary: Summary, packet: Packet, walk: Int, walks: Int) {
  live name = desk.saved.who(summary.volunteer)

  <article
    class="paper light"
    id="sheet-{summary.number()}"
    style.--packet={colors.of_packet(summary.index)}
  >
    <header>
      <span class="packet-number">"{summary.number()}"</span>
      <div class="who">
        <h3>
          if @name.is_blank() { "Packet {summary.number()}" } else { {@name} }
        </h3>
        if desk.limit is not none {
          <p class="walk">"Packet {summary.number()} · " <b>"Walk {walk} of {walks}"</b></p>
        }
        <p class="muted">{desk.saved.title}</p>
      </div>
      <div class="load">
        <b>"{summary.doors.with_noun("leaflet", "leaflets")}, about {duration(summary.seconds)}"</b>
        <p class="muted">{summary.tally.in_words()}</p>
        if summary.is_over { <p class="badge warning over">"Over the limit"</p> }
      </div>
    </header>
    <PacketMap packet={packet}/>
    <p class="muted">
      "Start at 1 and follow the numbers. Leaflet only the doors that are listed here. "
      "The map is a sketch, and may be mirrored."
    </p>
    <ol>
      for at, leg in packet.legs key at { <LegRow number={at + 1} leg={leg}/> }
    </ol>
  </article>
}

view LegRow(number: Int, leg: Leg) {
  <li>
    <span class="leg-number">"{number}"</span>
    <div>
      <h4>{directions.heading(desk.town, leg.step)}</h4>
      <small class="muted">{directions.whereabouts(desk.town, leg.step)}</small>
    </div>
    <div class="stops">
      if directions.approach(desk.town, leg.step) is some(way) { <i class="approach">"{way} "</i> }
      if leg.doors.is_empty() { <i class="muted">"No doors. Walk on."</i> }
      for at, stop in stops(leg.doors) key at { <StopBoxes stop={stop}/> }
    </div>
  </li>
}

view StopBoxes(stop: Stop) {
  if stop.is_house() {
    <span class="door">"{stop.building.house()} "</span>
  } else {
    <div class="building">
      <b>"Building {stop.building.house()}: "</b>
      for at, parts in stop.units key at {
        <span class="door">
          if parts.is_empty() { "Main door " } else { "#{unit_of(parts)} " }
        </span>
      }
    </div>
  }
}
