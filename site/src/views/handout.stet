// The page that's printed before the sheets, for counting out each volunteer's leaflets.
import ../desk
import ../rules/effort { duration }
import ../rules/report { Workload }

pub view Handout(walkers: [Workload]) {
  packets = walkers.sum(walker => walker.walks().size).with_noun("packet", "packets")
  whole = load(walkers.sum(walker => walker.doors()), walkers.sum(walker => walker.seconds()))

  <article class="paper light handout">
    <header>
      <div>
        <h3>"Handout list"</h3>
        <p class="muted">{desk.saved.title}</p>
      </div>
      <b class="whole">"{packets}: {whole}"</b>
    </header>
    for walker in walkers {
      <section>
        <header>
          <h4>{desk.saved.who(walker.volunteer)}</h4>
          <b>{load(walker.doors(), walker.seconds())}</b>
        </header>
        <ul>
          for walk in walker.walks() {
            <li><b>"Packet {walk.number()}:"</b> " {load(walk.doors, walk.seconds)}"</li>
          }
        </ul>
      </section>
    }
  </article>
}

fn load(doors: Int, seconds: Int) -> Text {
  "{doors.with_noun("leaflet", "leaflets")}, {duration(seconds)}"
}
