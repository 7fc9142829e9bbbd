// The page's frame, with a tab for each stage of the work.
import icons { Icon }
import widgets/dialog
import widgets/tabs
import widgets/toasts
import widgets/tooltips
import ./desk
import ./views/doors { Doors }
import ./views/effort { Effort }
import ./views/lists { Lists }
import ./views/sheets { Sheets }
import ./views/territories { Territories }

// The page neither prints nor downloads while a line holds the sheets back.
claim before Window.print() { desk.is_held_back() returned false }
claim before Files.download(_) { desk.is_held_back() returned false }

table Stage   | label: Str {
  lists       | "Lists"
  doors       | "Doors"
  effort      | "Effort"
  territories | "Territories"
  sheets      | "Sheets"
}

var stage = Stage.territories

view Page() {
  <header class="masthead">
    <h1><Icon name={icons.footprints}/>"Walking Packets"</h1>
    <tabs.Tabs
      id="stages"
      aria-label="Stages"
      items={Stage.all}
      selected={@stage}
      on.select={@stage = value}
    >
      view label(tab) { {tab.label} }
    </tabs.Tabs>
  </header>
  <main class.unprintable={desk.is_held_back()}>
    if desk.is_held_back() {
      <p class="print-refusal">
        "There's nothing to print until the lines named under Sheets are mended."
      </p>
    }
    if desk.is_example { <ExampleNotice/> }
    if @stage != :lists { <ListWarning/> }
    <tabs.Panel id="stages">
      match @stage {
        :lists => <Lists/>
        :doors => <Doors/>
        :effort => <Effort/>
        :territories => <Territories/>
        :sheets => <Sheets/>
      }
    </tabs.Panel>
  </main>
  <toasts.ToastList/>
  <tooltips.Tooltips/>
  <dialog.ConfirmDialog/>
}

view ExampleNotice() {
  fn begin() {
    desk.start_afresh()
    @stage = :lists
  }

  <aside class="example-notice">
    <p>
      <b>"Turn a jumbled address list into fair leaflet routes."</b>
      " You're looking at Fairhaven, a made-up town."
    </p>
    <button class="small" on.click={begin()}>"Use my own lists"</button>
  </aside>
}

// An unreadable address shows up as unplaced, but the other problems would go unnoticed.
view ListWarning() {
  doubtful = desk.address_problems.size - desk.listed.unread.size
  count = doubtful + desk.exclusion_problems.size + desk.street_problems.size

  if count == 0 { return }
  <div class="alert warning row list-warning">
    <p>
      "{count.with_noun("line needs", "lines need")} a look before you print. "
      "An address, an exclusion, a junction or a barrier may not be taking effect."
    </p>
    <button class="small end" on.click={@stage = :lists}>"Check the lists"</button>
  </div>
}
