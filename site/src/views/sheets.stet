// The last stage, where the sheets are checked and printed.
import browser
import icons { Icon }
import ../desk
import ../rules/spreadsheet
import ./held_back { HeldBack }
import ./sheet { Sheet }
import ./unplaced { UnplacedList }

pub view Sheets() {
  // The number of the one packet to show, or none for all of them.
  var only: Int? = none
  live walked = desk.summaries.filter(summary => summary.doors > 0)
  live shown = @walked.filter(summary => @only is none or @only == summary.number())

  // The browser's own Print command locks the territories too.
  task lock_when_printed {
    loop {
      await Window.wait_for(["beforeprint"])
      if not desk.is_held_back() { desk.lock() }
    }
  }

  <header class="stage-heading">
    <hgroup>
      <h2>"Print the sheets"</h2>
      <p>
        "Printing or downloading locks the territories, so a late change won't reshuffle everyone."
      </p>
    </hgroup>
    <label>
      "Campaign"
      <input value={desk.saved.title} on.input={desk.change(it => it.title = copy value)}/>
    </label>
    <label>
      "Show"
      <select value={edit @only}>
        <option value="">"All packets"</option>
        for summary in @walked {
          <option value="{summary.number()}">"Packet {summary.number()}"</option>
        }
      </select>
    </label>
    <button disabled={desk.is_held_back()} on.click={download()}>
      <Icon name={icons.download}/>"Download all as CSV"
    </button>
    <button class="primary" disabled={@shown.is_empty() or desk.is_held_back()} on.click={print()}>
      <Icon name={icons.printer}/>"Print"
    </button>
  </header>
  if desk.is_held_back() {
    <HeldBack/>
    return
  }
  if @walked.is_empty() {
    <p class="card empty">"There are no sheets yet. Start by pasting your lists."</p>
  }
  <div class="papers">
    for summary in @shown {
      packet = desk.plan.packets.get(summary.index) else continue
      <Sheet summary={summary} packet={packet}/>
    }
    if @only is none and not desk.unplaced.is_empty() {
      <article class="paper light">
        <h3>"Unplaced"</h3>
        <p class="muted">"These addresses are in no packet."</p>
        <UnplacedList/>
      </article>
    }
  </div>
}

fn print() {
  if not desk.is_held_back() { Window.print() }
}

fn download() {
  if desk.is_held_back() { return }
  desk.lock()
  text = spreadsheet.of_plan(desk.saved, desk.plan, desk.summaries, desk.unplaced)
  Files.download(File([text], "walking-packets.csv"))
}
