// The last stage, where the sheets are checked and printed.
import browser
import icons { Icon }
import ../desk
import ../rules/report { Summary }
import ../rules/spreadsheet
import ./handout { Handout }
import ./held_back { HeldBack }
import ./sheet { Sheet }
import ./unplaced { UnplacedList }

pub view Sheets() {
  // The option for the one packet or volunteer to show, or none for all of them.
  var only: Text? = none
  live walked = desk.summaries.filter(summary => summary.doors > 0)
  live walkers = desk.workloads.filter(workload => workload.doors() > 0)

  // The browser's own Print command locks the territories too.
  task lock_when_printed {
    loop {
      await Window.wait_for(["beforeprint"])
      if not desk.is_held_back() { desk.lock() }
    }
  }

  <header class="stage-heading">
    <hgroup>
      <h2>"Print the sheets"</h2>
      <p>
        "Printing or downloading locks the territories, so a late change won't reshuffle everyone."
      </p>
    </hgroup>
    <label>
      "Campaign"
      <input value={desk.saved.title} on.input={desk.change(it => it.title = copy value)}/>
    </label>
    <label>
      "Show"
      <select value={edit @only}>
        <option value="">"All packets"</option>
        if desk.limit is not none {
          for walker in @walkers {
            <option value={volunteer_option(walker.volunteer)}>
              {desk.saved.who(walker.volunteer)}
            </option>
          }
        }
        for summary in @walked {
          <option value={packet_option(summary)}>"Packet {summary.number()}"</option>
        }
      </select>
    </label>
    <button disabled={desk.is_held_back()} on.click={download()}>
      <Icon name={icons.download}/>"Download all as CSV"
    </button>
    <button
      class="primary"
      disabled={not @walked.any(summary => is_shown(summary, @only)) or desk.is_held_back()}
      on.click={print()}
    >
      <Icon name={icons.printer}/>"Print"
    </button>
  </header>
  if desk.is_held_back() {
    <HeldBack/>
    return
  }
  if @walked.is_empty() {
    <p class="card empty">"There are no sheets yet. Start by pasting your lists."</p>
  }
  <div class="papers">
    if @only is none and desk.limit is not none and not @walkers.is_empty() {
      <Handout walkers={@walkers}/>
    }
    for walker in @walkers {
      walks = walker.walks()
      for at, summary in walks {
        if not is_shown(summary, @only) { continue }
        packet = desk.plan.packets.get(summary.index) else continue
        <Sheet summary={summary} packet={packet} walk={at + 1} walks={walks.size}/>
      }
    }
    if @only is none and not desk.unplaced.is_empty() {
      <article class="paper light">
        <h3>"Unplaced"</h3>
        <p class="muted">"These addresses are in no packet."</p>
        <UnplacedList/>
      </article>
    }
  </div>
}

fn packet_option(summary: Summary) -> Text { "{summary.number()}" }

fn volunteer_option(volunteer: Size) -> Text { "volunteer-{volunteer + 1}" }

fn is_shown(summary: Summary, only: Text?) -> Bool {
  only is none or only == packet_option(summary) or only == volunteer_option(summary.volunteer)
}

fn print() {
  if not desk.is_held_back() { Window.print() }
}

fn download() {
  if desk.is_held_back() { return }
  desk.lock()
  text = spreadsheet.of_plan(desk.saved, desk.plan, desk.summaries, desk.unplaced)
  Files.download(File([text], "walking-packets.csv"))
}
