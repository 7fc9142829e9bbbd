// The stage where the town is shared out among the volunteers.
import icons { Icon }
import widgets/toasts
import ../desk
import ../rules/effort { duration }
import ../rules/growth
import ../rules/limit
import ../rules/volunteers { Volunteers }
import ./roster { Roster }
import ./selection
import ./town_map { TownMap }
import ./unknown_streets { UnknownStreets }
import ./unplaced { UnplacedList }
import ./workloads { Workloads }

pub view Territories() {
  <header class="stage-heading">
    <Totals/>
    <SplitControls/>
  </header>
  if desk.summaries.is_empty() {
    <p class="card empty">
      "There's nothing to share out yet. Under Lists, paste some addresses and the junctions of their streets."
    </p>
  } else {
    <Advice/>
    <div class="board" on.keydown.escape={selection.clear()}>
      <TownMap/>
      if desk.limit is none { <Roster/> } else { <Workloads/> }
    </div>
  }
  if not desk.unplaced.is_empty() {
    <section class="card stack">
      <h3>"Unplaced"</h3>
      <UnknownStreets/>
      <UnplacedList/>
    </section>
  }
}

view SplitControls() {
  fn set_volunteers(count: Volunteers) {
    if desk.dropped_by(count) is some(volunteer) {
      who = desk.saved.who(volunteer)
      toasts.show("{who} has a locked packet. Give it to another volunteer first.", kind: :error)
    }

    desk.set_volunteers(count)
  }

  <label class="setting">
    "Volunteers"
    <input
      type="number"
      min="1"
      max="99"
      disabled={desk.is_locked and desk.limit is none}
      value={desk.saved.volunteers}
      on.change={set_volunteers(value)}
    />
  </label>
  <LimitField/>
  <button disabled={desk.is_locked} on.click={desk.change(it => it.seed = it.seed +% 1)}>
    <Icon name={icons.shuffle}/>"Try another split"
  </button>
  <button
    data-tip="Locked territories stay put when the lists change"
    disabled={desk.summaries.is_empty()}
    on.click={if desk.is_locked { desk.unlock() } else { desk.lock() }}
  >
    <Icon name={if desk.is_locked { icons.lock } else { icons.lock_open }}/>
    if desk.is_locked { "Unlock" } else { "Lock" }
  </button>
}

view LimitField() {
  fn enter(text: Str) {
    minutes = limit.read(text)
    if minutes is none and not text.is_blank() {
      toasts.show(
        "Give the walk limit in whole minutes, from 5 to 600, or leave it empty.",
        kind: :error,
      )
    } else {
      desk.set_limit(minutes)
    }
  }

  <label class="setting">
    "Walk limit"
    <span class="input">
      <input
        inputmode="numeric"
        aria-label="Walk limit"
        placeholder="None"
        disabled={desk.is_locked}
        value={if desk.limit is some(minutes) { "{minutes}" } else { "" }}
        on.change={enter(value)}
      />
      <span>"minutes"</span>
    </span>
  </label>
}

view Totals() {
  live times = desk.summaries.map(summary => summary.seconds)

  <dl class="totals">
    <div>
      <dt>"Doors in packets"</dt>
      <dd>{desk.summaries.sum(summary => summary.doors).with_commas()}</dd>
    </div>
    <div><dt>"Unplaced"</dt><dd>{desk.unplaced.size.with_commas()}</dd></div>
    <div><dt>"Excluded"</dt><dd>{desk.excluded_count.with_commas()}</dd></div>
    <div><dt>"Shortest walk"</dt><dd>{duration(@times.min() else 0)}</dd></div>
    <div><dt>"Longest walk"</dt><dd>{duration(@times.max() else 0)}</dd></div>
    if desk.limit is not none {
      <div><dt>"Packets"</dt><dd>{desk.summaries.size.with_commas()}</dd></div>
    }
  </dl>
}

// Explains a split that the town itself has made uneven.
view Advice() {
  live spare = desk.saved.volunteers - desk.workloads.count(workload => workload.doors() > 0)
  live districts = growth.districts(desk.survey).size

  if @spare > 0 {
    <p class="alert advice">
      "{@spare.with_noun("volunteer has", "volunteers have")} no doors, "
      if desk.is_locked {
        "and the territories are locked."
      } else {
        "since a block is never shared."
      }
    </p>
  }
  if desk.limit is none and @districts > 1 {
    <p class="alert advice">
      "The doors are in {@districts} areas with no way between them, so each area needs its own volunteers."
    </p>
  }
}
