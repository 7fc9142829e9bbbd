// The first stage, where the three lists are pasted.
import icons { Icon }
import uploads
import extra/code_view
import widgets/toasts
import ../desk
import ../rules/line { with_line_feeds }
import ../rules/problems { Problem }
import ./corrections { CorrectionList }

const max_problems_shown = 8

pub view Lists() {
  live barriers = desk.town.junctions.count(junction => junction.has_barrier())

  <header class="stage-heading">
    <hgroup>
      <h2>"Paste your lists"</h2>
      <p>"Any order will do. They're saved in this browser, and never leave it."</p>
    </hgroup>
    <button on.click={desk.load_example()}>"Load the example"</button>
    <button on.click={desk.start_afresh()}>"Clear all"</button>
  </header>
  <div class="pasted-lists">
    <PastedList
      label="Addresses"
      text={desk.saved.addresses}
      example={"12 Oak St\n14 Oak Street, Apt 3B\n120 Elm Ave Apts 1-24"}
      summary={desk.listed.entries.size.with_noun("door", "doors")}
      problems={desk.address_problems}
      on.write={desk.change(it => it.addresses = copy value)}
    >
      "One to a line, as in " <code>"14 Oak St Apt 3B"</code> ". For a whole building, write "
      <code>"14 Oak St Apts 1-24"</code> "."
    </PastedList>
    <PastedList
      label="Junctions"
      text={desk.saved.streets}
      example={
        "0 Oak St, 100 Oak St, 100 Elm Ave\nRailway: 100 Oak St | 200 Oak St\n200 Oak St, 1-48 Mill Ln"
      }
      summary="{desk.town.blocks.size.with_noun("block", "blocks")}, {@barriers.with_noun("barrier", "barriers")}"
      problems={desk.street_problems}
      on.write={desk.change(it => it.streets = copy value)}
    >
      "A line for each corner, with the blocks that meet there. " <code>"100 Oak St"</code>
      " is numbers 100 to 199. Put a " <code>"|"</code> " where a barrier runs between them."
    </PastedList>
    <PastedList
      label="Do not leaflet"
      text={desk.saved.exclusions}
      example="12 Oak St (dog)"
      summary={desk.excluded.doors().size.with_noun("address", "addresses")}
      problems={desk.exclusion_problems}
      on.write={desk.change(it => it.exclusions = copy value)}
    >
      "These go on no sheet. An address with no apartment keeps its whole building out."
    </PastedList>
  </div>
  <CorrectionList/>
}

view PastedList(
  label: Str,
  text: Str,
  example: Str,
  summary: Str,
  problems: [Problem],
  on.write: Text,
  children: view(),
) {
  // The code field needs a var of its own, which follows the saved text.
  var draft = with_line_feeds(text)

  task follow_saved_text {
    restart on text

    @draft = with_line_feeds(text)
  }

  action open(files: List<File>) {
    queue if running

    file = files.first() else return
    if await Files.read_text(file) is some(contents) {
      await on.write(if @draft.is_blank() { contents } else { "{@draft}\n{contents}" })
    } else {
      toasts.show("That file isn't plain text. Save it as CSV or text, in UTF-8.", kind: :error)
    }
  }

  <section class="card pasted-list">
    <header class="row">
      <h3>{label}</h3>
      <span class="badge">{summary}</span>
      <uploads.FileButton
        class="ghost small end"
        aria-label="Add a file to {label}"
        accept=".txt,.csv,.tsv"
        multiple={false}
        on.files={open(value)}
      >
        <Icon name={icons.file_plus}/>"Add a file"
      </uploads.FileButton>
    </header>
    <p class="muted">children()</p>
    <code_view.CodeField
      aria-label={label}
      placeholder={example}
      value={edit @draft}
      marks={problems.map(it => code_view.Mark {
        line: it.line.number,
        start: 0,
        end: it.line.text.size,
      })}
      on.input={on.write(@draft)}
    />
    <Problems problems={problems}/>
  </section>
}

view Problems(problems: [Problem]) {
  <ul class="problems">
    for at, problem in problems[..min(problems.size, max_problems_shown)] key at {
      <li>
        <b>"Line {problem.line.number}: {problem.line.text}"</b> " "
        <span>"{problem.message}."</span>
      </li>
    }
    if problems.size > max_problems_shown {
      <li>"…and {problems.size - max_problems_shown} more, which are marked above."</li>
    }
  </ul>
}
