// The stage that groups the doors by block and side, and sets how long each kind takes.
import fields
import extra/data_table { column }
import ../desk
import ../rules/block { BlockId }
import ../rules/effort { Seconds, Tally, duration }
import ../rules/survey { Survey }

data Row {
  block: Text,
  odd: Int,
  even: Int,
  houses: Int,
  buildings: Int,
  apartments: Int,
  seconds: Int,
}

Row is fields.Fields

const columns = [
  column("block", "Block"),
  column("odd", "Odd side", numeric: true, searchable: false),
  column("even", "Even side", numeric: true, searchable: false),
  column("houses", "Houses", numeric: true, searchable: false),
  column("buildings", "Buildings", numeric: true, searchable: false),
  column("apartments", "Apartments", numeric: true, searchable: false),
  column("seconds", "Time", numeric: true, searchable: false),
]

fn row_of(survey: Survey, block: BlockId) -> Row {
  doors = survey.doors[block]
  tally = Tally.from_doors(doors)
  Row {
    block: survey.town.blocks[block].label(),
    odd: doors.count(door => door.building.side() == :odd),
    even: doors.count(door => door.building.side() == :even),
    houses: tally.houses,
    buildings: tally.buildings,
    apartments: tally.apartments,
    seconds: survey.seconds[block],
  }
}

pub view Effort() {
  live rows = List.filled_by(desk.town.blocks.size, block => row_of(desk.survey, block))
  live table = data_table.table(@rows, row => row.block, columns, default_sort: "-seconds")

  <header class="stage-heading">
    <hgroup>
      <h2>"Estimate the effort"</h2>
      <p>"Territories are balanced by time, not by doors. Set these to suit your town."</p>
    </hgroup>
  </header>
  <div class="card columns" style.--column-width="9rem">
    <PaceField
      label="Each house"
      seconds={desk.pace.house}
      on.set={desk.change(it => it.pace.house = value)}
    />
    <PaceField
      label="Getting into a building"
      seconds={desk.pace.building}
      on.set={desk.change(it => it.pace.building = value)}
    />
    <PaceField
      label="Each apartment"
      seconds={desk.pace.apartment}
      on.set={desk.change(it => it.pace.apartment = value)}
    />
    <PaceField
      label="Walking a block side"
      seconds={desk.pace.side}
      on.set={desk.change(it => it.pace.side = value)}
    />
  </div>
  <div class="card">
    <data_table.DataTable table={@table} label="Blocks">
      view cell(row, field) {
        if field == "seconds" { {duration(row.seconds)} } else { {@table.cell_text(row, field)} }
      }
    </data_table.DataTable>
  </div>
}

view PaceField(label: Str, seconds: Seconds, on.set: Seconds) {
  <label>
    {label}
    <span class="input">
      <input
        type="number"
        min="1"
        max="3600"
        aria-label="{label}, in seconds"
        value={seconds}
        on.change={on.set(value)}
      />
      <span>"seconds"</span>
    </span>
  </label>
}
