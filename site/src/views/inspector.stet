// Describes what's picked on the map, and offers to move a block to another volunteer.
import ../desk
import ../rules/block { BlockId }
import ../rules/effort { Tally, duration }
import ./colors
import ./selection

pub view Inspector() {
  <div class="row inspector" role="status" tabindex="-1">
    if selection.block is some(block) {
      <BlockDetails block={block}/>
    } else if selection.packet is some(index) {
      summary = desk.summaries[index]
      <p>
        <b>"Packet {summary.number()}"</b>
        " walks {summary.streets.join(", ")}: {summary.tally.in_words()}."
      </p>
    } else {
      taker = if desk.limit is none { "volunteer" } else { "packet" }
      <p class="muted">"Click a block to see its walk, or to give it to another {taker}."</p>
    }
  </div>
}

view BlockDetails(block: BlockId) {
  live takers = desk.summaries.filter(summary => desk.can_hand_over(block, summary.index))

  <p>
    <b>{desk.town.blocks[block].label()}</b>
    ": {Tally.from_doors(desk.survey.doors[block]).in_words()}, {duration(desk.survey.seconds[block])}"
  </p>
  <div class="row end offers">
    if not desk.survey.has_doors(block) {
      "There's nothing to leaflet here."
    } else if selection.packet is none {
      "No territory can reach it."
    } else if @takers.is_empty() {
      "It can't move, since each territory has to stay in one piece."
    } else {
      "Give it to"
      for taker in @takers {
        <button
          class="small"
          aria-label="Give it to packet {taker.number()}"
          on.click={desk.hand_over(block, taker.index)}
        >
          <span class="packet-number" style.--packet={colors.of_packet(taker.index)}>
            "{taker.number()}"
          </span>
          {desk.saved.who(taker.volunteer)}
        </button>
      }
    }
  </div>
}
