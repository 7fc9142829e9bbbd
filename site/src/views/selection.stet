// What's picked out on the map.
import ../desk
import ../rules/block { Block, BlockId }
import ../rules/report

// A block is held by name, since its position changes if another tab edits the junctions.
pub type Choice = packet(Size) | block(Block)

var choice: Choice? = none

pub live block: BlockId? = if @choice is some(:block(named)) {
  desk.town.blocks.find(named)
} else {
  none
}

pub live packet: Size? = match @choice {
  some(:packet(index)) if index < desk.plan.packets.size => index
  else => if @block is some(id) { report.owner_of(desk.plan, id) } else { none }
}

pub fn toggle(picked: Choice) {
  @choice = if @choice == picked { none } else { picked }
}

pub fn clear() { @choice = none }
