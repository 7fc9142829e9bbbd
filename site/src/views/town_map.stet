// The whole town, with each block in the color of its packet.
import extra/zoomable { Zoomable }
import ../desk
import ../map/drawing
import ../map/framing { Framing, name_size }
import ../rules/block { BlockId }
import ../rules/plan { Packet }
import ../rules/report
import ./colors
import ./inspector { Inspector }
import ./selection

pub view TownMap() {
  live every_block = List.filled_by(desk.roads.size, block => BlockId(block))
  live frame = Framing(desk.town, desk.roads, @every_block, [], 32.0).frame

  <figure class="card town-map">
    <Inspector/>
    <div class="frame">
      <Zoomable label="Map of the territories" fills={true}>
        <svg viewBox={drawing.view_box(@frame)} role="group" aria-label="Blocks">
          <path class="ground" d={desk.roads.map(road => drawing.path(road.points)).join("")}/>
          for block in 0..desk.roads.size { <BlockShape block={block}/> }
          for block in 0..desk.roads.size { <StreetName block={block}/> }
          <Barriers shown={desk.barriers}/>
          if selection.packet is some(index) { <Route packet={desk.plan.packets[index]}/> }
          for index in 0..desk.plan.packets.size { <Badge index={index}/> }
        </svg>
      </Zoomable>
    </div>
    <figcaption class="muted">
      <span class="key house">"House"</span>
      <span class="key apartments">"Apartments"</span>
      <span class="key bar">"Barrier"</span>
      <span>"A diagram of your junctions, not to scale."</span>
    </figcaption>
  </figure>
}

view BlockShape(block: BlockId) {
  live owner = report.owner_of(desk.plan, block)
  live territory: List<BlockId> = if @owner is some(index) {
    desk.plan.packets[index].blocks
  } else {
    []
  }

  fn pick() { selection.toggle(:block(desk.town.blocks[block])) }

  <g
    class="block"
    class.faded={selection.packet is not none and selection.packet != @owner}
    role="button"
    tabindex="0"
    aria-pressed={selection.block == block}
    on.click={pick()}
    on.keydown.enter={pick()}
    on.keydown.space.prevent={pick()}
    aria-label={desk.town.blocks[block].label()}
    style.--packet={@owner.map(index => colors.of_packet(index))}
  >
    <path class="halo" d={drawing.path(desk.roads[block].between(0.18, 0.82))}/>
    <path class="buildings" d={drawing.buildings(desk.roads[block], desk.survey.doors[block])}/>
    <path class="road" d={drawing.painted(desk.town, desk.roads[block], block, @territory)}/>
  </g>
}

view StreetName(block: BlockId) {
  middle = desk.roads[block].at(0.5)

  <text
    class="street-name"
    font-size="{name_size}"
    transform="translate({middle.x} {middle.y}) rotate({desk.roads[block].label_angle()})"
  >
    {desk.town.blocks[block].street}
  </text>
}

view Barriers(shown: [drawing.Barrier]) {
  for at, barrier in shown key at {
    <g class="barrier">
      <title>{barrier.name}</title>
      <path d={drawing.path(barrier.across)}/>
      <path class="stripes" d={drawing.path(barrier.across)}/>
    </g>
  }
}

view Badge(index: Size) {
  // Under a limit, several packets often want the same corner, so their numbers stand back from it.
  inset = if desk.limit is none { 0.12 } else { 0.16 }
  place = drawing.badge_place(desk.roads, desk.plan.packets[index].blocks, inset) else return

  <g
    class="marker"
    class.crowded={index >= 99}
    style.--packet={colors.of_packet(index)}
    transform="translate({place.x} {place.y})"
  >
    <circle r="11"/>
    <text>"{index + 1}"</text>
  </g>
}

// One territory, for its sheet, with a number beside each leg of the walk.
pub view PacketMap(packet: Packet) {
  own_roads = packet.blocks.map(block => desk.roads[block])
  nearby = packet.blocks
    .flat_map(block => desk.town.corners.along[block])
    .flat_map(corner => desk.town.corners.blocks[corner])
  shown = Framing(desk.town, desk.roads, packet.blocks, nearby, 34.0)

  <svg
    class="packet-map"
    viewBox={drawing.view_box(shown.frame)}
    role="img"
    aria-label="Map of the walk"
  >
    <path class="nearby" d={nearby.map(block => drawing.path(desk.roads[block].points)).join("")}/>
    <path class="ground" d={own_roads.map(road => drawing.path(road.points)).join("")}/>
    for block in packet.blocks { <StreetName block={block}/> }
    <g class="faded">
      for block in shown.named_nearby { <StreetName block={block}/> }
    </g>
    <Barriers shown={desk.barriers.filter(barrier => nearby.has(barrier.block))}/>
    <Route packet={packet}/>
    for at, leg in packet.legs key at {
      place = desk.roads[leg.step.block].beside(leg.step.side, 0.45, 19.0)
      <g class="leg-marker" class.first={at == 0} transform="translate({place.x} {place.y})">
        <circle r="7"/>
        <text>"{at + 1}"</text>
      </g>
    }
  </svg>
}

view Route(packet: Packet) {
  steps = packet.legs.map(leg => leg.step)

  if steps.is_empty() { return }
  <path class="route" d={drawing.route(desk.town, desk.roads, steps)}/>
  <path class="arrows" d={drawing.arrows(desk.roads, steps)}/>
}
