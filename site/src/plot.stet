// The draft's map. It's drawn as a town is in play, with a button over each spot and street.
import ./cars
import ./cells { Cell }
import ./geometry { block, center, strokes }
import ./grid { Heading, Spot }
import ./scenery { Scenery }
import ./terrain { Terrain }
import ./wording
import ./workshop

const top_left = Cell.spot(Spot { x: 0, y: 0 })

table heading_of(key: Str) -> Heading? {
  "ArrowUp"    => :north
  "ArrowRight" => :east
  "ArrowDown"  => :south
  "ArrowLeft"  => :west
  else         => none
}

pub view Plot() {
  // The Tab key stops at one button, and the arrow keys go on from there.
  var last_focused = top_left
  live cursor = if @last_focused.is_in(workshop.layout) { @last_focused } else { top_left }
  live town = workshop.layout.town()
  live corner = geometry.extent(@town)

  fn move_cursor(event: KeyEvent) {
    heading = heading_of(event.key) else return
    if event.alt or event.ctrl or event.meta { return }
    event.prevent_default()
    next = @cursor.next(heading)
    if next.is_in(workshop.layout) { Window.focus(id_of(next)) }
  }

  <div
    class="plot with-{workshop.tool.name}"
    role="application"
    aria-label="Map of the draft. The arrow keys move, and Enter uses the tool."
    style.--shape="{@corner.x / @corner.y}"
    on.keydown={move_cursor(event)}
  >
    <svg viewBox="0 0 {@corner.svg()}" aria-hidden="true">
      <Terrain town={@town}/>
      <g class="faint"><Scenery town={@town} seed={0}/></g>
      <Guides/>
      if workshop.layout.parts.picnic is not none {
        <cars.Bays town={@town} count={workshop.layout.parts.cars.size}/>
      }
      <cars.Waiting town={@town} cars={workshop.layout.cars()}/>
    </svg>
    for cell in cells.all(workshop.layout) key wording.cell_name(cell) {
      <button
        id={id_of(cell)}
        class="plain"
        class.spot={cell is :spot(_)}
        aria-label={wording.cell_label(workshop.layout, cell)}
        tabindex={if cell == @cursor { 0 } else { -1 }}
        style.left="{100.0 * cell.middle().x / @corner.x}%"
        style.top="{100.0 * cell.middle().y / @corner.y}%"
        style.width="{100.0 * block / @corner.x}%"
        on.focus={@last_focused = cell}
        on.click={workshop.use_tool(cell)}
      ></button>
    }
  </div>
}

fn id_of(cell: Cell) -> HtmlName { "cell-{wording.cell_name(cell)}" }

// Letters the columns, numbers the rows, and marks out where streets could go.
view Guides() {
  live parts = workshop.layout.parts
  live closed = cells.all(workshop.layout).filter_map(cell => {
    :street(street) = cell else return none
    if @parts.streets.has(street) or @parts.is_under_water(street) { return none }
    (cell.middle().toward(street.heading(), -22.0), cell.middle().toward(street.heading(), 22.0))
  })

  <path class="closed" d={strokes(@closed)}/>
  for spot in workshop.layout.town().spots() key spot {
    (point, name) = (center(spot), wording.cell_name(:spot(spot)))
    if @parts.picnic != some(spot) { <circle class="peg" cx={point.x} cy={point.y} r="4.5"/> }
    if spot.y == 0 {
      <text class="column" x={point.x} y="20">{name[..1]}</text>
    }
    if spot.x == 0 { <text class="line" x="20" y={point.y}>{name[1..]}</text> }
  }
}
