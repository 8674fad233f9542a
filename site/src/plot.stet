// The draft's map. It's drawn as a town is in play, with a button over each spot and street.
import ./cars
import ./cells { Cell }
import ./geometry { Point, block, center, strokes }
import ./grid { Heading, Spot }
import ./scenery { Scenery }
import ./terrain { Terrain }
import ./wording
import ./workshop

const top_left = Cell.spot(Spot { x: 0, y: 0 })

table heading_of(key: Str) -> Heading? {
  "ArrowUp"    => :north
  "ArrowRight" => :east
  "ArrowDown"  => :south
  "ArrowLeft"  => :west
  else         => none
}

// The pointer that's down, and where on the map it last was. The first street that it passes over
// decides whether it opens streets or closes them.
data Stroke { pointer: Int, point: Point, opens: Bool? = none }

pub view Plot() {
  var stroke: Stroke? = none

  // The browser sends a click at the end of some drags, which mustn't count as well.
  var has_dragged = false

  // The Tab key stops at one button, and the arrow keys go on from there.
  var last_focused = top_left
  live cursor = if @last_focused.is_in(workshop.layout) { @last_focused } else { top_left }
  live town = workshop.layout.town()
  live corner = geometry.extent(@town)

  fn on_map(event: PointerEvent) -> Point {
    Point { x: event.x * @corner.x / event.width, y: event.y * @corner.y / event.height }
  }

  fn begin(point: Point, event: PointerEvent) {
    if event.button != 0 or @stroke is not none { return }
    @has_dragged = false
    if workshop.tool == :street { @stroke = Stroke { pointer: event.id, point } }
  }

  fn extend(event: PointerEvent) {
    last = @stroke else return
    if last.pointer != event.id { return }
    point = on_map(event)
    var opens = last.opens
    for street in cells.streets_along(workshop.layout, last.point, point) {
      if opens is none { workshop.begin_drag() }
      mode = opens else (not workshop.layout.parts.streets.has(street))
      workshop.drag_over(street, mode)
      opens = mode
      @has_dragged = true
    }

    @stroke = Stroke { ..last, point, opens }
  }

  fn end(event: PointerEvent) {
    if @stroke?.pointer != event.id { return }
    @stroke = none
    workshop.end_edit()
  }

  fn choose(cell: Cell) {
    if not @has_dragged { workshop.use_tool(cell) }
    @has_dragged = false
  }

  fn press_key(event: KeyEvent) {
    if @stroke is none { @has_dragged = false }
    heading = heading_of(event.key) else return
    if event.alt or event.ctrl or event.meta { return }
    event.prevent_default()
    next = @cursor.next(heading)
    if next.is_in(workshop.layout) { Window.focus(id_of(next)) }
  }

  <div
    class="plot with-{workshop.tool.name}"
    role="application"
    aria-label="Map of the draft. The arrow keys move, and Enter uses the tool."
    style.--shape="{@corner.x / @corner.y}"
    on.keydown={press_key(event)}
    on.pointermove={extend(event)}
    on.pointerup={end(event)}
    on.pointercancel={end(event)}
  >
    // A press lands on a button, or else on the drawing. Having both pointer handlers makes either
    // follow a drag, even off the map.
    <svg
      viewBox="0 0 {@corner.svg()}"
      aria-hidden="true"
      on.pointerdown={begin(on_map(event), event)}
      on.pointermove={}
    >
      <Terrain town={@town}/>
      <g class="faint"><Scenery town={@town} seed={0}/></g>
      <Guides/>
      if @town.has_picnic() {
        <cars.Bays town={@town} count={workshop.layout.parts.cars.size}/>
      }
      <cars.Waiting town={@town} cars={workshop.layout.cars()}/>
    </svg>
    for cell in cells.all(workshop.layout) key wording.cell_name(cell) {
      <button
        id={id_of(cell)}
        class="plain"
        class.spot={cell is :spot(_)}
        aria-label={wording.cell_label(workshop.layout, cell)}
        tabindex={if cell == @cursor { 0 } else { -1 }}
        style.left="{100.0 * cell.middle().x / @corner.x}%"
        style.top="{100.0 * cell.middle().y / @corner.y}%"
        style.width="{100.0 * block / @corner.x}%"
        on.focus={@last_focused = cell}
        on.click={choose(cell)}
        on.pointerdown={begin(on_button(cell, event), event)}
        on.pointermove={}
      ></button>
    }
  </div>
}

// Where on the map an event is that's measured from a cell's own button, which is a block across.
fn on_button(cell: Cell, event: PointerEvent) -> Point {
  (dx, dy) = (event.x / event.width - 0.5, event.y / event.height - 0.5)
  cell.middle().plus(Point { x: dx * block, y: dy * block })
}

fn id_of(cell: Cell) -> HtmlName { "cell-{wording.cell_name(cell)}" }

// Letters the columns, numbers the rows, and marks out where streets could go.
view Guides() {
  live parts = workshop.layout.parts
  live closed = cells.all(workshop.layout).filter_map(cell => {
    :street(street) = cell else return none
    if @parts.streets.has(street) or @parts.is_under_water(street) { return none }
    (cell.middle().toward(street.heading(), -22.0), cell.middle().toward(street.heading(), 22.0))
  })

  <path class="closed" d={strokes(@closed)}/>
  for spot in workshop.layout.town().spots() key spot {
    (point, name) = (center(spot), wording.cell_name(:spot(spot)))
    if @parts.picnic != some(spot) { <circle class="peg" cx={point.x} cy={point.y} r="4.5"/> }
    if spot.y == 0 {
      <text class="column" x={point.x} y="20">{name[..1]}</text>
    }
    if spot.x == 0 { <text class="line" x="20" y={point.y}>{name[1..]}</text> }
  }
}
