// The draft's map. It's drawn as a town is in play, with a button over each spot and street.
import ./cars
import ./cells { Cell }
import ./geometry { block, center, strokes }
import ./grid { Heading, Spot }
import ./scenery { Scenery }
import ./stroke { Stroke, on_map }
import ./terrain { Terrain }
import ./wording
import ./workshop

const top_left = Cell.spot(Spot { x: 0, y: 0 })

table heading_of(key: Str) -> Heading? {
  "ArrowUp"    => :north
  "ArrowRight" => :east
  "ArrowDown"  => :south
  "ArrowLeft"  => :west
  else         => none
}

// What the latest press on the map has come to. One with the street tool is `undecided` until it
// passes over a street, which decides whether the whole drag opens streets or closes them.
type Press = tap | undecided | drag(opens: Bool)

pub view Plot() {
  var stroke = Stroke()
  var press = Press.tap

  // The Tab key stops at one button, and the arrow keys go on from there.
  var last_focused = top_left
  live cursor = if @last_focused.is_in(workshop.layout) { @last_focused } else { top_left }
  live town = workshop.layout.town()
  live corner = geometry.extent(@town)

  fn begin(event: PointerEvent) {
    if not @stroke.begin(event, on_map(event, @corner)) { return }
    @press = if workshop.tool == :street { :undecided } else { :tap }
  }

  fn extend(event: PointerEvent) {
    point = on_map(event, @corner)
    from = @stroke.extend(event, point) else return
    if @press == :tap { return }
    for street in cells.streets_along(workshop.layout, from, point) {
      if @press == :undecided {
        workshop.begin_drag()
        @press = :drag(not workshop.layout.parts.streets.has(street))
      }

      workshop.drag_over(street, @press == :drag(true))
    }
  }

  fn end(event: PointerEvent) {
    if @stroke.end(event) and @press != :tap { workshop.end_edit() }
  }

  // The browser sends a click at the end of some drags, which mustn't count as well. The click that
  // a key makes has a count of 0, and is no part of a drag that's over.
  fn choose(cell: Cell, event: PointerEvent) {
    is_part_of_drag = @press is :drag(_) and (@stroke.is_down() or event.click_count > 0)
    if not is_part_of_drag { workshop.use_tool(cell) }
  }

  fn press_key(event: KeyEvent) {
    heading = heading_of(event.key) else return
    if event.alt or event.ctrl or event.meta { return }
    event.prevent_default()
    next = @cursor.next(heading)
    if next.is_in(workshop.layout) { Window.focus(id_of(next)) }
  }

  <div
    class="plot map-frame with-{workshop.tool.name}"
    role="application"
    aria-label="Map of the draft. The arrow keys move, and Enter uses the tool."
    style.--shape="{@corner.x / @corner.y}"
    on.keydown={press_key(event)}
    on.pointermove={extend(event)}
    on.pointerup={end(event)}
    on.pointercancel={end(event)}
  >
    // An element with both on.pointerdown and on.pointermove follows a drag, even off the map, and
    // gets its click. That has to be the button or the drawing that was pressed. So they have an
    // empty pair, and the real pair is split between this box and the one around it.
    <div on.pointerdown={begin(event)}>
      <svg viewBox="0 0 {@corner.svg()}" aria-hidden="true" on.pointerdown={} on.pointermove={}>
        <Terrain town={@town}/>
        <g class="faint"><Scenery town={@town} seed={0}/></g>
        <Guides/>
        if @town.has_picnic() {
          <cars.Bays town={@town} count={workshop.layout.parts.cars.size}/>
        }
        <cars.Waiting town={@town} cars={workshop.layout.cars()}/>
      </svg>
      for cell in cells.all(workshop.layout) key wording.cell_name(cell) {
        <button
          id={id_of(cell)}
          class="plain"
          class.spot={cell is :spot(_)}
          aria-label={wording.cell_label(workshop.layout, cell)}
          tabindex={if cell == @cursor { 0 } else { -1 }}
          style.left="{100.0 * cell.middle().x / @corner.x}%"
          style.top="{100.0 * cell.middle().y / @corner.y}%"
          style.width="{100.0 * block / @corner.x}%"
          on.focus={@last_focused = cell}
          on.click={choose(cell, event)}
          on.pointerdown={}
          on.pointermove={}
        ></button>
      }
    </div>
  </div>
}

fn id_of(cell: Cell) -> HtmlName { "cell-{wording.cell_name(cell)}" }

// Letters the columns, numbers the rows, and marks out where streets could go.
view Guides() {
  live parts = workshop.layout.parts
  live closed = cells.all(workshop.layout).filter_map(cell => {
    :street(street) = cell else return none
    if @parts.streets.has(street) or @parts.is_under_water(street) { return none }
    (cell.middle().toward(street.heading(), -22.0), cell.middle().toward(street.heading(), 22.0))
  })

  <path class="closed" d={strokes(@closed)}/>
  for spot in workshop.layout.town().spots() key spot {
    (point, name) = (center(spot), wording.cell_name(:spot(spot)))
    if @parts.picnic != some(spot) { <circle class="peg" cx={point.x} cy={point.y} r="4.5"/> }
    if spot.y == 0 {
      <text class="column" x={point.x} y="20">{name[..1]}</text>
    }
    if spot.x == 0 { <text class="line" x="20" y={point.y}>{name[1..]}</text> }
  }
}
