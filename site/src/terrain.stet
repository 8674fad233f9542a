// Draws the parts of a town that never move: its lake, its streets and the picnic.
import ./geometry { Point, block, center, strokes }
import ./grid { Heading, Spot, Street }
import ./landscape { is_open_water }
import ./town { Town }

pub view Terrain(town: Town) {
  corner = geometry.extent(town)

  <rect class="grass" width={corner.x} height={corner.y}/>
  <Lake town={town}/>
  <Streets town={town}/>
  if town.has_picnic() { <Picnic at={center(town.picnic)}/> }
}

view Lake(town: Town) {
  shape = lake_shape(town)

  <path class="shore" d={shape}/>
  <path class="shallows" d={shape}/>
  <path class="water" d={shape}/>
}

// The lake is drawn as a very thick line that joins its spots, and runs off the edge of the map.
fn lake_shape(town: Town) -> Text {
  var pairs = List<(Point, Point)>()
  for spot in town.lake {
    here = center(spot)
    pairs.push((here, here))
    ways = Heading.all.filter(way => is_open_water(town, spot.next(way)))
    for way in ways {
      pairs.push((here, center(spot.next(way))))

      // Without these diagonals, open water would have an island between every four spots.
      side = way.after(:right)
      across = spot.next(way).next(side)
      if ways.has(side) and is_open_water(town, across) { pairs.push((here, center(across))) }
    }
  }

  strokes(pairs)
}

view Streets(town: Town) {
  streets = town.streets.keys()
  roads = streets.filter(street => not is_slipway(town, street))
  outline = strokes(roads.map(road => (center(road.from), center(road.to()))))
  dead_ends = town.junctions().filter(spot => town.is_dead_end(spot))

  <path class="curb" d={outline}/>
  for i, spot in town.junctions() key i {
    <circle
      class="curb"
      cx={center(spot).x}
      cy={center(spot).y}
      r={if dead_ends.has(spot) { 33 } else { 23 }}
    />
  }
  for i, street in streets.filter(it => is_slipway(town, it)) key i {
    <Slipway town={town} street={street}/>
  }
  <path class="road" d={outline}/>
  <path class="center-line" d={strokes(roads.map(road => center_line(road)))}/>
  for i, spot in town.junctions() key i {
    <g transform="translate({center(spot).svg()})">
      <circle class="tarmac" r={if dead_ends.has(spot) { 29 } else { 19 }}/>
      if dead_ends.has(spot) { <circle class="turning-circle" r="19"/> }
      <circle class="junction" r="4.5"/>
    </g>
  }
}

fn is_slipway(town: Town, street: Street) -> Bool {
  town.lake.has(street.from) or town.lake.has(street.to())
}

fn center_line(road: Street) -> (Point, Point) {
  start = center(road.from)
  (start.toward(road.heading(), 30.0), start.toward(road.heading(), block - 30.0))
}

// It's drawn running north from its junction, and then turned to face the water.
view Slipway(town: Town, street: Street) {
  (top, way) = if town.lake.has(street.to()) {
    (street.from, street.heading())
  } else {
    (street.to(), street.heading().reversed())
  }

  <g class="slipway" transform="translate({center(top).svg()}) rotate({geometry.angle_of(way)})">
    <rect class="planks" x="-17" y="-68" width="34" height="60" rx="2"/>
    <path class="gaps" d="M-17 -32h34m-34 -8h34m-34 -8h34m-34 -8h34"/>
    <path class="warning-stripe" d="M-17 -65h34"/>
    <path class="curb ramp" d="M0 0v-26"/>
    <rect class="tarmac" x="-19" y="-26" width="38" height="26"/>
  </g>
}

view Picnic(at: Point) {
  <g class="picnic" transform="translate({at.svg()})">
    <circle class="lawn" r="57"/>
    <g transform="rotate(-9)">
      <rect class="blanket" x="-21" y="-21" width="42" height="42" rx="2"/>
      <path class="gingham" d="M-18 -21v42m12 0v-42m12 0v42m12 0v-42"/>
      <path class="gingham" d="M-21 -18h42m0 12h-42m0 12h42m0 12h-42"/>
      <rect class="hamper" x="-14" y="-13" width="17" height="12" rx="3"/>
      <path class="handle" d="M-5.5 -14v14"/>
      <circle class="plate" cx="8" cy="9" r="7"/>
      <circle class="pie" cx="8" cy="9" r="4.5"/>
      <circle class="plate" cx="-9" cy="10" r="4"/>
    </g>
  </g>
}
