// The town that's being built. Every control in the workshop changes it through the functions here.
import storage
import ./cells { Cell }
import ./draft { Draft }
import ./layout { Layout, Refusal, Start }
import ./spelling
import ./wording

pub table Tool | label: Str | help: Str {
  street | "Street" | "Choose a street to open or close it, or drag over several."
  lake | "Lake" | "Choose a spot to flood or drain it."
  picnic | "Picnic" | "Choose a spot for the picnic."
  car | "Car" | "Choose a street for a car, or a car to turn it round."
}

pub var tool = Tool.street

// Why the latest edit was refused, or what it removed.
pub var note = ""

live saved = storage.slot("draft", "", shows_notice: false)
pub live draft = spelling.read(@saved.value) else Draft { name: "", layout: Layout.empty() }
pub live layout = @draft.layout
pub live is_unsaved = @saved.has_failed

fn keep(next: Draft) {
  if next != @draft { @saved.set(spelling.write(next)) }
}

pub fn change(make_edit: fn(edit Layout) fails Refusal) {
  var next = copy @draft
  make_edit(edit next.layout) catch refusal {
    @note = wording.reason(refusal)
    return
  }

  @note = wording.losses(@layout, next.layout)
  keep(next)
}

pub fn pick(next: Tool) {
  @tool = next
  @note = ""
}

pub fn use_tool(cell: Cell) {
  parts = copy @layout.parts
  match (@tool, cell) {
    (:street, :street(street)) if parts.streets.has(street) => change(it => it.close_street(street))
    (:street, :street(street)) => change(it => it.open_street(street))
    (:lake, :spot(spot)) if parts.lake.has(spot) => change(it => it.drain(spot))
    (:lake, :spot(spot)) => change(it => it.flood(spot))
    (:picnic, :spot(spot)) => change(it => it.place_picnic(spot))
    (:car, :street(street)) if @layout.car_on(street) is some(index) =>
      change(it => it.turn_car(index))
    (:car, :street(street)) => change(it => it.place_car(Start { street }))

    // A car is drawn partly over the spot that it faces, and in a dead end it's right on it.
    (:car, :spot(spot)) if parts.cars.filter(car => car.ahead() == spot) is [only] =>
      use_tool(:street(only.street))
    else => @note = @tool.help
  }
}
