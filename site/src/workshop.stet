// The town that's being built. Every control in the workshop changes it through the functions here.
import storage
import extra/undo { History }
import ./cells { Cell }
import ./draft { Draft, most_characters, name_from }
import ./grid { Street }
import ./layout { Layout, Refusal, Start }
import ./shelf
import ./spelling
import ./tour { Level }
import ./wording

pub table Tool | label: Str | help: Str {
  street       | "Street"   | "Choose a street to open or close it, or drag over several."
  lake         | "Lake"     | "Choose a spot to flood or drain it."
  picnic       | "Picnic"   | "Choose a spot for the picnic."
  car          | "Car"      | "Choose a street for a car, or a car to turn it round."
}

pub var tool = Tool.street

// Why the latest edit was refused, or what it removed.
pub var note = ""

live saved = storage.slot("draft", "", shows_notice: false, on.outside_change: forget_edits())
pub live draft = spelling.read(@saved.value) else Draft { name: "", layout: Layout.empty() }
pub live layout = @draft.layout
pub live is_unsaved = @saved.has_failed

var history = History<Draft>.new()

// The draft as it was before an edit that's still going on, such as a drag or some typing.
var before_edit: Draft? = none
live is_midway = @before_edit is some(before) and before != @draft

pub live can_undo = @is_midway or @history.can_undo()
pub live can_redo = not @is_midway and @history.can_redo()

fn keep(next: Draft) {
  if next != @draft { @saved.set(spelling.write(next)) }
}

// Makes a change that belongs to the edit that's going on, or else begins one.
fn extend_edit(next: Draft) {
  if @before_edit is none { @before_edit = @draft }
  keep(next)
}

pub fn end_edit() {
  if @before_edit is some(before) and @is_midway { @history.record(before) }
  @before_edit = none
}

fn make_whole_edit(next: Draft) {
  end_edit()
  extend_edit(next)
  end_edit()
}

// Another tab has changed the draft, and an undo here would erase its work.
fn forget_edits() {
  @history.clear()
  @before_edit = none
  @note = ""
}

pub fn undo() {
  end_edit()
  var next = copy @draft
  @history.undo(edit next)
  keep(next)
  @note = ""
}

pub fn redo() {
  end_edit()
  var next = copy @draft
  @history.redo(edit next)
  keep(next)
  @note = ""
}

pub fn rename(typed: Str) {
  name = name_from(typed)
  @note = if name == typed { "" } else { "A name can have up to {most_characters} characters." }
  extend_edit(Draft { ..@draft, name })
}

// Undo lasts only until a reload, so a copy could lose such a draft for good.
pub fn has_unkept_work() -> Bool {
  not @layout.parts.streets.is_empty() and not shelf.has(@layout)
}

pub fn copy_town(level: Level) {
  copied = Layout.copy_of(level.puzzle.town, level.puzzle.cars) else panic("it breaks a rule")
  make_whole_edit(Draft { name: name_from(level.name), layout: copied })
  @note = ""
}

pub fn change(make_edit: fn(edit Layout) fails Refusal) {
  var next = copy @draft
  make_edit(edit next.layout) catch refusal {
    @note = wording.reason(refusal)
    return
  }

  @note = wording.losses(@layout, next.layout)
  make_whole_edit(next)
}

// Opens or closes the next street of a drag. The note is about the whole drag.
pub fn drag_over(street: Street, opens: Bool) {
  var next = copy @draft
  if opens {
    next.layout.open_street(street) catch refusal {
      @note = wording.reason(refusal)
      return
    }
  } else {
    next.layout.close_street(street)
    @note = wording.losses(@before_edit?.layout else @layout, next.layout)
  }

  extend_edit(next)
}

pub fn begin_drag() {
  end_edit()
  @note = ""
}

pub fn pick(next: Tool) {
  @tool = next
  @note = ""
}

pub fn use_tool(cell: Cell) {
  parts = copy @layout.parts
  match (@tool, cell) {
    (:street, :street(street)) if parts.streets.has(street) => change(it => it.close_street(street))
    (:street, :street(street)) => change(it => it.open_street(street))
    (:lake, :spot(spot)) if parts.lake.has(spot) => change(it => it.drain(spot))
    (:lake, :spot(spot)) => change(it => it.flood(spot))
    (:picnic, :spot(spot)) => change(it => it.place_picnic(spot))
    (:car, :street(street)) if @layout.car_on(street) is some(index) =>
      change(it => it.turn_car(index))
    (:car, :street(street)) => change(it => it.place_car(Start { street }))

    // A car is drawn partly over the spot that it faces, and in a dead end it's right on it.
    (:car, :spot(spot)) if parts.cars.filter(car => car.ahead() == spot) is [only] =>
      use_tool(:street(only.street))
    else => @note = @tool.help
  }
}
