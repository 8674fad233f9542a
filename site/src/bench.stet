// The workshop's controls: the tools above the map, and the panel beside it.
import icons { Icon }
import widgets/toasts
import ./badge { Badge }
import ./checking
import ./copying
import ./drivers { Driver }
import ./game
import ./layout { Height, Width }
import ./shelf
import ./travel
import ./wording { capitalized, car_name }
import ./workshop { Tool }

pub view Toolbox() {
  <div class="toolbox">
    <h2 tabindex="-1" autofocus>"Workshop"</h2>
    <div class="segmented" role="group" aria-label="Tools">
      for tool in Tool.all {
        <button aria-pressed={tool == workshop.tool} on.click={workshop.pick(tool)}>
          <ToolIcon tool={tool}/>
          {tool.label}
        </button>
      }
    </div>
    <p>{workshop.tool.help}</p>
  </div>
}

view ToolIcon(tool: Tool) {
  match tool {
    :street => <Icon name={icons.route}/>
    :lake => <Icon name={icons.droplet}/>
    :picnic => <Icon name={icons.sandwich}/>
    :car => <Icon name={icons.car}/>
  }
}

pub view Bench() {
  <section class="bench dashboard dark" aria-label="Draft">
    <div class="report readout" class.ready={checking.is_ready} role="status">
      <strong class="verdict">
        if checking.verdict is some(verdict) { {wording.headline(verdict)} } else { "Checking…" }
      </strong>
      <p class="note">{workshop.note}</p>
    </div>
    if workshop.is_unsaved {
      <p class="alert warning" role="alert">"Your draft couldn't be saved on this device."</p>
    }
    <div class="pair">
      <button disabled={not workshop.can_undo} on.click={workshop.undo()}>
        <Icon name={icons.undo_2}/>
        "Undo"
      </button>
      <button disabled={not workshop.can_redo} on.click={workshop.redo()}>
        <Icon name={icons.redo_2}/>
        "Redo"
      </button>
    </div>
    <div class="pair">
      <button class="play" disabled={not checking.is_ready} on.click={play()}>
        <Icon name={icons.play}/>
        "Play"
      </button>
      <button
        disabled={not checking.is_ready}
        on.click={if checking.is_ready { await copying.copy_town_link(:home_made(workshop.draft)) }}
      >
        <Icon name={icons.link}/>
        "Copy link"
      </button>
    </div>
    <Particulars/>
    <Garage/>
    <button class="ghost leave" on.click={travel.go_back_to_town()}>
      <Icon name={icons.arrow_left}/>
      <span>"Back to " <bdi>{game.level.name}</bdi></span>
    </button>
  </section>
}

fn play() {
  some(:ready(puzzle)) = checking.verdict else return
  shelf.put_first(workshop.draft, puzzle.par())
  if shelf.is_unsaved { toasts.show(shelf.warning, kind: :warning, duration: 0s) }
  travel.go_to(:home_made(workshop.draft))
}

view Particulars() {
  live width = workshop.layout.parts.width
  live height = workshop.layout.parts.height

  fn resize(across: Width, down: Height) { workshop.change(it => it.resize(across, down)) }

  <div class="particulars">
    <label>
      "Name"
      <input
        dir="auto"
        autocomplete="off"
        placeholder="My town"
        value={workshop.draft.name[..]}
        on.input={workshop.rename(value)}
        on.blur={workshop.end_edit()}
      />
    </label>
    <label>
      "Across"
      <select value={@width} on.change={resize(value, @height)}>
        for count in 3..=7 { <option value={count}>"{count}"</option> }
      </select>
    </label>
    <label>
      "Down"
      <select value={@height} on.change={resize(@width, value)}>
        for count in 3..=5 { <option value={count}>"{count}"</option> }
      </select>
    </label>
  </div>
}

view Garage() {
  <ul aria-label="Cars" tabindex="-1">
    for index, car in workshop.layout.parts.cars key car.street {
      <li>
        <Badge driver={Driver.all[index]}/>
        <div>
          <b>{capitalized(car_name(index))}</b>
          <small>{wording.whereabouts(workshop.layout, index)}</small>
        </div>
        <button
          class="icon"
          aria-label="Turn {car_name(index)} round"
          data-tip="Turn round"
          on.click={workshop.change(it => it.turn_car(index))}
        >
          <Icon name={icons.arrow_left_right}/>
        </button>
        <button
          class="icon"
          aria-label="Remove {car_name(index)}"
          data-tip="Remove"
          on.click={workshop.change(it => it.remove_car(index))}
        >
          <Icon name={icons.x}/>
        </button>
      </li>
    }
  </ul>
}
