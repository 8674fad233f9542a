// The workshop's controls: the tools above the map, and the panel beside it.
import icons { Icon }
import ./game
import ./travel
import ./workshop { Tool }

pub view Toolbox() {
  <div class="toolbox">
    <h2 tabindex="-1" autofocus>"Workshop"</h2>
    <div class="segmented" role="group" aria-label="Tools">
      for tool in Tool.all {
        <button aria-pressed={tool == workshop.tool} on.click={workshop.pick(tool)}>
          <ToolIcon tool={tool}/>
          {tool.label}
        </button>
      }
    </div>
    <p>{workshop.tool.help}</p>
  </div>
}

view ToolIcon(tool: Tool) {
  match tool {
    :street => <Icon name={icons.route}/>
    :lake => <Icon name={icons.droplet}/>
    :picnic => <Icon name={icons.sandwich}/>
    :car => <Icon name={icons.car}/>
  }
}

pub view Bench() {
  <section class="bench dark" aria-label="Draft">
    <div class="report">
      <p class="note" role="status">{workshop.note}</p>
    </div>
    if workshop.is_unsaved {
      <p class="alert warning" role="alert">"Your draft couldn't be saved on this device."</p>
    }
    <button class="ghost leave" on.click={travel.go_to(game.place)}>
      <Icon name={icons.arrow_left}/>
      <span>"Back to " <bdi>{game.level.name}</bdi></span>
    </button>
  </section>
}
