// The dialog for choosing a town.
import icons { Icon }
import widgets/dialog { Dialog }
import ./game
import ./stars { StarRow, in_words }
import ./geometry
import ./places { Place }
import ./planner { Scale }
import ./terrain { Terrain }
import ./tour { Level }
import ./travel
import ./workshop

pub view Atlas(on.close) {
  <Dialog class="atlas" aria-label="Towns" on.close={on.close()}>
    <header>
      <h2>"Towns"</h2>
      <button class="ghost icon" aria-label="Close" on.click={on.close()}>
        <Icon name={icons.x}/>
      </button>
    </header>
    <div class="building">
      <button
        on.click={
          travel.go_to_workshop()
          on.close()
        }
      >
        <Icon name={icons.hammer}/>
        "Build a town"
      </button>
      <button
        on.click={
          workshop.copy_town(game.level)
          travel.go_to_workshop()
          on.close()
        }
      >
        <Icon name={icons.pencil}/>
        "Edit a copy of this town"
      </button>
    </div>
    <ol>
      for index, level in tour.levels key index {
        <li><Postcard number={index + 1} level={level} on.choose={on.close()}/></li>
      }
    </ol>
    <div class="elsewhere">
      <TodaysTown on.choose={on.close()}/>
      for scale in Scale.all {
        <button
          on.click={
            travel.go_somewhere_new(scale)
            on.close()
          }
        >
          <Icon name={icons.dices}/>
          "New {scale.name}, {scale.cars} cars"
        </button>
      }
    </div>
  </Dialog>
}

view TodaysTown(on.choose) {
  var today = travel.todays_town()
  live best = if @today is some(place) { game.best.stars(place.save_key()) } else { 0 }

  // The date can change while Towns is open, at midnight or when the device's clock is set.
  task follow_date {
    loop {
      await sleep(1s)
      @today = travel.todays_town()
    }
  }

  <button
    class="today"
    aria-label="Today's town, {in_words(@best)}"
    on.click={
      travel.go_to_daily()
      on.choose()
    }
  >
    <Icon name={icons.calendar_days}/>
    "Today's town"
    <StarRow stars={@best}/>
  </button>
}

view Postcard(number: Int, level: Level, on.choose) {
  live place = Place.on_tour(number)
  live title = "{number}. {level.name}"
  live cars = "{level.puzzle.cars.size} cars"
  live par = "par {level.puzzle.par()}"
  live best = game.best.stars(@place.save_key())

  <button
    class="plain postcard"
    aria-label="{@title}, {@cars}, {@par}, {in_words(@best)}"
    aria-current={if @place == game.place { "page" }}
    on.click={
      travel.go_to(@place)
      on.choose()
    }
  >
    <svg
      viewBox="0 0 {geometry.extent(level.puzzle.town).svg()}"
      preserveAspectRatio="xMidYMid slice"
      aria-hidden="true"
    >
      <Terrain town={level.puzzle.town}/>
    </svg>
    <StarRow class="rating" stars={@best}/>
    <strong>{@title}</strong>
    <small>"{@cars} · {@par}"</small>
  </button>
}
