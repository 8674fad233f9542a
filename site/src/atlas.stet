// The dialog for choosing a town.
import icons { Icon }
import widgets/dialog { Dialog }
import ./draft { Draft }
import ./game
import ./stars { StarRow, in_words }
import ./geometry
import ./places { Place }
import ./planner { Scale }
import ./shelf
import ./terrain { Terrain }
import ./tour
import ./town { Town }
import ./travel
import ./workshop

fn agrees(question: Str, answer: Str) -> Bool {
  await dialog.confirm(question, accept: answer, decline: "Keep it", is_destructive: true)
}

action remove(built: Draft) {
  skip if running

  if await agrees("Remove {built.title()} from My towns?", "Remove") { shelf.remove(built.layout) }
}

pub view Atlas(on.close) {
  action edit_a_copy() {
    skip if running

    if workshop.has_unkept_work() and not await agrees("Replace your draft?", "Replace") { return }
    workshop.copy_town(game.level)
    travel.go_to_workshop()
    await on.close()
  }

  <Dialog class="atlas" aria-label="Towns" on.close={on.close()}>
    <header>
      <h2>"Towns"</h2>
      <button class="ghost icon" aria-label="Close" on.click={on.close()}>
        <Icon name={icons.x}/>
      </button>
    </header>
    <div class="building">
      <button
        on.click={
          travel.go_to_workshop()
          on.close()
        }
      >
        <Icon name={icons.hammer}/>
        "Build a town"
      </button>
      <button on.click={edit_a_copy()}>
        <Icon name={icons.pencil}/>
        "Edit a copy of this town"
      </button>
    </div>
    <div class="elsewhere">
      <TodaysTown on.choose={on.close()}/>
      for scale in Scale.all {
        <button
          on.click={
            travel.go_somewhere_new(scale)
            on.close()
          }
        >
          <Icon name={icons.dices}/>
          "New {scale.name}, {scale.cars} cars"
        </button>
      }
    </div>
    if shelf.is_unsaved or not shelf.entries.is_empty() { <MyTowns on.choose={on.close()}/> }
    <h3>"The tour"</h3>
    <ol>
      for index, level in tour.levels key index {
        <li>
          <Postcard
            place={:on_tour(index + 1)}
            title="{index + 1}. {level.name}"
            town={level.puzzle.town}
            cars={level.puzzle.cars.size}
            par={level.puzzle.par()}
            on.choose={on.close()}
          />
        </li>
      }
    </ol>
  </Dialog>
}

view MyTowns(on.choose) {
  <section class="my-towns" aria-label="My towns" tabindex="-1">
    <h3>"My towns"</h3>
    if shelf.is_unsaved { <p class="alert warning" role="alert">{shelf.warning}</p> }
    <ul>
      for entry in shelf.entries key entry.word {
        built = entry.town() else continue
        <li>
          <Postcard
            place={:home_made(built)}
            title={built.title()}
            town={built.layout.town()}
            cars={built.layout.parts.cars.size}
            par={entry.par}
            on.choose={on.choose()}
          />
          <button
            class="ghost small remove"
            aria-label="Remove {built.title()}"
            on.click={remove(built)}
          >
            "Remove"
          </button>
        </li>
      }
    </ul>
  </section>
}

view TodaysTown(on.choose) {
  var today = travel.todays_town()
  live best = if @today is some(place) { game.best.stars(place.save_key()) } else { 0 }

  // The date can change while Towns is open, at midnight or when the device's clock is set.
  task follow_date {
    loop {
      await sleep(1s)
      @today = travel.todays_town()
    }
  }

  <button
    class="today"
    aria-label="Today's town, {in_words(@best)}"
    on.click={
      travel.go_to_daily()
      on.choose()
    }
  >
    <Icon name={icons.calendar_days}/>
    "Today's town"
    <StarRow stars={@best}/>
  </button>
}

view Postcard(place: Place, title: Str, town: Town, cars: Int, par: Int, on.choose) {
  live best = game.best.stars(place.save_key())

  <button
    class="plain postcard"
    aria-label="{title}, {cars} cars, par {par}, {in_words(@best)}"
    aria-current={if place.save_key() == game.place.save_key() { "page" }}
    on.click={
      travel.go_to(place)
      on.choose()
    }
  >
    <svg
      viewBox="0 0 {geometry.extent(town).svg()}"
      preserveAspectRatio="xMidYMid slice"
      aria-hidden="true"
    >
      <Terrain town={town}/>
    </svg>
    <StarRow class="rating" stars={@best}/>
    <strong dir="auto">{title}</strong>
    <small>"{cars} cars · par {par}"</small>
  </button>
}
