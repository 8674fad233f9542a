// Same Directions for Everyone: one route is drawn, and every car in town follows its turns.
import icons { Icon }
import site
import widgets/dialog
import widgets/toasts
import widgets/tooltips
import ./atlas { Atlas }
import ./bench { Bench, Toolbox }
import ./board { Board }
import ./copying { CopyByHand }
import ./game
import ./help { Help }
import ./keys
import ./plot { Plot }
import ./satnav { Satnav }
import ./shelf
import ./stars { StarRow }
import ./travel
import ./voice
import ./workshop

// The built page works from any folder.
const config = site.Config { base: "./" }

with voice.Speaker = voice.BrowserSpeaker {}
with copying.Copier = copying.BrowserCopier {}

// Whatever control does it, a town leaves My towns only once the player has agreed. So does a draft
// that holds work which is nowhere else.
claim before shelf.remove(_) { dialog.confirm returned true }

claim before workshop.copy_town(_) {
  dialog.confirm returned true or workshop.has_unkept_work returned false
}

view Page() {
  <div class="page" on.keydown={if not travel.is_in_workshop { keys.press(event) }}>
    <Banner/>
    <main>
      if travel.is_in_workshop {
        <Toolbox/>
        <Plot/>
        <Bench/>
      } else {
        <hgroup>
          <h2 dir="auto">{game.level.name}</h2>
          <p class="best"><StarRow stars={game.best_here} prefix="Best: "/></p>
          <p class="caption">{game.place.caption()}</p>
          <p class="advice">{game.level.advice}</p>
        </hgroup>
        <Board key={game.place.slug()}/>
        <Satnav/>
      }
    </main>
    <CopyByHand/>
    <dialog.ConfirmDialog/>
    <toasts.ToastList/>
    <tooltips.Tooltips/>
  </div>
}

view Banner() {
  var shows_atlas = false
  var shows_help = false

  <header>
    <h1>"Same Directions " <span>"for Everyone"</span></h1>
    <button class="ghost" on.click={@shows_atlas = true}><Icon name={icons.map}/>"Towns"</button>
    <button class="ghost" aria-label="Voice" aria-pressed={voice.is_on} on.click={voice.toggle()}>
      if voice.is_on { <Icon name={icons.volume_2}/> } else { <Icon name={icons.volume_x}/> }
      <span class="wide-only">"Voice"</span>
    </button>
    if not travel.is_in_workshop {
      <button
        class="ghost"
        aria-label="Copy link"
        on.click={await copying.copy_town_link(game.place)}
      >
        <Icon name={icons.link}/>
        <span class="wide-only">"Copy link"</span>
      </button>
    }
    <button class="ghost" aria-label="How to play" on.click={@shows_help = true}>
      <Icon name={icons.circle_question_mark}/>
      <span class="wide-only">"How to play"</span>
    </button>
  </header>
  if @shows_atlas { <Atlas on.close={@shows_atlas = false}/> }
  if @shows_help { <Help on.close={@shows_help = false}/> }
}
