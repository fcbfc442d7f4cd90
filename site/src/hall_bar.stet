// What's beside the picture in a hall, whether it's being built, tried or visited.
import icons { Icon }
import ./my_hall
import ./play
import ./sharing { CopyLink }

fn seconds(tenths: Size) -> Text { "{tenths / 10}.{tenths % 10} s" }

pub view HallBar() {
  <section class="hall-bar" aria-label="The hall">
    <div class="segmented" role="group" aria-label="Mode">
      <button aria-pressed={play.is_building} on.click={play.begin(:building)}>
        <Icon name={icons.hammer}/>"Build"
      </button>
      <button aria-pressed={not play.is_building} on.click={play.try_hall()}>
        <Icon name={icons.play}/>"Try it"
      </button>
    </div>
    <CopyLink hall={if play.assignment is some(:hall(tried)) { tried } else { my_hall.hall }}/>
    <p class="times">
      if not play.is_building {
        <span>"Time " <b role="timer">{seconds(play.gauges.tenths)}</b></span>
      }
      if play.mode is :visiting(hall) {
        <button class="small" on.click={sharing.keep(hall)}>"Keep this hall"</button>
      } else if my_hall.best_tenths is some(best) {
        <span class="best">"Best time " <b>{seconds(best)}</b></span>
      } else {
        <span class="best">"No best time yet"</span>
      }
    </p>
    if my_hall.is_unsaved {
      <p class="danger" role="alert">"Your hall couldn't be saved, so a reload may lose it."</p>
    } else if my_hall.was_unreadable and not play.is_visiting {
      <p class="danger" role="alert">
        "Your saved hall couldn't be read, so this is the first hall."
      </p>
    }
  </section>
}
