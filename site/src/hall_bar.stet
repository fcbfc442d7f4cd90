// What's beside the picture in a hall, whether it's being built or tried.
import icons { Icon }
import ./play

fn seconds(tenths: Size) -> Text { "{tenths / 10}.{tenths % 10} s" }

pub view HallBar() {
  <section class="hall-bar" aria-label="The hall">
    <div class="segmented" role="group" aria-label="Mode">
      <button aria-pressed={play.is_building} on.click={play.begin(:building)}>
        <Icon name={icons.hammer}/>"Build"
      </button>
      <button aria-pressed={not play.is_building} on.click={play.try_hall()}>
        <Icon name={icons.play}/>"Try it"
      </button>
    </div>
    <p class="times">
      if not play.is_building {
        <span>"Time " <b role="timer">{seconds(play.gauges.tenths)}</b></span>
      }
    </p>
  </section>
}
