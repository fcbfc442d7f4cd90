// The controls beside the picture.
import icons { Icon }
import ./game/checks { fewest_beads_to_lock }
import ./play
import ./tap_button { TapButton }

live air = play.gauges.air
live is_zipper_open = play.gauges.is_zipper_open
live vacuum_percent = (@air.vacuum * 100.0).round().to_int_clamped(0, 100)

table feel_of(is_pumping: Bool, percent: Int, inside: Int) -> Str {
  true  | 100 | fewest_beads_to_lock.. => "Locked rigid"
  true  | 100 | _                      => "Pumped flat"
  true  | _   | _                      => "Tightening"
  false | 0   | _                      => "Soft"
  false | _   | _                      => "Sighing"
}

pub proof fn is_locked_only_with_beads(is_pumping: Bool, percent: Int, inside: Int) {
  spec feel = feel_of(is_pumping, percent, inside)
  claim (feel == "Locked rigid") == (is_pumping and percent == 100 and inside >= 50)
  claim (feel == "Pumped flat") == (is_pumping and percent == 100 and inside < 50)
}

pub fn toggle_pump() { play.give(:toggle_pump) }

pub view Pump() {
  <section class="pump" aria-label="Pump">
    <div class="readout">
      <Dial percent={@vacuum_percent}/>
      <p>
        <strong role="status">
          {feel_of(@air.is_pumping, @vacuum_percent, play.gauges.inside)}
        </strong>
        <small>"Vacuum " <span class="reading">"{@vacuum_percent}%"</span></small>
      </p>
    </div>
    <TapButton class="primary" disabled={@is_zipper_open} on.press={toggle_pump()}>
      if @is_zipper_open {
        "Zip it up to pump"
      } else if @air.is_pumping {
        <Icon name={icons.wind}/>"Open the valve"
      } else {
        <Icon name={icons.gauge}/>"Pump out the air"
      }
    </TapButton>
  </section>
}

pub view Beads() {
  <section class="beads" aria-label="Beads">
    <dl>
      <div><dt>"Inside"</dt><dd>{play.gauges.inside}</dd></div>
      <div><dt>"Spilled"</dt><dd>{play.gauges.spilled}</dd></div>
      <div><dt>"Beads"</dt><dd>{play.gauges.inside + play.gauges.spilled}</dd></div>
    </dl>
    <TapButton on.press={play.toggle_zipper()}>
      if @is_zipper_open { "Zip it up" } else { "Open the zipper" }
    </TapButton>
  </section>
}

// The needle sweeps three quarters of a turn.
view Dial(percent: Int) {
  <svg class="dial" viewBox="-32 -32 64 64" aria-hidden="true">
    <circle class="face" r="30"/>
    <circle
      class="scale"
      r="22"
      pathLength="360"
      stroke-dasharray="270 360"
      transform="rotate(135)"
    />
    <circle
      class="drawn"
      r="22"
      pathLength="360"
      stroke-dasharray="{F64(percent) * 2.7} 360"
      transform="rotate(135)"
    />
    <path
      class="needle"
      d="M 0 -3.5 L 23 0 L 0 3.5 A 3.5 3.5 0 0 1 0 -3.5"
      transform="rotate({135.0 + F64(percent) * 2.7})"
    />
  </svg>
}
