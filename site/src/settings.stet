// The player's choices about how the page looks and sounds.
import json { Json }
import storage
import ./speaker

data Choices { is_cut_away: Bool = true, has_sound: Bool = true }
Choices is Json

live choices = storage.slot("choices", Choices {})
pub live is_cut_away = @choices.value.is_cut_away
pub live has_sound = @choices.value.has_sound

pub fn toggle_cut_away() { @choices.change(it => it.is_cut_away = not it.is_cut_away) }

pub fn toggle_sound() {
  // A browser starts sound only after a click or a key press, and there may not be another.
  claim speaker.wake called

  @choices.change(it => it.has_sound = not it.has_sound)
  speaker.wake()
}

pub view Settings() {
  <label>
    <input type="checkbox" role="switch" checked={@is_cut_away} on.change={toggle_cut_away()}/>
    "See inside"
  </label>
  <label>
    <input type="checkbox" role="switch" checked={@has_sound} on.change={toggle_sound()}/>"Sound"
  </label>
}
