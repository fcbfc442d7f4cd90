// The player's choices about how the page looks.

pub var is_cut_away = true

pub fn toggle_cut_away() { @is_cut_away = not @is_cut_away }

pub view Settings() {
  <label><input type="checkbox" role="switch" checked={edit @is_cut_away}/>"See inside"</label>
}
