// Sends a hall by a link, and visits the one in the page's address.
import browser
import icons { Icon }
import router
import widgets/dialog
import widgets/toasts
import ./hall/link { hall_in, link_to }
import ./hall/plan { Hall }
import ./my_hall
import ./play

// A link may also be pasted into a page that's already open.
task follow_address {
  restart on router.fragment()

  open_link(router.fragment())
}

fn open_link(code: Str) {
  claim Storage.set never called

  if code.is_empty() {
    // The browser's Back leaves a visit.
    if play.is_visiting { play.begin(:job(:doorway)) }
  } else if hall_in(code) is some(hall) {
    play.begin(:visiting(hall))
  } else {
    play.begin(:job(:doorway))
    toasts.show("That link isn't a hall", kind: :warning, duration: 15s)
  }
}

pub fn keep(hall: Hall) {
  my_hall.change_to(hall)
  play.begin(:building)
}

// The clipboard is behind a port, so that a test can have it refuse.
pub port Copier {
  write(text: Str) within 10s -> copied | refused
}

pub data BrowserCopier {}

pub BrowserCopier is Copier {
  fn write(self, text: Str) -> Copier.write {
    if await Clipboard.write(text) { :copied } else { :refused }
  }
}

pub view CopyLink(hall: Hall) {
  var uncopied: Text? = none

  action copy_link() {
    skip if running

    address = "{window.origin}{router.url.cut('#').0}#{link_to(hall)}"
    if await Copier.write(address) is :copied {
      toasts.show("Link copied", kind: :success)
    } else {
      @uncopied = address
    }
  }

  <button class="ghost small" on.click={copy_link()}><Icon name={icons.link}/>"Copy link"</button>
  if @uncopied is some(address) {
    <dialog.Dialog aria-label="Link" on.close={@uncopied = none}>
      <h2>"Copy this link"</h2>
      <p>"The browser wouldn't copy it for you."</p>
      <p class="address">{address}</p>
      <footer><button on.click={@uncopied = none}>"Close"</button></footer>
    </dialog.Dialog>
  }
}
