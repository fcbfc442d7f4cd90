import test_tabs { BrowserTab, css, role, wait }
import ./hall/plan { Plan, Things, all_rug, block, first_hall, spot }
import ./helpers {
  best_time, fits_phone, is_drawn, is_wall, open_hall, open_page, reload_to_build, saved_hall,
}

with test_tabs

const friends_hall: Hall = Plan {
  ..first_hall,
  walls: first_hall.walls + [block(900, 390, 1050, 450)],
  things: Things {
    pumpkin: spot(900, 720),
    bowling_ball: spot(990, 720),
    kettlebell: spot(720, 720),
  },
  must_be_locked: true,
}

const friends_link = "/#hall=bdryaYAHyEyyyZZcvaxxEnJp"

fn title(tab: BrowserTab) -> Text { tab.texts(css(".job h2")).join("") }

fn all_saved(tab: BrowserTab) -> List<(Text, Text?)> {
  tab.stored_keys(:local).map(key => (key, tab.stored(:local, key)))
}

// A link is either loaded afresh, or pasted into the page that's already open.
fn follow(tab: BrowserTab, link: Str, is_pasted: Bool = false) {
  if not is_pasted { tab.visit("/?elsewhere") }
  tab.visit(link)
  wait(100ms)
}

test "the link that's copied holds the hall, and not its time" {
  tab = open_hall(friends_hall, best_tenths: each(none, some(15)))
  tab.click("Copy link")
  expect tab.is_visible("Link copied") and tab.address() == "/"
  (origin, code) = (tab.copied() else "").cut('#')
  expect origin.starts_with("http") and "/#{code else ""}" == friends_link
}

type NoClipboard {}

NoClipboard is Copier {
  fn write(self, text: Str) -> Copier.write { :refused }
}

test "the link is shown if it can't be copied" with Copier = NoClipboard {} {
  tab = open_hall(friends_hall)
  tab.click("Copy link")
  expect tab.texts(css(".address"))[0].ends_with(friends_link) and not tab.is_visible("Link copied")
  tab.click("Close")
  expect tab.count(role(:dialog)) == 0
}

test "a link plays a friend's hall at once, and leaves mine as it was" {
  set_time_limit(2m)
  tab = open_hall(all_rug, best_tenths: 15)
  before = all_saved(tab)
  follow(tab, friends_link, is_pasted: each(false, true))
  for again in ["Restart", "Try it"] {
    expect title(tab) == "A friend's hall" and best_time(tab) == ""
    expect tab.texts(css(".job li")) == [
      "Locked rigid", "All of the sofa on the rug", "Bowling ball", "Pumpkin", "Kettlebell",
      "At least 450 beads inside", "Hands off",
    ]
    expect is_wall(tab, 975.0, 420.0) and is_drawn(tab, 900.0, 720.0)
    tab.click(again)
    wait(100ms)
  }

  tab.click("Copy link")
  expect (tab.copied() else "").ends_with(friends_link)
  tab.click("Build")
  expect best_time(tab) == "Best time 1.5 s" and tab.is_disabled("Undo")
  expect not is_wall(tab, 975.0, 420.0) and all_saved(tab) == before
}

test "a try of any hall with things says what they're for, and no other try does" {
  set_time_limit(2m)
  hall: Hall = Plan { ..first_hall, things: Things { pumpkin: spot(900, 720) } }
  hint = "Each heavy thing has to ride on the sofa."
  tab = open_hall(hall)
  tab.click("Try it")
  expect tab.texts(css(".job p")) == [hint]
  follow(tab, "/#{link_to(hall)}")
  expect title(tab) == "A friend's hall" and tab.texts(css(".job p")) == [hint]
  expect tab.bounding_box(css(".job p")).y < tab.bounding_box(css(".job ul")).y
  follow(tab, "/#{link_to(first_hall)}")
  expect title(tab) == "A friend's hall" and tab.count(css(".job p")) == 0
  tab.click(role(:tab, "Cargo"))
  expect not tab.is_visible(hint)
}

test "a visit outlasts a reload, until it's ended in any way" {
  set_time_limit(2m)
  tab = open_page(address: friends_link)
  tab.reload()
  expect title(tab) == "A friend's hall"
  way_out = each("Build", "Keep this hall", role(:tab, "Arch"))
  tab.click(way_out)
  expect title(tab) == (if way_out == role(:tab, "Arch") { "Mind the mouse" } else { "" })
  expect tab.address() == "/"
    and tab.stored_keys(:local).is_empty() == (way_out != "Keep this hall")
  tab.reload()
  expect title(tab) == "Through the doorway"
}

test "the browser's Back leaves a link that was pasted" {
  tab = open_hall(all_rug)
  follow(tab, friends_link, is_pasted: true)
  tab.back()
  expect title(tab) == "Through the doorway"
}

test "keeping a friend's hall is one change, which Undo takes back" {
  tab = open_hall(all_rug, best_tenths: 15)
  follow(tab, friends_link)
  tab.click("Keep this hall")
  expect saved_hall(tab) == friends_hall and best_time(tab) == "No best time yet"
  expect tab.is_checked("Must be locked") and is_drawn(tab, 900.0, 720.0)
  tab.click("Undo")
  expect tab.is_disabled("Undo")
  reload_to_build(tab)
  expect saved_hall(tab) == all_rug and best_time(tab) == "Best time 1.5 s"
}

fn keep_link(tab: BrowserTab, link: Str) {
  follow(tab, link)
  tab.click("Keep this hall")
}

test "keeping my own walls in another order isn't a change, and keeping fewer of them is" {
  set_time_limit(2m)
  tab = open_page()
  keep_link(tab, "/#hall=adraaYAZZZZZZZZcEkHnvaxx")
  tab.click("Try it")
  wait(2s)
  keep_link(tab, "/#hall=adraaYAZZZZZZZZcvaxxEkHn")
  expect best_time(tab) == "Best time 1.5 s" and tab.is_disabled("Undo")
  reload_to_build(tab)
  expect best_time(tab) == "Best time 1.5 s"

  keep_link(tab, "/#hall=adraaYAZZZZZZZZbvaxx")
  expect best_time(tab) == "No best time yet"
  tab.click("Undo")
  expect best_time(tab) == "Best time 1.5 s" and saved_hall(tab).walls.size == 2
}

test "finishing a friend's hall sets no best time, even if it's just like mine" {
  tab = open_hall(all_rug, best_tenths: 99)
  before = all_saved(tab)
  follow(tab, "/#{link_to(all_rug)}")
  wait(2s)
  expect tab.texts(role(:timer)) == ["1.5 s"] and tab.is_visible("Job done!")
  tab.click("Back to building")
  expect best_time(tab) == "Best time 9.9 s" and all_saved(tab) == before and tab.address() == "/"
}

test "a link that isn't a hall says so, opens at Doorway, and changes nothing that's saved" {
  set_time_limit(3m)
  tab = open_hall(all_rug, best_tenths: 15)
  before = all_saved(tab)
  head = "/#hall=adryaYAZZZZZZZZ"
  for i, link in [
    friends_link[..friends_link.size - 1], friends_link[..16], "/#hall=", "/#ha",
    "{head}v{"vaxx".repeat(21)}", "{head}bjaxx", "{head}b45,0,3000000,690", "/#hall=%E0%A4%A",
  ] {
    follow(tab, link, is_pasted: i == 0)
    expect tab.is_visible("That link isn't a hall") and title(tab) == "Through the doorway"
    expect all_saved(tab) == before
  }

  tab.reload()
  expect not tab.is_visible("That link isn't a hall")
}

test "the longest checklist leaves the picture and both buttons in sight on a phone" {
  hall: Hall = Plan {
    ..friends_hall,
    things: Things { ..friends_hall.things, cat: spot(1200, 720) },
  }

  tab = open_hall(hall)
  tab.resize(390, 800)
  tab.click("Try it")
  expect tab.count(css(".job li")) == 8 and fits_phone(tab)
  follow(tab, "/#{link_to(hall)}")
  expect title(tab) == "A friend's hall" and fits_phone(tab)

  tab.resize(844, 390)
  expect not tab.overflows_horizontally(css("aside"))
  tab.click("Build")
  expect not tab.overflows_horizontally(css("aside"))
}
