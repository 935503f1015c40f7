// Keeping the beetle in the clear in laptop and desktop windows.
import test_tabs { BoundingBox, BrowserTab, css }
import ./helpers { open_page }
import ./phone { beetles_room, highest_crest, is_inside }

with test_tabs

const parts_of_title = ".title h1, .title p, .title button"

fn is_covered(tab: BrowserTab, ground: F64, parts: Str) -> Bool {
  room = beetles_room(tab, ground)
  tab.bounding_boxes(css(parts)).any(part => part.overlaps(room))
}

// Whether all of the title is on the screen, with no part over another.
fn is_title_readable(tab: BrowserTab, width: Int, height: Int) -> Bool {
  screen = BoundingBox { x: 0.0, y: 0.0, width: F64(width), height: F64(height) }
  boxes = tab.bounding_boxes(css(parts_of_title))
  every i, box in boxes {
    is_inside(box, screen) and not boxes[..i].any(it => it.overlaps(box))
  }
}

test "on a laptop, the title has all of its choices and keys in view, and doesn't hide the beetle" {
  set_time_limit(120s)
  tab = open_page()
  for (width, height) in [(1366, 650), (1280, 600), (1024, 600), (1536, 730), (1920, 950)] {
    tab.resize(width, height)
    expect not is_covered(tab, highest_crest, parts_of_title)
    expect is_title_readable(tab, width, height) and tab.is_visible(css(".keys"))
  }
}
