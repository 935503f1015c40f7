// Measuring the page in windows of many sizes.
import test_tabs { BoundingBox, BrowserTab, css }
import ../draw/camera { Camera }
import ../rules/vector { Vector }

// Each of these widths with each of these heights.
pub fn windows_of(widths: [Int], heights: [Int]) -> List<(Int, Int)> {
  widths.flat_map(width => heights.map(height => (width, height)))
}

pub const phone_windows = windows_of(
  [568, 640, 667, 740, 844, 1024, 1280],
  [320, 360, 400, 440, 480, 530],
).flat_map(((long, short)) => [(long, short), (short, long)].list())

// These are too tall for a phone on its side, and include both sides of each change of layout.
pub const larger_windows = windows_of(
  [600, 760, 761, 900, 1000, 1001, 1024, 1280, 1366, 1536, 1920, 2560],
  [541, 600, 650, 730, 800, 940, 941, 1300],
)

expect phone_windows.size == 84 and larger_windows.size == 96

// Tries each window in turn, and returns those in which something is wrong.
pub fn windows_where(
  tab: BrowserTab,
  windows: [(Int, Int)],
  is_wrong: fn(Int, Int) -> Bool,
) -> List<(Int, Int)> {
  var wrong = List<(Int, Int)>()
  for (width, height) in windows {
    tab.resize(width, height)
    if is_wrong(width, height) { wrong.push((width, height)) }
  }

  wrong
}

pub const highest_crest = 129.0

pub const parts_in_play = ".gauges, .messages p, .overlay button, .standing"

// The part of the screen that the beetle and its arc can be in, from a hollow up to this height.
fn beetles_room(tab: BrowserTab, ground: F64) -> BoundingBox {
  height = ground + 187.0
  scene = tab.bounding_box(css("#scene"))
  camera = Camera(Vector(scene.width, scene.height), 0.0)
  BoundingBox {
    x: scene.x + (-100.0 - camera.left) * camera.scale,
    y: scene.y + (-height - camera.top) * camera.scale,
    width: 180.0 * camera.scale,
    height: height * camera.scale,
  }
}

pub fn is_beetle_covered(tab: BrowserTab, ground: F64, parts: Str) -> Bool {
  room = beetles_room(tab, ground)
  tab.bounding_boxes(css(parts)).any(part => part.overlaps(room))
}

pub fn expect_beetle_to_show(
  tab: BrowserTab,
  windows: [(Int, Int)],
  ground: F64,
  parts: Str = parts_in_play,
) {
  expect windows_where(tab, windows, (_, _) => is_beetle_covered(tab, ground, parts)) == []
}

pub fn is_inside(box: BoundingBox, frame: BoundingBox) -> Bool {
  box.x >= frame.x - 0.5
    and box.y >= frame.y - 0.5
    and box.x + box.width <= frame.x + frame.width + 0.5
    and box.y + box.height <= frame.y + frame.height + 0.5
}

// The page hides whatever overflows it, so each part has to be measured.
pub fn expect_to_fit(tab: BrowserTab, parts: Str, frame: Str) {
  for (width, height) in [(320, 568), (568, 320), (360, 640), (800, 360), (390, 800)] {
    tab.resize(width, height)
    screen = BoundingBox { x: 0.0, y: 0.0, width: F64(width), height: F64(height) }
    around = tab.bounding_box(css(frame))
    expect is_inside(around, screen) and not tab.overflows_horizontally(css("html, {parts}"))
    boxes = tab.bounding_boxes(css(parts))
    for i, box in boxes {
      expect is_inside(box, around)
      expect not boxes[..i].any(other => other.overlaps(box))
    }
  }
}

pub fn expect_game_to_fit(tab: BrowserTab) {
  expect_to_fit(tab, ".gauge, .messages p, .overlay button, .standing", ".stage")
  expect_to_fit(tab, ".lens, .slope, aside dl div", "aside")
}

pub fn expect_dialog_to_fit(tab: BrowserTab) {
  expect_to_fit(tab, "dialog :is(h2, p, label, dt, dd, th, td, button)", "dialog")
}

// No notice lies over a button, a gauge, the advice or the close-up.
pub fn expect_game_in_the_clear(tab: BrowserTab) {
  notices = css("[role=alert], [role=status]:not(.messages p)")
  if tab.texts(notices).is_empty() { return }
  parts = tab.bounding_boxes(css(".overlay button, .gauge, .messages p, #close-up"))
  for notice in tab.bounding_boxes(notices) {
    expect parts.count(part => part.overlaps(notice)) == 0
  }
}
