// What the page tests share. The canvas is measured here by hand, and not by the code that draws
// it, so that a slip in that code shows.
import test_tabs { BrowserTab, css, open_blank_tab, open_tab, wait }
import ./picture/colors { Color }
import ./rules/fall { Fall, Height }
import ./rules/grid { Heading, Side }
import ./rules/samples { cell, tip_of }
import ./rules/works { LevelNumber, Works, from_code }

// ---- Opening a yard

// A tab with a yard open in it.
pub type Desk { pub readonly tab: BrowserTab, pub readonly side: Side }

// For a tab that the test itself takes to the yard with this code.
pub fn Desk.new(tab: BrowserTab, code: Str) -> Desk {
  Desk { tab, side: (from_code(code) else panic("no such yard")).puzzle().yard.side }
}

// Follows a link to a yard, and waits for that to be surveyed.
pub fn open_in(tab: BrowserTab, code: Str) -> Desk {
  tab.visit("/?yard={code}")
  wait(100ms)
  Desk(tab, code)
}

// Goes to a numbered yard by its tile. Following a link would load the page afresh.
pub fn choose_in(tab: BrowserTab, number: LevelNumber) -> Desk {
  works = Works.numbered(number)
  tab.click("Yards")
  tab.click(css(".tile[aria-label^='{works.title()}']"))
  Desk(tab, works.code())
}

pub fn open_yard(code: Str) -> Desk { open_in(open_blank_tab(), code) }

// A small phone's tab, with no page yet.
pub fn phone(has_touch: Bool) -> BrowserTab {
  tab = open_blank_tab()
  if has_touch { tab.add_touch_screen() }
  tab.resize(360, 640)
  tab
}

pub fn pencil_in(code: Str) -> Desk {
  desk = open_yard(code)
  desk.tab.click("Pencil")
  desk
}

// The first yard. Its answer is that the 3 fell south from B2, and the 4 fell west from E4.
//
//       A B C D E
//     1 0 . . . .
//     2 . . . # .
//     3 # 3 . . .
//     4 1 4 2 . .
//     5 . . # . 0
pub fn first_yard() -> Desk { Desk(open_tab("/"), "1") }

pub fn solved_first_yard() -> Desk {
  desk = first_yard()
  desk.tab.set_frame_rate(5)
  desk.drag("E4", "A4")
  desk.drag("B2", "B5")
  desk
}

// ---- Finding things

pub fn board() -> Text { css("#board") }

pub fn chimney(height: Height) -> Text { css(".rack button[aria-label^='The {height},']") }

pub fn Desk.squares(self) -> List<Text> { grid.all_cells(@side).map(square => square.name()) }

// The pixel that's so far east and south of a square's middle. The grass is 0.62 of a square wide.
pub fn Desk.pixel(self, name: Str, east: F64 = 0.0, south: F64 = 0.0) -> (F64, F64) {
  square = @tab.bounding_box(board()).width / (F64(@side) + 1.24)
  ((F64(cell(name).column) + 1.12 + east) * square, (F64(cell(name).row) + 1.12 + south) * square)
}

// The point of the window that's in the middle of a square.
pub fn Desk.over(self, name: Str) -> (F64, F64) {
  (map, (x, y)) = (@tab.bounding_box(board()), @pixel(name))
  (map.x + x, map.y + y)
}

// The point of the window that's this share of the way across an element.
pub fn Desk.across(self, target: Str, share: F64 = 0.5) -> (F64, F64) {
  box = @tab.bounding_box(target)
  (box.x + box.width * share, box.y + box.height / 2.0)
}

// ---- Using the pointer and the keys

pub fn Desk.point_at(self, name: Str) {
  (x, y) = @pixel(name)
  @tab.point_at(board(), x, y)
}

pub fn Desk.click(self, name: Str) {
  @point_at(name)
  @tab.pointer_down()
  @tab.pointer_up()
}

// Drags from one square to another, and doesn't let go.
pub fn Desk.stretch(self, from: Str, to: Str) {
  @point_at(from)
  @tab.pointer_down()
  @point_at(to)
}

pub fn Desk.drag(self, from: Str, to: Str) {
  @stretch(from, to)
  @tab.pointer_up()
}

pub fn Desk.drag_along(self, fall: Fall) {
  @drag(fall.base.name(), (tip_of(fall) else panic("it has no tip")).name())
}

pub type Pointer = mouse | finger

// Clicks or taps at a point of the window, whatever is there.
pub fn Desk.press_at(self, pointer: Pointer, point: (F64, F64), is_double: Bool = false) {
  top = css(if @tab.count(css("dialog")) > 0 { "dialog" } else { "html" })
  box = @tab.bounding_box(top)
  (x, y) = (point.0 - box.x, point.1 - box.y)
  if pointer == :mouse {
    @tab.point_at(top, x, y)
    if is_double { return @tab.double_click(top) }
    @tab.pointer_down()
    return @tab.pointer_up()
  }

  @tab.finger_down(top, x, y)
  @tab.finger_up()
  if is_double {
    // A finger never comes down on quite the same place.
    wait(150ms)
    @press_at(pointer, (point.0 + 3.0, point.1 - 2.0))
  }
}

pub fn Desk.press(self, keys: Str) {
  for key in keys.words() { @tab.press(key) }
}

// Presses Tab until the target has the focus.
pub fn Desk.tab_to(self, target: Str) {
  for _ in 0..40 {
    if @tab.is_focused(target) { return }
    @press("tab")
  }

  panic("Tab never reaches {target}")
}

// ---- Taking hints

// Turns the open hint to its last page.
pub fn Desk.read_on(self) {
  while @tab.is_visible("Rule them out") { @tab.click("Rule them out") }
}

// Asks for a hint, and reads it to its last page.
pub fn Desk.read_hint(self) {
  @tab.click("Hint")
  @read_on()
}

pub fn Desk.take_hint(self) {
  @read_hint()
  @tab.click("Fix it there")
}

// ---- Reading the words beside the map

// The text of whatever shows and matches a CSS selector.
pub fn Desk.shown(self, selector: Str) -> Text { @tab.texts(css(selector)).join(" ") }

pub fn Desk.title(self) -> Text { @shown("aside h2") }

pub fn Desk.message(self) -> Text { @shown(".message") }

// The chimneys' heights, each followed by where it lies.
pub fn Desk.rack(self) -> List<Text> {
  @tab.texts(css(".rack li")).map(text => text.words().list().join(""))
}

// How many open placements the rack gives each chimney.
pub fn Desk.counts(self) -> Text { @shown(".rack .count") }

pub fn Desk.finding(self) -> Text { @shown(".study span") }

// Steps through the placements of whatever is being studied, and gives their names.
pub fn Desk.step_through(self) -> List<Text> {
  var names = List<Text>()
  while @tab.is_enabled("Next placement") {
    @tab.click("Next placement")
    if names.has(@finding()) { break }
    names.push(@finding())
  }

  names
}

// What's said under the title about a link or a save.
pub fn Desk.notices(self) -> List<Text> { @tab.texts(css("aside h2 + p[role=status]")) }

// What Yards says of each yard, in no telling order.
pub fn tiles(tab: BrowserTab) -> List<Text> {
  tab.click("Yards")
  texts = tab.texts(css(".tile"))
  tab.click("Close")
  texts.sorted()
}

// ---- Reading the canvas

pub fn Desk.color(self, name: Str, east: F64 = 0.0, south: F64 = 0.0) -> Color {
  (x, y) = @pixel(name, east: east, south: south)
  found = @tab.color_at(board(), x, y)
  Color { red: found.r, green: found.g, blue: found.b }
}

// What the face of a square's marker says, or "none" if it hasn't one.
pub fn Desk.marker(self, name: Str) -> Text {
  face = @color(name, east: -0.175)
  if face == colors.paper { return "short" }
  if face == colors.good { return "exact" }
  if face == colors.bad { "over" } else { "none" }
}

// The height of the chimney whose base is drawn on a square, as told by its paint.
pub fn Desk.base(self, name: Str) -> Int? {
  paint = @color(name, east: -0.345, south: 0.22)
  heights: List<Height> = [3, 4, 5, 6, 7, 8, 9]
  Int(try heights.first_where(height => colors.paint_for(height) == paint))
}

// Counts the bricks drawn on a square, of which there may be up to four.
pub fn Desk.bricks(self, name: Str) -> Int {
  if @color(name) == colors.brick { return 1 }
  is_brick = [(0.125, 0.0), (0.0, -0.08), (0.125, -0.08)].map(
    ((east, south)) => @color(name, east: east, south: south) == colors.brick
  )
  if is_brick[0] { 2 } else if is_brick[1] { 3 } else if is_brick[2] { 4 } else { 0 }
}

// The note that's drawn in the middle of a square, or in its corner, as told by its shape.
pub fn Desk.note(self, name: Str, in_corner: Bool = false) -> Text {
  (nudge, size) = if in_corner { (0.3, 0.125) } else { (0.0, 0.18) }
  is_drawn = [(0.0, 0.0), (0.0, 0.78), (0.8, 0.0)].map(((east, south)) => {
    @color(name, east: nudge + east * size, south: nudge + south * size) == colors.graphite
  })

  match (is_drawn[0], is_drawn[1], is_drawn[2]) {
    (true, true, true) => "no base"
    (false, true, false) => "no rubble"
    (true, false, false) => "empty"
    (false, false, false) => "none"
    else => "a blot"
  }
}

// The squares that have a frame of this color, so far from their middles.
pub fn Desk.framed(self, color: Color, radius: F64) -> List<Text> {
  @squares()
    .filter(name => [-radius, radius].all(east => @color(name, east: east, south: 0.2) == color))
}

// The color at the middle of each placement's arrow, whether or not that's drawn.
pub fn Desk.arrow_colors(self) -> Map<Text, Color> {
  var found = Map<Text, Color>()
  for name in @squares() {
    for way in Heading.all {
      (east, south) = (0.36 * F64(way.across), 0.36 * F64(way.down))
      found["{way.name} from {name}"] = @color(name, east: east, south: south)
    }
  }

  found
}

// The placements whose arrows have this color in the middle, which for a crossed one is red.
pub fn Desk.arrows(self, color: Color) -> List<Text> {
  @arrow_colors().filter((_, drawn) => drawn == color).keys()
}
