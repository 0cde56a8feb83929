// How the page tests find squares on the canvas, and read what's drawn there.
import test_tabs { BrowserTab, css, open_blank_tab, open_tab, wait }
import ./picture/colors { Color }
import ./rules/fall { Height }
import ./rules/grid { Heading, Side }
import ./rules/samples { cell }
import ./rules/works { LevelNumber, Works, from_code }

pub fn board() -> Text { css("#board") }

// A tab with a yard open in it.
pub data Desk { tab: BrowserTab, side: Int }

// The pixel that's so far east and south of a square's middle. The grass is 0.62 of a square wide.
pub fn Desk.pixel(self, name: Str, east: F64 = 0.0, south: F64 = 0.0) -> (F64, F64) {
  square = @tab.bounding_box(board()).width / (F64(@side) + 1.24)
  ((F64(cell(name).column) + 1.12 + east) * square, (F64(cell(name).row) + 1.12 + south) * square)
}

pub fn Desk.color(self, name: Str, east: F64 = 0.0, south: F64 = 0.0) -> Color {
  (x, y) = @pixel(name, east: east, south: south)
  found = @tab.color_at(board(), x, y)
  Color { red: found.r, green: found.g, blue: found.b }
}

// What the face of a square's marker says, or "none" if it hasn't one.
pub fn Desk.marker(self, name: Str) -> Text {
  face = @color(name, east: -0.175)
  if face == colors.paper { return "short" }
  if face == colors.good { return "exact" }
  if face == colors.bad { "over" } else { "none" }
}

pub fn Desk.point_at(self, name: Str) {
  (x, y) = @pixel(name)
  @tab.point_at(board(), x, y)
}

pub fn Desk.click(self, name: Str) {
  @point_at(name)
  @tab.pointer_down()
  @tab.pointer_up()
}

// Drags from one square to another, and doesn't let go.
pub fn Desk.stretch(self, from: Str, to: Str) {
  @point_at(from)
  @tab.pointer_down()
  @point_at(to)
}

pub fn Desk.drag(self, from: Str, to: Str) {
  @stretch(from, to)
  @tab.pointer_up()
}

pub fn Desk.message(self) -> Text { @tab.texts(css(".message")).join("") }

// The height of the chimney whose base is drawn on a square, as told by its paint.
pub fn Desk.base(self, name: Str) -> Int? {
  paint = @color(name, east: -0.345, south: 0.22)
  heights: List<Height> = [3, 4, 5, 6, 7, 8, 9]
  Int(try heights.first_where(height => colors.paint_for(height) == paint))
}

// Counts the bricks drawn on a square, of which there may be up to four.
pub fn Desk.bricks(self, name: Str) -> Int {
  if @color(name) == colors.brick { return 1 }
  is_brick = [(0.125, 0.0), (0.0, -0.08), (0.125, -0.08)].map(
    ((east, south)) => @color(name, east: east, south: south) == colors.brick
  )
  if is_brick[0] { 2 } else if is_brick[1] { 3 } else if is_brick[2] { 4 } else { 0 }
}

// The first yard. Its answer is that the 3 fell south from B2, and the 4 fell west from E4.
//
//       A B C D E
//     1 0 . . . .
//     2 . . . # .
//     3 # 3 . . .
//     4 1 4 2 . .
//     5 . . # . 0
pub fn first_yard() -> Desk { Desk { tab: open_tab("/"), side: 5 } }

// Follows a link to a yard, and waits for that to be surveyed.
pub fn open_in(tab: BrowserTab, code: Str) -> Desk {
  tab.visit("/?yard={code}")
  wait(100ms)
  Desk { tab, side: (from_code(code) else panic("no such yard")).puzzle().yard.side }
}

// The chimneys' heights, each followed by where it lies.
pub fn Desk.rack(self) -> List<Text> {
  @tab.texts(css(".rack li")).map(text => text.words().list().join(""))
}

pub fn Desk.press(self, keys: Str) {
  for key in keys.words() { @tab.press(key) }
}

// Asks for a hint, and reads it to its last page.
pub fn Desk.read_hint(self) {
  @tab.click("Hint")
  while @tab.is_visible("Rule them out") { @tab.click("Rule them out") }
}

pub fn Desk.take_hint(self) {
  @read_hint()
  @tab.click("Fix it there")
}

pub fn solved_first_yard() -> Desk {
  desk = first_yard()
  desk.tab.set_frame_rate(5)
  desk.drag("E4", "A4")
  desk.drag("B2", "B5")
  desk
}

pub fn Desk.title(self) -> Text { @tab.texts(css("aside h2")).join("") }

// The squares that have a frame of this color, so far from their middles.
pub fn Desk.framed(self, color: Color, radius: F64) -> List<Text> {
  grid.all_cells(Side.of(@side) else panic("no map is that size"))
    .map(square => square.name())
    .filter(name => [-radius, radius].all(east => @color(name, east: east, south: 0.2) == color))
}

// How many open placements the rack gives each chimney.
pub fn Desk.counts(self) -> Text { @tab.texts(css(".rack .count")).join(" ") }

pub fn pencil_in(code: Str) -> Desk {
  desk = open_in(open_blank_tab(), code)
  desk.tab.click("Pencil")
  desk
}

// The note that's drawn in the middle of a square, or in its corner, as told by its shape.
pub fn Desk.note(self, name: Str, in_corner: Bool = false) -> Text {
  (nudge, size) = if in_corner { (0.3, 0.125) } else { (0.0, 0.18) }
  is_drawn = [(0.0, 0.0), (0.0, 0.78), (0.8, 0.0)].map(((east, south)) => {
    @color(name, east: nudge + east * size, south: nudge + south * size) == colors.graphite
  })

  match (is_drawn[0], is_drawn[1], is_drawn[2]) {
    (true, true, true) => "no base"
    (false, true, false) => "no rubble"
    (true, false, false) => "empty"
    (false, false, false) => "none"
    else => "a blot"
  }
}

// The placements whose arrows have this color in the middle, which for a crossed one is red.
pub fn Desk.arrows(self, color: Color) -> List<Text> {
  grid.all_cells(Side.of(@side) else panic("no map is that size")).flat_map(square => {
    Heading.all
      .filter(
        way => @color(square.name(), east: 0.35 * F64(way.across), south: 0.35 * F64(way.down))
          == color
      )
      .map(way => "{way.name} from {square.name()}")
  })
}

pub fn chimney(height: Height) -> Text { css(".rack button[aria-label^='The {height},']") }

pub fn Desk.finding(self) -> Text { @tab.texts(css(".study span")).join("") }

// Steps through the placements of whatever is being studied, and gives their names.
pub fn Desk.step_through(self) -> List<Text> {
  var names = List<Text>()
  while @tab.is_enabled("Next placement") {
    @tab.click("Next placement")
    if names.has(@finding()) { break }
    names.push(@finding())
  }

  names
}

// Goes to a numbered yard by its tile. Following a link would load the page afresh.
pub fn choose_in(tab: BrowserTab, number: LevelNumber) -> Desk {
  works = Works.numbered(number)
  tab.click("Yards")
  tab.click(css(".tile[aria-label^='{works.title()}']"))
  Desk { tab, side: works.puzzle().yard.side }
}

pub type Pointer = mouse | finger

// Clicks or taps at a point of the window, whatever is there.
pub fn Desk.press_at(self, pointer: Pointer, point: (F64, F64), is_double: Bool = false) {
  top = css(if @tab.count(css("dialog")) > 0 { "dialog" } else { "html" })
  box = @tab.bounding_box(top)
  (x, y) = (point.0 - box.x, point.1 - box.y)
  if pointer == :mouse {
    @tab.point_at(top, x, y)
    if is_double { return @tab.double_click(top) }
    @tab.pointer_down()
    return @tab.pointer_up()
  }

  @tab.finger_down(top, x, y)
  @tab.finger_up()
  if is_double {
    // A finger never comes down on quite the same place.
    wait(150ms)
    @press_at(pointer, (point.0 + 3.0, point.1 - 2.0))
  }
}

// The point of the window that's in the middle of a square.
pub fn Desk.over(self, name: Str) -> (F64, F64) {
  (map, (x, y)) = (@tab.bounding_box(board()), @pixel(name))
  (map.x + x, map.y + y)
}

// The point of the window that's this share of the way across an element.
pub fn Desk.across(self, target: Str, share: F64 = 0.5) -> (F64, F64) {
  box = @tab.bounding_box(target)
  (box.x + box.width * share, box.y + box.height / 2.0)
}
