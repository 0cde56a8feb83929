import test_tabs { wait }
import ../page { Desk, board, solved_first_yard }
import ../rules/samples { cell, fall_of }
import ../rules/works
import ./colors { Color }

with test_tabs

// The color that's drawn over a square of the first yard, at some height above the ground.
fn color_over(desk: Desk, name: Str, z: F64, seconds: F64) -> Color {
  falls = [fall_of(3, "B2", :south), fall_of(4, "E4", :west)]
  picture = FinalePicture { yard: works.Works.numbered(1).puzzle().yard, falls, seconds, turn: 0.0 }
  (x, y) = picture.camera().project(center_of(cell(name)).plus(Point { z }))
  zoom = desk.tab.bounding_box(board()).width / space.canvas_size
  found = desk.tab.color_at(board(), x * zoom, y * zoom)
  Color { red: found.r, green: found.g, blue: found.b }
}

// Brick is redder than anything else in the yard, including the ochre paint of the 3.
fn is_brick(color: Color) -> Bool { color.red > color.green * 7 / 4 }

fn heaps_drawn(desk: Desk, seconds: F64) -> List<Text> {
  names = grid.all_cells(5).map(square => square.name())
  names.filter(name => is_brick(color_over(desk, name, -0.1, seconds)))
}

test "the chimneys stand on their bases, and then leave heaps on just the squares of their falls" {
  desk = solved_first_yard()
  wait(3400ms)
  expect is_brick(color_over(desk, "B2", 1.5, 3.4)) and is_brick(color_over(desk, "E4", 2.5, 3.4))
  expect not is_brick(color_over(desk, "B4", -0.1, 3.4))
  wait(7s)
  expect heaps_drawn(desk, 10.4) == ["B3", "A4", "B4", "C4", "D4", "B5"]
  expect not is_brick(color_over(desk, "E4", 2.5, 10.4))
}

test "a square's rubble, which its marker and its heap both show, grows as each chimney lands" {
  falls = [fall_of(3, "B2", :south), fall_of(4, "E4", :west)]
  yard = works.Works.numbered(1).puzzle().yard
  moments = [lands_at(0) - 0.01, lands_at(0), lands_at(1)]
  pictures = moments.map(seconds => FinalePicture { yard, falls, seconds, turn: 0.0 })
  expect pictures.map(picture => picture.rubble_on(cell("B4"))) == [0, 2, 4]
}
