// The numbered yards, from the easiest to the hardest. Their answers aren't kept, but deduced.
import ./fall { Height }

pub data Level { name: Text, heights: List<Height>, map: Text }

pub const levels: List<Level> = [
  Level {
    name: "Potter’s Corner",
    heights: [3, 4],
    map: """
      0 . . . .
      . . . # .
      # 3 . . .
      1 4 2 . .
      . . # . 0
      """,
  },
  Level {
    name: "Claypit Lane",
    heights: [3, 4, 5],
    map: """
      1 0 # . . .
      . . . . . .
      2 . . 3 2 4
      2 . . # . 2
      3 . . # 0 2
      . . . # # .
      """,
  },
  Level {
    name: "Marl End",
    heights: [3, 4, 5],
    map: """
      . # . # . #
      . 0 . . . 0
      . . 3 2 4 0
      . . 0 # . .
      . 3 . 2 4 1
      . . . # . .
      """,
  },
  Level {
    name: "The Pug Mill",
    heights: [3, 4, 5],
    map: """
      . # 1 . . .
      . . 5 2 . 4
      . . . # . .
      . . . . # 2
      . . # . . 2
      . . . # . .
      """,
  },
  Level {
    name: "Canal Wharf",
    heights: [3, 4, 5, 6],
    map: """
      . . . . . . 1
      1 5 2 3 . # 2
      . 2 . 0 . . 2
      . . . . 0 . 2
      . . . . # # .
      1 4 . . . # .
      . 1 . . . # #
      """,
  },
  Level {
    name: "Cinder Hill",
    heights: [3, 4, 5, 6],
    map: """
      0 . . # . . .
      . . . . 3 2 #
      . . 3 . 4 3 #
      . . . # 1 . .
      1 2 2 2 2 6 .
      . . # . . . #
      . . . . . . 0
      """,
  },
  Level {
    name: "Tilers’ Field",
    heights: [3, 4, 5, 6],
    map: """
      1 . . 3 . . . .
      . . . 2 . 1 1 .
      # # . . # . . #
      . . 2 0 . . . .
      . . . . . . . .
      . . 3 # . . # .
      # . . . . 0 . .
      . . . # . # . .
      """,
  },
  Level {
    name: "Drying Grounds",
    heights: [3, 4, 5, 6, 7],
    map: """
      . . . # . 1 # .
      . # . # . . . .
      # . . . 0 . . .
      . 3 . . . 3 # 0
      . 2 0 . # . . .
      1 4 . 2 . . 3 .
      . . . . 0 . . .
      . 1 . . . . . 1
      """,
  },
  Level {
    name: "Clinker Bank",
    heights: [3, 4, 5, 6, 7],
    map: """
      . . . . # # # .
      . 1 . 5 . 2 . .
      . # . . . . . .
      2 . . 2 . . 0 .
      . . # . . 1 # .
      . . . 4 . 4 1 0
      3 . . 0 0 . . .
      . . # . . . . .
      """,
  },
  Level {
    name: "Hoffmann’s Kilns",
    heights: [3, 4, 5, 6, 7],
    map: """
      # # 0 # . . . . .
      . 0 2 2 2 3 . . 0
      . . . . . . . 2 2
      . . 2 . . # . . .
      . . 2 . 3 . . . .
      . # 3 . # . # # .
      0 . . . . # . # .
      . . . 0 . . . . .
      . . . . . # . . .
      """,
  },
  Level {
    name: "Fletton Sidings",
    heights: [3, 4, 5, 6, 7, 8],
    map: """
      . . 1 . # . . # # 0
      . 1 . . . 2 4 . . .
      # 3 4 . . 2 4 3 . .
      . 2 . . . . 2 . # .
      . 2 . 0 . . 2 0 # .
      . 3 . . # # . . . #
      . . 2 . 0 . 1 . . #
      . . 6 . 2 1 . 0 0 .
      . . . . . . # . . 0
      . # . # . . . . . #
      """,
  },
  Level {
    name: "Seven Sisters",
    heights: [3, 4, 5, 6, 7, 8, 9],
    map: """
      . . . # . . 1 . 0 .
      . . . . 1 2 . . . .
      1 2 2 2 . 2 . . . .
      # . . # # . . . . .
      # . . . 0 3 4 . . #
      . . . . 3 4 . 2 1 .
      . . . # . . . # . .
      . 3 2 . 2 . . . . 1
      . . . 0 . . . . . .
      . . . # # . . . . #
      """,
  },
]
