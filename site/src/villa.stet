// The ten rooms of the villa, in the order that they teach the game.
import ./floor { Floor, read_motif }
import ./grid { Cell, Grid, Point, Slab }
import ./site { Car, Site }
import ./symmetry { Pivot, Symmetry }

// A site as it's written down. Its floor is the motif, which starts at `corner`, copied by the
// symmetries.
pub data Room {
  id: Text,
  name: Text,
  story: Text,
  grid: Grid,
  symmetries: List<Symmetry>,
  opened: List<Slab>,
  cars: List<Slab> = [],
  permit: Size,
  par: Size,
  corner: Cell = Cell { x: 0, y: 0 },
  motif: Text,
}

pub fn Room.floor(self) -> Floor {
  motif = read_motif(@motif, @corner)
  Floor.lay(@grid, motif, @symmetries) else panic("a room's motif fills its floor")
}

pub fn Room.site(self) -> Site {
  Site {
    id: @id,
    name: @name,
    story: @story,
    floor: @floor(),
    symmetries: @symmetries,
    opened: @opened,
    cars: @cars.map(front => Car { front }),
    permit: @permit,
    par: @par,
  }
}

fn slab(column: Int, row: Int) -> Slab { Slab { column, row } }

pub const rooms: List<Room> = [
  Room {
    id: "doorstep",
    name: "The Doorstep",
    story: "A drain crew has broken into the porch of a Roman villa. Find the floor's symmetries, "
      + "and you can draw all of it while lifting only a few slabs.",
    grid: Grid { columns: 5, rows: 3 },
    symmetries: [:mirror(:upright(25)), :mirror(:level(15))],
    opened: [slab(2, 1), slab(1, 1), slab(1, 0)],
    cars: [slab(4, 0)],
    permit: 5,
    par: 3,
    motif: """
      #############
      #.........#bb
      #.rr.r...#bb.
      #.rrrr..#bb.g
      #..rr..#bb.gg
      #.v...#bb.grr
      #v.v.#bb.ggr.
      #.v.#bb.ggr.#
      """,
  },
  Room {
    id: "atrium",
    name: "The Atrium",
    story: "A great rosette lies under the staff bays. Upright and level mirrors won't be enough"
      + " here, so look along the diagonals.",
    grid: Grid { columns: 5, rows: 5 },
    symmetries: [:mirror(:upright(25)), :mirror(:level(25)), :mirror(:falling(0))],
    opened: [slab(2, 2), slab(2, 1)],
    permit: 7,
    par: 4,
    motif: """
      #############
      #r.rrrr###ggg
      #.g.r##gggbb.
      #r.r##gbbbb.r
      #rr#ggbbbb.rr
      #r##gbbbbb.rr
      #r#gbb...b.rr
      ##gbbb.vv.b.r
      ##gbbb.vvv..r
      ##gbbbb.vv..#
      #gbb...b..##g
      #gb.rrr...#g.
      #g.rrrrrr#g.r
      """,
  },
  Room {
    id: "pond",
    name: "The Fishpond",
    story: "No mirror fits this one. Whatever swims here goes round and round the lily in the "
      + "middle.",
    grid: Grid { columns: 5, rows: 5 },
    symmetries: [:quarter_turn(Pivot { x: 25, y: 25 })],
    opened: [slab(2, 2), slab(1, 0)],
    cars: [slab(0, 0)],
    permit: 8,
    par: 5,
    motif: """
      ##..##..##..#
      .bbbbbbbbbbbb
      .bbbbbbrrrbbb
      #bbbbggggggbb
      #bbg.ggrggrgb
      .bgg#ggrggrgg
      .bb.......ggb
      #bbbb.....bbb
      #bbbbbbrrbbbb
      .bbbbbbbbbbbb
      .bbrrbrrbbbvv
      #bbbrrrbbbvv.
      #bbbbgbbbbv.g
      """,
  },
  Room {
    id: "corridor",
    name: "The Long Corridor",
    story: "Waves run the length of a passage. Find the same tile in two of them, and you have "
      + "the distance at which they repeat.",
    grid: Grid { columns: 7, rows: 3 },
    symmetries: [:mirror(:level(15)), :repeat(8, 0)],
    opened: [slab(2, 1), slab(2, 0)],
    permit: 6,
    par: 3,
    motif: """
      ########
      ........
      ...bbb..
      ..bb..b.
      .bb..bb.
      bbbb....
      bbbbbbbb
      grrrg.#.
      """,
  },
  Room {
    id: "ivy",
    name: "The Ivy Walk",
    story: "A vine climbs and dips beside the garden, and every other leaf hangs upside down.",
    grid: Grid { columns: 7, rows: 3 },
    symmetries: [:mirror(:upright(27)), :half_turn(Point { x: 35, y: 15 }), :repeat(16, 0)],
    opened: [slab(3, 1)],
    cars: [slab(2, 0)],
    permit: 7,
    par: 4,
    corner: Cell { x: 5, y: 0 },
    motif: """
      rrrrrrrrr
      #g#g#g#g#
      v......r.
      vv.......
      vvv....##
      vvv...#.#
      #vv..#..#
      #...#...#
      """,
  },
  Room {
    id: "baths",
    name: "The Peacock Baths",
    story: "Feathers overlap from wall to wall, and each row sits in the gaps of the one above "
      + "it.",
    grid: Grid { columns: 7, rows: 5 },
    symmetries: [:mirror(:upright(35)), :repeat(7, 8), :repeat(-7, 8)],
    opened: [slab(3, 2)],
    cars: [slab(3, 0), slab(6, 3)],
    permit: 8,
    par: 5,
    corner: Cell { x: 3, y: 0 },
    motif: """
      vv#.vvvv
      v#.vvvgg
      v#.vvgbb
      #.vvgbbb
      #.vvgbb#
      ##vvgbbb
      .###vgbb
      ....##gg
      """,
  },
  Room {
    id: "hall",
    name: "The Dining Hall",
    story: "The best room in the house is a hall of mirrors. Not all of them pass through the "
      + "first trench.",
    grid: Grid { columns: 7, rows: 5 },
    symmetries: [
      :mirror(:upright(25)), :mirror(:falling(0)), :mirror(:upright(43)), :mirror(:level(25)),
      :repeat(18, 0), :repeat(0, 18),
    ],
    opened: [slab(2, 2)],
    cars: [slab(3, 1), slab(0, 3)],
    permit: 9,
    par: 6,
    corner: Cell { x: 3, y: 3 },
    motif: """
      #rggg..bbb
      rgg..bb...
      gg..b...##
      g..b..##..
      g.b..#....
      .b..#v..rr
      .b.#..v.rr
      b..#...v.r
      b.#..rr.g.
      b.#..rrr.g
      """,
  },
  Room {
    id: "court",
    name: "The Flower Court",
    story: "These petals almost have a mirror, but they all lean the same way. There's more than"
      + " one point that they turn on.",
    grid: Grid { columns: 7, rows: 5 },
    symmetries: [:quarter_turn(Pivot { x: 35, y: 25 }), :repeat(16, 0), :repeat(0, 16)],
    opened: [slab(3, 2)],
    cars: [slab(4, 1), slab(1, 3)],
    permit: 9,
    par: 6,
    corner: Cell { x: 1, y: 4 },
    motif: """
      vbbbbb#r.
      vbbbbbb#r
      bb..bbbb#
      b.gg.bbbb
      .ggr.bbbb
      .grr.bbbb
      .rr.bbbbb
      b..bbbbbb
      #b...bbvv
      """,
  },
  Room {
    id: "ducks",
    name: "The Duck Yard",
    story: "Nothing here is mirrored, and nothing turns. The ducks just follow one another, and "
      + "not in straight rows.",
    grid: Grid { columns: 7, rows: 5 },
    symmetries: [:repeat(12, 3), :repeat(-4, 8)],
    opened: [slab(2, 2), slab(2, 1)],
    cars: [slab(0, 0), slab(5, 3)],
    permit: 10,
    par: 7,
    motif: """
      ......r..bb.##..
      .....rrrbbbb#...
      .....rrrrbbr...g
      ......rrrrr.....
      .......g.g......
      .vv.............
      v#vv............
      gvv......#......
      """,
  },
  Room {
    id: "governor",
    name: "The Governor's Room",
    story: "The last floor has both turns and mirrors, but no mirror passes through the center "
      + "of a quarter turn.",
    grid: Grid { columns: 7, rows: 5 },
    symmetries: [
      :quarter_turn(Pivot { x: 35, y: 25 }),
      :mirror(:upright(47)),
      :mirror(:level(37)),
      :repeat(24, 0),
      :repeat(0, 24),
    ],
    opened: [slab(3, 2)],
    cars: [slab(4, 3), slab(2, 0), slab(6, 0)],
    permit: 8,
    par: 4,
    corner: Cell { x: 5, y: 0 },
    motif: """
      .v###.g
      vb###..
      #####..
      ###...g
      #...ggr
      ..ggrrr
      ggrrrr.
      """,
  },
]
