// What the owner keeps behind the walls. Any part that moves lies on a base that doesn't, so that a
// machine can be drawn again over its own picture.
import ./paints {
  acid, blueprint, brass, candlelight, clay, copper, ebony, flame, gold, iron, ivory, leaf,
  mahogany, oak, potion, spark, steel, walnut,
}
import ./shapes { Figure, Mark, around, bar, box, disc, gear, ring, spaced }

pub fn large() -> List<Figure> {
  [workbench(), laboratory(), engine(), boiler(), automaton(), orrery(), lightning_coil()]
}

pub fn small() -> List<Figure> {
  [drafting_table(), cauldron(), batteries(), dynamo(), anvil()]
}

// A lantern isn't one, and nor is a crate, a barrel or a pipe.
pub fn is_machine(figure: Figure) -> Bool { large().has(figure) or small().has(figure) }

fn workbench() -> Figure {
  marks = [
    box(0, 0, 34, 15, oak, corner: 1),
    box(0, -6, 34, 3, walnut),
    box(-13, 3, 5, 7, iron),
    bar(-15.5, 6.3, -10.5, 6.3, 0.9, steel),
    bar(-7, 4.5, -4, -2, 1.3, mahogany),
    bar(-6, -2.9, -2.2, -1.2, 2.4, steel),
    gear(3, 1.5, 4, steel, speed: 0.8),
    gear(9.4, -0.6, 2.6, copper, speed: -1.2),
    disc(14, 3.5, 2.2, iron),
    disc(14, 3.5, 1.3, candlelight).glowing(),
  ]
  Figure { width: 34, depth: 15, marks }
}

fn laboratory() -> Figure {
  var marks: List<Mark> = [box(0, 0, 30, 15, steel, corner: 1.5), box(0, 0, 27.5, 12.5, iron)]
  marks += [bar(-9, -1, 0, -2.5, 0.9, ivory), bar(0, -2.5, 9, 0, 0.9, ivory)]
  for (x, y, radius, color) in [
    (-9.0, -1.0, 4.0, acid),
    (0.0, -2.5, 2.9, spark),
    (9.0, 0.0, 3.8, potion),
  ] {
    marks += [disc(x, y, radius, color).glowing(), ring(x, y, 1.1, 0.7, ivory)]
  }

  marks += spaced(4, 2.3).map(x => disc(x, 3.8, 0.9, if x < 0.0 { flame } else { acid }))
  Figure { width: 30, depth: 15, marks }
}

fn engine() -> Figure {
  marks = [
    box(0, 0, 30, 20, iron, corner: 3),
    gear(-5.5, 0, 8, gold, speed: 0.5),
    disc(-5.5, 0, 1.8, steel),
    gear(6.8, -3.6, 4.8, copper, speed: -0.85),
    disc(6.8, -3.6, 1, steel),
    gear(9.6, 4.6, 3.6, steel, speed: 1.15),
    disc(9.6, 4.6, 0.8, gold),
  ]
  Figure { width: 30, depth: 20, marks }
}

fn boiler() -> Figure {
  var marks: List<Mark> = [box(0, 5.5, 14, 7, iron, corner: 1), box(0, 6.6, 10, 3, flame).glowing()]
  marks += spaced(4, 2.2).map(x => bar(x, 5.2, x, 8, 0.6, iron))
  marks.push(box(0, -2, 28, 14, copper, corner: 7))
  for x in [-7.0, 7.0] {
    marks += [box(x, -2, 2.2, 14, brass)]
    marks += spaced(4, 3.2).map(y => disc(x, y - 2.0, 0.45, ivory))
  }

  marks += [disc(0, -2, 4.2, iron), gear(0, -2, 3, gold, speed: 2)]
  Figure { width: 28, depth: 18, marks }
}

fn automaton() -> Figure {
  var marks: List<Mark> = [
    box(0, 0, 18, 30, steel, corner: 2),
    box(0, 0, 15.6, 27.6, iron, corner: 1),
  ]
  for side in [-1.0, 1.0] {
    marks += [
      bar(side * 2.0, 3, side * 2.6, 11, 2.6, brass),
      box(side * 3.0, 12, 3.6, 2.2, copper, corner: 1),
      bar(side * 4.4, -5, side * 6.0, 1.5, 2, brass),
      disc(side * 6.0, 2.4, 1.3, copper),
    ]
  }

  marks += [
    box(0, -1.4, 8.6, 10, gold, corner: 2.5),
    disc(0, -1.8, 3.1, ebony),
    gear(0, -1.8, 2.1, copper, speed: 3),
    box(0, -9.6, 6.6, 6, gold, corner: 2),
    bar(-1.2, -7.9, 1.2, -7.9, 0.5, ebony),
    disc(-1.5, -10.2, 1, spark).glowing(),
    disc(1.5, -10.2, 1, spark).glowing(),
  ]
  Figure { width: 18, depth: 30, marks }
}

fn orrery() -> Figure {
  var marks: List<Mark> = [disc(0, 0, 11, brass), disc(0, 0, 10, ebony)]
  for index, color in [clay, blueprint, leaf] {
    reach = 3.8 + F64(index) * 2.3
    (x, y) = around(3, reach)[index]
    marks += [ring(0, 0, reach, 0.3, gold), disc(x, y, 1.3, color).orbiting(6.0 / reach)]
  }

  marks.push(disc(0, 0, 2.2, candlelight).glowing())
  Figure { width: 22, depth: 22, marks }
}

fn lightning_coil() -> Figure {
  var marks: List<Mark> = [box(0, 0, 20, 20, iron, corner: 4)]
  marks += around(4, 9.8, start: 0.785).map(((x, y)) => disc(x, y, 1.3, ivory))
  marks += [7.4, 6.0, 4.6].map(radius => ring(0, 0, radius, 1.3, copper))
  for (x, y) in around(3, 1) {
    (bend_x, bend_y) = (x * 5.5 - y * 1.8, y * 5.5 + x * 1.8)
    bolt = [
      bar(0, 0, bend_x, bend_y, 0.7, spark),
      bar(bend_x, bend_y, x * 9.0, y * 9.0, 0.7, spark),
    ]
    marks += bolt.map(mark => mark.orbiting(4))
  }

  marks.push(disc(0, 0, 3.2, spark).glowing())
  Figure { width: 20, depth: 20, marks }
}

fn drafting_table() -> Figure {
  marks = [
    box(0, 0, 18, 13, oak, corner: 1),
    box(0, 0, 15, 10, blueprint),
    ring(-2.6, 0, 3.2, 0.4, ivory),
    ring(2.4, 0.6, 3.2, 0.4, ivory),
    bar(-6, -3.9, 6, -3.9, 0.4, ivory),
    disc(6.6, 4.2, 1.4, candlelight).glowing(),
  ]
  Figure { width: 18, depth: 13, marks }
}

fn cauldron() -> Figure {
  var marks: List<Mark> = [
    disc(0, 0, 7, ebony),
    ring(0, 0, 6.2, 0.9, steel),
    disc(0, 0, 5, acid).glowing(),
  ]
  marks += around(3, 2.7).map(((x, y)) => disc(x, y, 0.9 + x / 8.0, ivory).orbiting(1))
  Figure { width: 14, depth: 14, marks }
}

fn batteries() -> Figure {
  var marks: List<Mark> = [box(0, 0, 18, 8, mahogany, corner: 1)]
  marks += spaced(3, 5.6).map(x => disc(x, 0, 2.5, spark).glowing())
  marks += [bar(-5.6, 0, 5.6, 0, 0.8, copper)]
  marks += spaced(3, 5.6).map(x => disc(x, 0, 0.9, gold))
  Figure { width: 18, depth: 8, marks }
}

fn dynamo() -> Figure {
  marks = [
    disc(0, 0, 7, iron),
    gear(0, 0, 5.6, gold, speed: -1.5),
    disc(0, 0, 1.4, potion).glowing(),
  ]
  Figure { width: 14, depth: 14, marks }
}

fn anvil() -> Figure {
  marks = [
    disc(0, 0, 5, oak),
    bar(0, 0, 5.8, 0, 2.2, steel),
    box(-1.8, 0, 9.6, 5, steel, corner: 0.8),
    bar(-4, 0.8, 0.5, -0.6, 1.3, flame).glowing(),
  ]
  Figure { width: 14, depth: 10, marks }
}

pub fn crate() -> Figure {
  marks = [
    box(0, 0, 11, 11, oak), box(0, 0, 8.4, 8.4, walnut),
    bar(-3.6, -3.6, 3.6, 3.6, 1.6, oak), bar(-3.6, 3.6, 3.6, -3.6, 1.6, oak),
  ]
  Figure { width: 11, depth: 11, marks }
}

pub fn barrel() -> Figure {
  var marks: List<Mark> = [disc(0, 0, 5, oak), ring(0, 0, 4.2, 0.9, iron)]
  marks += [-1.3, 1.3].map(y => bar(-3.5, y, 3.5, y, 0.3, walnut))
  marks.push(disc(2, 0, 0.7, ebony))
  Figure { width: 10, depth: 10, marks }
}

pub fn lantern() -> Figure {
  marks = [box(0, 0, 6, 6, brass, corner: 1.5), disc(0, 0, 2, candlelight).glowing()]
  Figure { width: 6, depth: 6, marks }
}

// A pipe that runs east or west and then north or south, with its middle at the origin.
pub fn pipe(east: F64, south: F64) -> Figure {
  (x, y) = (east / 2.0, south / 2.0)
  var marks = List<Mark>()
  if east != 0.0 { marks.push(bar(-x, -y, x, -y, 1.8, copper)) }
  if south != 0.0 { marks.push(bar(x, -y, x, y, 1.8, copper)) }
  marks.push(disc(x, -y, 1.6, gold))
  Figure { width: east.abs() + 4.0, depth: south.abs() + 4.0, marks, is_flat: true }
}
