// What visitors see in the parlor.
import ./paints {
  Cloth, brass, candlelight, clay, cloths, dark_leaf, ebony, flame, gold, ivory, leaf, mahogany,
  marble, oak, walnut,
}
import ./shapes { Figure, Mark, around, bar, box, disc, ring, spaced }

pub fn fireplace() -> Figure {
  hearth = [box(0, 0, 34, 16, marble, corner: 2), box(0, -1, 20, 10, ebony, corner: 2)]
  fire = [
    bar(-6, 1.5, 5, -1, 2.2, walnut), bar(-5, -1, 6, 1.5, 2.2, mahogany),
    disc(-2.6, -0.4, 2.6, flame), disc(2.6, -0.4, 2.4, flame), disc(0, 0, 3.3, flame),
    disc(0, -0.2, 1.8, candlelight), bar(-11, 5.5, 11, 5.5, 0.9, brass),
  ]
  mantel = [
    box(-14, -3, 6, 10, ivory), box(14, -3, 6, 10, ivory), box(0, -5.8, 34, 4.4, mahogany),
    box(0, -5.8, 6, 2.4, gold, corner: 1), disc(12, -5.8, 1.7, gold), disc(12, -5.8, 0.7, ivory),
  ]
  Figure { width: 34, depth: 16, marks: hearth[..] + fire + mantel }
}

pub fn bookcase() -> Figure {
  var marks: List<Mark> = [box(0, 0, 26, 9, walnut), box(0, 0.5, 24, 6.4, ebony)]
  for index, x in spaced(11, 2.1) {
    color = if index % 4 == 1 { gold } else { cloths[index * 3 % cloths.size].light }
    height = 4.4 + F64(index * 5 % 3) * 0.7
    marks.push(box(x, height / 2.0 - 2.5, 1.9, height, color))
  }

  Figure { width: 26, depth: 9, marks }
}

// An armchair has one cushion, and a sofa has three.
pub fn seat(cushions: Size, cloth: Cloth) -> Figure {
  width = F64(cushions) * 9.0 + 7.0
  arm = width / 2.0 - 1.8
  var marks: List<Mark> = [box(0, -0.5, width - 1.0, 14, walnut, corner: 3)]
  marks += spaced(cushions, 9).map(x => box(x, 2, 9, 11, cloth.light, corner: 2))
  marks += [-arm, arm].map(x => box(x, 1, 3.6, 12, cloth.dark, corner: 1.8))
  marks.push(box(0, -5, width - 2.0, 4.4, cloth.dark, corner: 2.2))
  marks += spaced(cushions * 2, 4.5).map(x => disc(x, -5, 0.45, gold))
  if cushions > 1 { marks.push(box(-arm + 5.0, 0, 5.5, 5, ivory, corner: 1.6)) }
  Figure { width, depth: 15, marks }
}

pub fn tea_table() -> Figure {
  var marks: List<Mark> = [disc(0, 0, 8, mahogany)]
  marks += around(14, 5.4).map(((x, y)) => disc(x, y, 1.3, ivory))
  marks += [
    disc(0, 0, 5.6, ivory),
    bar(0, -1, 3.6, -2.8, 0.9, cloths[2].light),
    disc(0, -1, 2.3, cloths[2].light),
    disc(0, -1, 0.8, ivory),
    disc(-3, 2.6, 1.3, gold),
    disc(-3, 2.6, 0.7, walnut),
    disc(2.4, 3, 1.3, gold),
    disc(2.4, 3, 0.7, walnut),
  ]
  Figure { width: 16, depth: 16, marks }
}

pub fn chess_table() -> Figure {
  var marks: List<Mark> = [box(0, 0, 14, 14, walnut, corner: 1.5), box(0, 0, 11, 11, ivory)]
  for row, y in spaced(4, 2.7) {
    for column, x in spaced(4, 2.7) {
      if (row + column) % 2 == 1 { marks.push(box(x, y, 2.7, 2.7, ebony)) }
    }
  }

  marks += [disc(-4.05, -4.05, 0.9, clay), disc(1.35, 4.05, 0.9, gold)]
  Figure { width: 14, depth: 14, marks }
}

pub fn piano(cloth: Cloth) -> Figure {
  var marks: List<Mark> = [box(0, -3.5, 28, 13, ebony, corner: 1), box(0, -5.5, 7, 4.5, ivory)]
  marks += spaced(14, 1.8).map(x => box(x, 0.8, 1.8, 4, ivory))
  for index, x in spaced(13, 1.8) {
    if index % 7 != 2 and index % 7 != 6 { marks.push(box(x, 0, 1, 2.4, ebony)) }
  }

  marks += [disc(-10, -6, 1.5, gold), box(0, 7, 14, 5.6, cloth.light, corner: 2)]
  Figure { width: 28, depth: 20, marks }
}

pub fn writing_desk(cloth: Cloth) -> Figure {
  marks = [
    disc(0, 4.5, 4.6, cloth.light),
    bar(-3.5, 8.2, 3.5, 8.2, 1.5, walnut),
    box(0, -3.5, 26, 12, mahogany, corner: 1),
    box(0, -3, 15, 8, dark_leaf),
    box(-1.5, -2.8, 4.6, 6, ivory),
    bar(3, -1, 5.5, -5.5, 0.7, ivory),
    disc(10, -6, 1.3, ebony),
    disc(-10, -5.5, 2.4, gold),
    disc(-10, -5.5, 1.2, candlelight),
  ]
  Figure { width: 26, depth: 19, marks }
}

pub fn sideboard() -> Figure {
  var marks: List<Mark> = [box(0, 0, 26, 10, mahogany, corner: 1.5), box(0, 0, 23, 5, ivory)]
  marks += [
    disc(0, 0, 3.4, gold),
    disc(-1, -0.6, 1.3, flame),
    disc(1.2, -0.4, 1.2, leaf),
    disc(0, 1.3, 1.2, cloths[0].light),
  ]
  marks += [-8.0, 8.0].flat_map(x => [disc(x, 0, 2.4, cloths[2].light), disc(x, 0, 1.4, ivory)])
  Figure { width: 26, depth: 10, marks }
}

pub fn tall_clock() -> Figure {
  marks = [
    box(0, 0, 10, 10, walnut, corner: 1), disc(0, 0, 4, gold), disc(0, 0, 3.2, ivory),
    bar(0, 0, 0, -2.6, 0.5, ebony), bar(0, 0, 1.7, 0.6, 0.6, ebony),
  ]
  Figure { width: 10, depth: 10, marks }
}

pub fn fern() -> Figure {
  var marks: List<Mark> = [disc(0, 0, 4.4, clay)]
  marks += around(7, 5).map(((x, y)) => bar(0, 0, x, y, 2, dark_leaf))
  marks += around(5, 3.4, start: 0.4).map(((x, y)) => bar(0, 0, x, y, 1.9, leaf))
  Figure { width: 12, depth: 12, marks }
}

pub fn lamp() -> Figure {
  var marks = around(10, 3.6).map(((x, y)) => disc(x, y, 1.2, gold))
  marks += [disc(0, 0, 4, candlelight), disc(0, 0, 1.4, ivory)]
  Figure { width: 10, depth: 10, marks }
}

pub fn cat() -> Figure {
  marks = [
    bar(-4, 1.5, -2, 3.6, 1.5, clay),
    bar(-2, 3.6, 2, 3.6, 1.5, clay),
    box(-0.8, 0, 8, 6, flame, corner: 3),
    bar(-2.6, -2.4, -2.2, -0.6, 0.7, clay),
    bar(-0.6, -2.6, -0.5, -0.8, 0.7, clay),
    bar(3, 0, 2.2, -2, 1.3, clay),
    bar(3, 0, 4.8, -1.5, 1.3, clay),
    disc(3.2, 0.6, 2.2, flame),
    bar(2.1, 0.7, 2.7, 0.9, 0.3, ebony),
    bar(3.7, 1, 4.3, 0.9, 0.3, ebony),
    disc(3.1, 1.8, 0.6, ivory),
  ]
  Figure { width: 11, depth: 9, marks }
}

pub fn rug(cloth: Cloth) -> Figure {
  var marks = spaced(19, 2.2).map(y => bar(-32.5, y, 32.5, y, 0.8, ivory))
  marks += [box(0, 0, 61, 43, cloth.dark), box(0, 0, 52, 34, gold), box(0, 0, 50, 32, cloth.light)]
  for x in spaced(10, 6.25) { marks += [-19.2, 19.2].map(y => disc(x, y, 1.1, ivory)) }
  for y in spaced(5, 6.4) { marks += [-28.1, 28.1].map(x => disc(x, y, 1.1, ivory)) }
  for (x, y) in [(22.0, 14.0), (22.0, -14.0), (-22.0, 14.0), (-22.0, -14.0)] {
    marks += [bar(x, 0, 0, y, 1.2, gold), disc(x * 0.9, y * 0.8, 2.4, cloth.dark)]
  }

  Figure { width: 66, depth: 43, marks, is_flat: true }
}

pub fn oval_rug(cloth: Cloth) -> Figure {
  var marks = List<Mark>()
  for index, color in [cloth.dark, gold, cloth.light, ivory, cloth.dark, cloth.light] {
    inset = [0.0, 3.0, 4.2, 9.0, 10.0, 13.0][index]
    marks.push(box(0, 0, 66.0 - inset * 2.0, 44.0 - inset * 2.0, color, corner: 22.0 - inset))
  }

  for x in spaced(5, 5.5) { marks += [-15.4, 15.4].map(y => disc(x, y, 1.1, gold)) }
  Figure { width: 66, depth: 44, marks, is_flat: true }
}

pub fn doormat(cloth: Cloth) -> Figure {
  var marks: List<Mark> = [box(0, 0, 22, 9, cloth.dark, corner: 1)]
  marks += spaced(5, 4).map(x => box(x, 0, 1.4, 6.4, oak))
  Figure { width: 22, depth: 9, marks, is_flat: true }
}
