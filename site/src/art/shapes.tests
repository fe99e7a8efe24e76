const red = Color(0xff0000)
const blue = Color(0x0000ff)

test "a thing's marks turn with it, and the later one lies on top" {
  figure = Figure { width: 20, depth: 6, marks: [box(0, 0, 20, 6, red), disc(7, 0, 2, blue)] }
  thing = Thing { figure, x: 50, y: 50, steps: 3 }
  expect thing.color_at(50, 57) == blue and thing.color_at(50, 43) == red
  expect thing.color_at(57, 50) is none
}

expect Shape.box(10, 10, 4).covers(4.9, 0) and not Shape.box(10, 10, 4).covers(4.5, 4.5)
expect Shape.ring(5, 2).covers(0, 5.9) and not Shape.ring(5, 2).covers(0, 3.9)
expect Shape.bar(3, 3, 2).covers(3.5, 3.5) and not Shape.bar(3, 3, 2).covers(1, -1)
