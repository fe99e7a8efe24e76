// Draws layers and things, with a pen that's scaled to inches.
import browser
import math { tau }
import ../art/layers { Layer, Paving }
import ../art/shapes { Mark, Shape, Thing, around, radians }
import ../rules/colors { Color }
import ../rules/turntable { columns, foot, rows }

pub type Pen = CanvasRenderingContext2D

pub const plan_width = F64(columns * foot)
pub const plan_height = F64(rows * foot)

const outline = "rgb(30 14 10 / 0.55)"
const outline_width = 0.28

pub fn css(color: Color, opacity: F64 = 1.0) -> Text {
  "rgb({color.red} {color.green} {color.blue} / {opacity})"
}

pub fn trace_circle(pen: Pen, x: F64, y: F64, radius: F64) {
  pen.begin_path()
  pen.arc(x, y, radius, 0, tau)
}

pub fn draw_layer(pen: Pen, layer: Layer) {
  draw_paving(pen, layer.paving)
  for thing in layer.things {
    if not thing.figure.is_flat { draw_shadow(pen, thing) }
    draw_thing(pen, thing)
  }
}

fn draw_paving(pen: Pen, paving: Paving) {
  pen.stroke_style = css(paving.joints)
  pen.line_width = outline_width
  for row in 0..(plan_height / paving.row_height).ceil().to_int_clamped(0) {
    for slab in 0..=(plan_width / paving.slab_length).ceil().to_int_clamped(0) {
      (x, y) = (F64(slab) * paving.slab_length - paving.stagger(row), F64(row) * paving.row_height)
      pen.fill_style = css(paving.shade(row, slab))
      pen.fill_rect(x, y, paving.slab_length, paving.row_height)
      pen.stroke_rect(x, y, paving.slab_length, paving.row_height)
    }
  }
}

// The shadow falls evenly all round, so that it still looks right once the thing has turned.
fn draw_shadow(pen: Pen, thing: Thing) {
  pen.save()
  pen.shadow_color = "rgb(20 8 0 / 0.45)"
  pen.shadow_blur = 10
  draw_thing(pen, thing)
  pen.restore()
}

// A machine's parts move with `seconds`, which is how long it has been running.
pub fn draw_thing(pen: Pen, thing: Thing, seconds: F64 = 0.0) {
  pen.save()
  pen.translate(thing.x, thing.y)
  pen.rotate(radians(F64(thing.steps)))
  for mark in thing.figure.marks { draw_mark(pen, mark, seconds) }
  pen.restore()
}

fn draw_mark(pen: Pen, mark: Mark, seconds: F64) {
  pen.save()
  if mark.life is :orbits(speed) { pen.rotate(speed * seconds) }
  pen.translate(mark.x, mark.y)
  if mark.life is :spins(speed) { pen.rotate(speed * seconds) }
  pen.begin_path()
  trace(pen, mark.shape)
  match mark.shape {
    :ring(_, width) | :bar(_, _, width) => {
      pen.line_cap = :round
      if width > 1.0 { stroke(pen, outline, width + outline_width) }
      stroke(pen, css(mark.color), if width > 1.0 { width - outline_width } else { width })
    }
    else => {
      pen.fill_style = css(mark.color)
      pen.fill(:evenodd)
      stroke(pen, outline, outline_width)
    }
  }

  pen.restore()
}

pub fn stroke(pen: Pen, color: Str, width: F64) {
  pen.stroke_style = color
  pen.line_width = width
  pen.stroke()
}

fn trace(pen: Pen, shape: Shape) {
  match shape {
    :box(width, height, corner) =>
      pen.round_rect(-width / 2.0, -height / 2.0, width, height, corner)
    :disc(radius) | :ring(radius, _) => pen.arc(0, 0, radius, 0, tau)
    :bar(half_x, half_y, _) => {
      pen.move_to(-half_x, -half_y)
      pen.line_to(half_x, half_y)
    }
    :gear(radius) => trace_gear(pen, radius)
  }
}

fn trace_gear(pen: Pen, radius: F64) {
  teeth = (radius * 2.0).to_int_clamped(6, 40)
  for corner, (x, y) in around(teeth * 4, 1.0) {
    reach = if corner % 4 < 2 { radius + 0.6 } else { radius - 0.6 }
    pen.line_to(x * reach, y * reach)
  }

  pen.close_path()
  for (x, y) in around(5, radius * 0.5) {
    pen.move_to(x + radius * 0.17, y)
    pen.arc(x, y, radius * 0.17, 0, tau)
  }
}
