// Short ways to draw flat shapes. The picture is always `width` by `height`, and CSS scales it.
import browser
import math { tau }

pub const width = 1600.0
pub const height = 1000.0

// The line that the street's buildings stand on.
pub const street_level = 560.0

pub const ink = "#3a2f3a"
pub const cream = "#fff8e8"
pub const timber = "#8a5a3c"
pub const scarlet = "#d9402f"
pub const gold = "#ffd166"

pub data Pen { context: CanvasRenderingContext2D }

pub fn Pen.box(self, x: F64, y: F64, w: F64, h: F64, color: Str) {
  @context.fill_style = color
  @context.fill_rect(x, y, w, h)
}

pub fn Pen.rounded(self, x: F64, y: F64, w: F64, h: F64, radius: F64, color: Str) {
  @context.begin_path()
  @context.round_rect(x, y, w, h, radius)
  @fill(color)
}

pub fn Pen.oval(self, x: F64, y: F64, radius_x: F64, radius_y: F64, color: Str) {
  @context.begin_path()
  @context.ellipse(x, y, radius_x, radius_y, 0, 0, tau)
  @fill(color)
}

pub fn Pen.disc(self, x: F64, y: F64, radius: F64, color: Str) {
  @oval(x, y, radius, radius, color)
}

pub fn Pen.ring(self, x: F64, y: F64, radius: F64, thickness: F64, color: Str) {
  @context.begin_path()
  @context.arc(x, y, radius, 0, tau)
  @load_stroke(thickness, color)
  @context.stroke()
}

pub fn Pen.line(self, x: F64, y: F64, to_x: F64, to_y: F64, thickness: F64, color: Str) {
  @context.begin_path()
  @context.move_to(x, y)
  @context.line_to(to_x, to_y)
  @load_stroke(thickness, color)
  @context.stroke()
}

// `path` is written as it is in SVG.
pub fn Pen.shape(self, path: Str, color: Str) {
  @context.fill_style = color
  @context.fill(Path2D(path), :nonzero)
}

pub fn Pen.stroke(self, path: Str, thickness: F64, color: Str) {
  @load_stroke(thickness, color)
  @context.stroke(Path2D(path))
}

// The text is centered on the point.
pub fn Pen.write(self, text: Str, x: F64, y: F64, size: F64, color: Str) {
  @context.font = "bold {size}px Georgia, 'Liberation Serif', serif"
  @context.text_align = :center
  @context.text_baseline = :middle
  @context.fill_style = color
  @context.fill_text(text, x, y)
}

// A band across the whole picture, whose colors blend evenly from top to bottom.
pub fn Pen.wash(self, top: F64, bottom: F64, colors: [Str]) {
  gradient = @context.create_linear_gradient(0, top, 0, bottom)
  for i, color in colors {
    gradient.add_color_stop(F64(i) / F64(colors.size - 1), color)
  }

  @context.fill_style = gradient
  @context.fill_rect(0, top, width, bottom - top)
}

// `rgb` is three numbers, such as "255 200 90".
pub fn Pen.glow(self, x: F64, y: F64, radius: F64, rgb: Str) {
  gradient = @context.create_radial_gradient(x, y, 0, x, y, radius)
  gradient.add_color_stop(0, "rgb({rgb} / 0.7)")
  gradient.add_color_stop(1, "rgb({rgb} / 0)")
  @context.fill_style = gradient
  @context.fill_rect(x - radius, y - radius, 2.0 * radius, 2.0 * radius)
}

// Blends a color into all that has been drawn so far.
pub fn Pen.tint(self, blend: GlobalCompositeOperation, color: Str, strength: F64) {
  if strength <= 0.0 { return }
  @context.save()
  @context.global_composite_operation = blend
  @context.global_alpha = strength
  @box(0, 0, width, height, color)
  @context.restore()
}

// Draws with the origin moved to a point. `turn` is clockwise, in radians.
pub fn Pen.at(self, x: F64, y: F64, draw: fn(), scale: F64 = 1.0, turn: F64 = 0.0) {
  @context.save()
  @context.translate(x, y)
  @context.rotate(turn)
  @context.scale(scale, scale)
  draw()
  @context.restore()
}

pub fn Pen.within_circle(self, x: F64, y: F64, radius: F64, draw: fn()) {
  @context.save()
  @context.begin_path()
  @context.arc(x, y, radius, 0, tau)
  @context.clip()
  draw()
  @context.restore()
}

fn Pen.fill(self, color: Str) {
  @context.fill_style = color
  @context.fill()
}

fn Pen.load_stroke(self, thickness: F64, color: Str) {
  @context.line_width = thickness
  @context.line_cap = :round
  @context.line_join = :round
  @context.stroke_style = color
}

// A number between `low` and `high` that looks random, but is always the same for one seed. So the
// scattered things in a scene are in the same places each time that it's drawn.
pub fn scatter(seed: Int, low: F64, high: F64) -> F64 {
  mix(low, high, ((F64(seed) * 12.9898).sin() * 43758.5453).floor_mod(1.0))
}

pub fn mix(from: F64, to: F64, share: F64) -> F64 { from + (to - from) * share }
