// Pieces that several buildings share.
import ../rules/street { Street }
import ./pen { Pen, cream, scatter }

// How a building's windows look.
pub type Panes = glass | lit | boarded

pub fn panes_of(street: Street, is_abandoned: Bool) -> Panes {
  if is_abandoned { return :boarded }
  if street.has(:dusk) or street.has(:storm) { :lit } else { :glass }
}

pub fn paint_window(pen: Pen, x: F64, y: F64, w: F64, h: F64, panes: Panes) {
  pen.rounded(x - 4.0, y - 4.0, w + 8.0, h + 8.0, 3, cream)
  pen.box(x - 7.0, y + h + 3.0, w + 14.0, 5, "rgb(60 40 40 / 0.3)")
  if panes == :boarded {
    pen.box(x, y, w, h, "#2e2a33")
    return paint_boards(pen, x, y, w, h)
  }

  pen.box(x, y, w, h, if panes == :lit { "#ffdf8a" } else { "#5f87a3" })
  pen.shape("M{x} {y}h{w * 0.7}L{x} {y + h * 0.7}z", "rgb(255 255 255 / 0.22)")
  pen.box(x + w / 2.0 - 1.5, y, 3, h, cream)
  pen.box(x, y + h / 2.0 - 1.5, w, 3, cream)
}

pub fn paint_boards(pen: Pen, x: F64, y: F64, w: F64, h: F64) {
  pen.line(x - 3.0, y + h * 0.2, x + w + 3.0, y + h * 0.35, 11, "#a3845f")
  pen.line(x - 3.0, y + h * 0.8, x + w + 3.0, y + h * 0.62, 11, "#8f7250")
}

// A few odd bricks, which suggest the rest.
pub fn paint_bricks(pen: Pen, x: F64, y: F64, w: F64, h: F64, color: Str) {
  for i in 0..22 {
    pen.box(scatter(i + 40, x + 4.0, x + w - 24.0), scatter(i + 90, y, y + h - 9.0), 20, 7, color)
  }
}

pub fn paint_smoke(pen: Pen, x: F64, y: F64, seconds: F64) {
  for i in 0..5 {
    age = (seconds * 0.15 + F64(i) / 5.0).floor_mod(1.0)
    drift = 40.0 * age * age + 5.0 * (age * 9.0).sin()
    pen.disc(x + drift, y - 85.0 * age, 7.0 + 13.0 * age, "rgb(255 255 255 / {0.6 * (1.0 - age)})")
  }
}

// A string of flags that sags between two points at one height.
pub fn paint_bunting(pen: Pen, left: F64, right: F64, y: F64, sag: F64) {
  colors = ["#e2503c", "#ffd166", "#3f9bb5", "#fff8e8"]
  pen.stroke("M{left} {y}Q{(left + right) / 2.0} {y + 2.0 * sag} {right} {y}", 2, "#5a4a44")
  count = ((right - left) / 24.0).to_int_clamped(2, 100)
  for i in 1..count {
    share = F64(i) / F64(count)
    (x, top) = (left + (right - left) * share, y + 4.0 * sag * share * (1.0 - share))
    pen.shape("M{x - 9.0} {top}h18l-9 21z", colors[i % 4])
  }
}
