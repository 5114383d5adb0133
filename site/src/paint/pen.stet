// The few shapes that everything else is painted with.
import browser
import math { tau }
import ../lens { Lens }
import ../point { Point }

pub type Pen = CanvasRenderingContext2D

pub const night: Literal = "#12152b"
pub const cream: Literal = "#fff6e2"
pub const gold: Literal = "#ffc94d"

// Wipes the canvas, and returns a pen that draws sharply in CSS pixels.
pub fn fresh_pen(canvas: HTMLCanvasElement) -> (Pen, Lens)? {
  lens = Lens { width: F64(canvas.client_width), height: F64(canvas.client_height) }
  if lens.scale() == 0.0 { return none }
  ratio = min(window.device_pixel_ratio, 2.0)
  width = (lens.width * ratio).to_int_clamped(1, 8192)
  height = (lens.height * ratio).to_int_clamped(1, 8192)
  if canvas.width != width { canvas.width = width }
  if canvas.height != height { canvas.height = height }

  pen = try canvas.get_context("2d")
  pen.set_transform(F64(width) / lens.width, 0, 0, F64(height) / lens.height, 0, 0)
  pen.clear_rect(0, 0, lens.width, lens.height)
  pen.line_cap = :round
  pen.line_join = :round
  (pen, lens)
}

// Draws around an origin of its own, and then puts the pen back as it was.
pub fn placed(pen: Pen, origin: Point, scale: F64, draw: fn(), angle: F64 = 0.0) {
  pen.save()
  pen.translate(origin.x, origin.y)
  pen.rotate(angle)
  pen.scale(scale, scale)
  draw()
  pen.restore()
}

pub fn faded(pen: Pen, opacity: F64, draw: fn()) {
  pen.save()
  pen.global_alpha = pen.global_alpha * opacity.clamp(0.0, 1.0)
  draw()
  pen.restore()
}

pub fn oval(pen: Pen, x: F64, y: F64, across: F64, down: F64, color: Str) {
  pen.fill_style = color
  pen.begin_path()
  pen.ellipse(x, y, across, down, 0, 0, tau)
  pen.fill()
}

pub fn disc(pen: Pen, center: Point, radius: F64, color: Str) {
  oval(pen, center.x, center.y, radius, radius, color)
}

pub fn ring(pen: Pen, center: Point, radius: F64, color: Str, width: F64) {
  pen.stroke_style = color
  pen.line_width = width
  pen.begin_path()
  pen.arc(center.x, center.y, radius, 0, tau)
  pen.stroke()
}

pub fn box(pen: Pen, x: F64, y: F64, width: F64, height: F64, color: Str) {
  pen.fill_style = color
  pen.fill_rect(x, y, width, height)
}

// `rgb` is three numbers, such as "255 200 80".
pub fn glow(pen: Pen, center: Point, radius: F64, rgb: Str, strength: F64) {
  light = pen.create_radial_gradient(center.x, center.y, 0, center.x, center.y, radius)
  light.add_color_stop(0, "rgb({rgb} / {strength})")
  light.add_color_stop(0.5, "rgb({rgb} / {strength * 0.4})")
  light.add_color_stop(1, "rgb({rgb} / 0)")
  pen.fill_style = light
  pen.fill_rect(center.x - radius, center.y - radius, 2.0 * radius, 2.0 * radius)
}

pub fn polygon(pen: Pen, corners: [Point], color: Str) {
  trace_path(pen, corners)
  pen.fill_style = color
  pen.fill()
}

// A polygon whose corners are written out by hand.
pub fn shape(pen: Pen, corners: [(F64, F64)], color: Str) {
  polygon(pen, corners.map(((x, y)) => Point { x, y }), color)
}

pub fn line(pen: Pen, points: [Point], color: Str, width: F64) {
  trace_path(pen, points)
  pen.stroke_style = color
  pen.line_width = width
  pen.stroke()
}

fn trace_path(pen: Pen, points: [Point]) {
  pen.begin_path()
  for point in points { pen.line_to(point.x, point.y) }
}
