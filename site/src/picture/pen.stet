// The few strokes that every picture is made of: flat color inside an ink outline.
import browser
import math { tau }
import ./point { Point }

pub type Pen = CanvasRenderingContext2D

pub const ink = "#33261f"
pub const cream = "#fbf3de"
pub const gold = "#e5b23c"
pub const red = "#b5382a"
pub const green = "#2c6e55"
pub const blue = "#3d6491"

const serif = "'Iowan Old Style', 'Palatino Linotype', Georgia, 'Liberation Serif', serif"

// Gives the canvas a pixel for each of the screen's, and a pen that draws in the picture's units.
pub fn fitted_pen(
  canvas: HTMLCanvasElement,
  width: F64,
  height: F64,
  sharpness: F64 = 1.0,
) -> Pen? {
  pen = try canvas.get_context("2d")
  across =
    (F64(canvas.client_width) * window.device_pixel_ratio * sharpness).to_int_clamped(1, 3000)
  down = (F64(across) * height / width).to_int_clamped(1, 6000)
  if canvas.width != across { canvas.width = across }
  if canvas.height != down { canvas.height = down }
  pen.set_transform(F64(across) / width, 0, 0, F64(down) / height, 0, 0)
  pen.clear_rect(0, 0, width, height)
  pen.line_join = :round
  pen.line_cap = :round
  pen
}

// Draws with the origin moved to `at`, and then puts the pen back as it was.
pub fn placed(pen: Pen, at: Point, draw: fn(), scale: F64 = 1.0, opacity: F64 = 1.0) {
  pen.save()
  pen.translate(at.x, at.y)
  pen.scale(scale, scale)
  pen.global_alpha = pen.global_alpha * opacity.clamp(0.0, 1.0)
  draw()
  pen.restore()
}

// `path` is written as for SVG. An `edge` of zero leaves out the outline.
pub fn shape(pen: Pen, path: Str, color: Str, edge: F64 = 1.4) {
  outline = Path2D(path)
  pen.fill_style = color
  pen.fill(outline)
  if edge == 0.0 { return }
  pen.stroke_style = ink
  pen.line_width = edge
  pen.stroke(outline)
}

pub fn line(pen: Pen, path: Str, color: Str = ink, width: F64 = 1.4) {
  pen.stroke_style = color
  pen.line_width = width
  pen.stroke(Path2D(path))
}

pub fn box(
  pen: Pen,
  x: F64,
  y: F64,
  width: F64,
  height: F64,
  color: Str,
  edge: F64 = 1.4,
  corner: F64 = 0.0,
) {
  pen.begin_path()
  pen.round_rect(x, y, width, height, corner)
  finish(pen, color, edge)
}

pub fn oval(pen: Pen, x: F64, y: F64, across: F64, down: F64, color: Str, edge: F64 = 1.4) {
  pen.begin_path()
  pen.ellipse(x, y, across, down, 0, 0, tau)
  finish(pen, color, edge)
}

pub fn disc(pen: Pen, x: F64, y: F64, radius: F64, color: Str, edge: F64 = 1.4) {
  oval(pen, x, y, radius, radius, color, edge: edge)
}

fn finish(pen: Pen, color: Str, edge: F64) {
  pen.fill_style = color
  pen.fill()
  if edge == 0.0 { return }
  pen.stroke_style = ink
  pen.line_width = edge
  pen.stroke()
}

// Writes `text` with its middle at the point.
pub fn lettering(
  pen: Pen,
  text: Str,
  x: F64,
  y: F64,
  size: F64,
  color: Str = ink,
  style: Str = "bold",
) {
  pen.font = "{style} {size}px {serif}"
  pen.text_align = :center
  pen.text_baseline = :middle
  pen.fill_style = color
  pen.fill_text(text, x, y)
}

pub fn width_of(pen: Pen, text: Str, size: F64) -> F64 {
  pen.font = "bold {size}px {serif}"
  pen.measure_text(text).width
}
