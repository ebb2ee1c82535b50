// Keeps a canvas sharp at whatever size the page gives it.
import browser
import ./brush { Pen }
import ./layout { Layout }

// Any finer than this costs frames, and can't be seen in so soft a picture.
const max_pixel_ratio = 2.0

pub fn pixel_size(canvas: HTMLCanvasElement) -> (Int, Int) {
  ratio = min(window.device_pixel_ratio, max_pixel_ratio)
  (
    (F64(canvas.client_width) * ratio).to_int_clamped(1, 8192),
    (F64(canvas.client_height) * ratio).to_int_clamped(1, 8192),
  )
}

// Wipes the pen's canvas, and scales the pen to the picture's units.
pub fn begin_picture(pen: Pen) -> Layout {
  canvas = pen.canvas
  (width, height) = pixel_size(canvas)
  if (canvas.width, canvas.height) != (width, height) {
    canvas.width = width
    canvas.height = height
  }

  layout = Layout(F64(width), F64(height))
  scale = F64(width) / layout.width()
  pen.reset_transform()
  pen.clear_rect(0, 0, width, height)
  pen.scale(scale, scale)
  pen.line_cap = :round
  pen.line_join = :round
  layout
}
