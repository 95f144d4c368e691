// The light that shows where the energy gathers. It's a canvas between the parts and the springs.
import browser
import math { tau }
import ../drawing/colors { color_of, tint_of }
import ../drawing/light { Grid }
import ../rules/layout { extent }
import ../rules/parts { Part, bench_height, bench_width }
import ../rules/shapes { Kind }
import ../state/engine
import ../state/workshop

// The light is soft, so one pixel for each of the bench's units is enough.
pub view Glow() {
  <canvas
    id="glow"
    width={bench_width}
    height={bench_height}
    aria-hidden="true"
    on.mount={await animate(element)}
  ></canvas>
}

fn animate(canvas: HTMLCanvasElement) {
  pen = canvas.get_context("2d") else return
  scratch = OffscreenCanvas(1, 1)
  grids = Kind.all.map(kind => Grid(kind))
  loop {
    await until not engine.is_at_rest
    _ = await Window.next_frame()
    pen.clear_rect(0, 0, bench_width, bench_height)
    for part in engine.levels.glowing(workshop.design.parts) {
      draw_part(pen, scratch, part, grids[Int(part.kind)])
    }
  }
}

fn draw_part(pen: CanvasRenderingContext2D, scratch: OffscreenCanvas, part: Part, grid: Grid) {
  (width, height) = extent(part.kind)
  levels = grid.light(engine.levels.by_mode(part.id))
  paint(scratch, grid, light.pixels(levels, color_of(part.id)))
  pen.save()
  pen.translate(part.x, part.y)
  draw_halo(pen, part)
  trace_outline(pen, part.kind, levels)
  pen.clip()
  pen.draw_image(scratch, -width / 2.0, -height / 2.0, width, height)
  pen.restore()
}

fn paint(scratch: OffscreenCanvas, grid: Grid, pixels: [u8]) {
  scratch.width = grid.columns
  scratch.height = grid.rows
  pen = scratch.get_context("2d") else return
  pen.put_image_data(ImageData(Uint8ClampedArray(pixels), grid.columns), 0, 0)
}

// The light that a part throws on the bench around it.
fn draw_halo(pen: CanvasRenderingContext2D, part: Part) {
  (width, height) = extent(part.kind)
  strength = 0.3 * light.brightness(engine.levels.in_part(part.id))
  halo = pen.create_radial_gradient(0, 0, 0, 0, 0, 1)
  halo.add_color_stop(0, tint_of(part.id, if part.kind.is_flat { 0.0 } else { strength }))
  halo.add_color_stop(0.55, tint_of(part.id, 0.5 * strength))
  halo.add_color_stop(0.8, tint_of(part.id, 0.13 * strength))
  halo.add_color_stop(1, tint_of(part.id, 0.0))
  pen.save()
  pen.scale(width / 2.0 + 90.0, height / 2.0 + 90.0)
  pen.fill_style = halo
  pen.fill_rect(-1, -1, 2, 2)
  pen.restore()
}

fn trace_outline(pen: CanvasRenderingContext2D, kind: Kind, levels: [F64]) {
  (width, height) = extent(kind)
  pen.begin_path()
  match kind {
    :gong => pen.arc(0, 0, width / 2.0, 0, tau)
    :plate => pen.rect(-width / 2.0, -height / 2.0, width, height)
    :tube => pen.rect(-width / 2.0, -15, width, 30)
    :string => trace_blur(pen, width, levels)
  }
}

// The blur of a string that's swinging too fast to see.
fn trace_blur(pen: CanvasRenderingContext2D, width: F64, levels: [F64]) {
  step = width / F64(levels.size - 1)
  for i, level in levels {
    pen.line_to(F64(i) * step - width / 2.0, -19.0 * level.sqrt())
  }

  for i, level in reverse levels {
    pen.line_to(F64(i) * step - width / 2.0, 19.0 * level.sqrt())
  }
}
