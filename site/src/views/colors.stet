// The colors of the windows and the dots.
import ../rules/lens { Lens, Span }

pub data Color { red: Int, green: Int, blue: Int }

// Bills glow as they would through a thermal camera.
const heat: List<Int> = [0x4a2470, 0x93307a, 0xd94f5c, 0xf98e3e, 0xfdd069, 0xfff7d6]

// An excess fades into the wall when there's none, so that only the surprises stand out.
const surprise: List<Int> = [0x4fe0b0, 0x2f8f82, 0x35455e, 0x3c4460, 0x59455c, 0xe05a47, 0xffb057]

pub fn color_at(lens: Lens, fraction: F64) -> Color {
  stops = if lens == :unexplained { surprise } else { heat }
  position = fraction * F64(stops.size - 1)
  below = position.floor().to_int_clamped(0, stops.size - 2)
  (from, to, share) = (stops[below], stops[below + 1], position - F64(below))
  Color {
    red: mix(from >> 16, to >> 16, share),
    green: mix((from >> 8) & 255, (to >> 8) & 255, share),
    blue: mix(from & 255, to & 255, share),
  }
}

fn mix(from: Int, to: Int, share: F64) -> Int {
  from + (F64(to - from) * share).round().to_int_clamped()
}

pub fn color_of(lens: Lens, span: Span, value: F64) -> Color {
  color_at(lens, span.fraction(value))
}

expect color_at(:billed, 0.0) == Color { red: 0x4a, green: 0x24, blue: 0x70 }
expect color_at(:billed, 1.0) == Color { red: 0xff, green: 0xf7, blue: 0xd6 }
expect color_at(:billed, 0.1) == Color { red: 111, green: 42, blue: 117 }
