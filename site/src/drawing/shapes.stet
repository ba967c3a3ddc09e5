// Sketches a footprint from its name alone. It's only for finding one's way round the board, and
// nothing in the lists depends on it. Lengths are in millimeters, from the footprint's middle.
import ../rules/packages
import ../rules/parts { Kind }

pub data Pad { x: F64, y: F64, width: F64, height: F64 }

// `width` and `height` are the body's.
pub data Shape { width: F64, height: F64, pads: List<Pad> }

// `name` is a tidy package or footprint, such as QFN-32_5X5MM.
pub fn shape_of(name: Str, kind: Kind) -> Shape {
  if packages.chip_named(name) is some(chip) {
    return two_ended(chip.length * 0.72, chip.length * 0.55)
  }

  pieces = name.split_in(ascii_set("-_ "))
  size = pieces.filter_map(size_in).first()
  pins = pieces
    .filter_map(piece => piece.to_int())
    .first_where(count => 2 <= count <= 200 and count != 23)
  if name.contains("SOT-23") { return two_rows(1.4, 2.9, pins else 3) }
  if name.contains("SOD") { return two_ended(2.7, 1.6) }

  count = pins else 8
  if ["QFN", "QFP", "LGA"].any(family => name.contains(family)) {
    (width, height) = size else (F64(count) / 8.0 + 1.0, F64(count) / 8.0 + 1.0)
    return four_rows(width, height, count)
  }

  if kind == :circuit or pins is not none {
    (width, height) = size else (3.9, F64(count) * 0.6)
    return two_rows(width, height, count)
  }

  if size is some((width, height)) { return two_ended(width, height) }
  if name.contains("PAD") {
    Shape { width: 0.0, height: 0.0, pads: [Pad { x: 0.0, y: 0.0, width: 1.2, height: 1.2 }] }
  } else {
    two_ended(1.6, 1.0)
  }
}

// Reads a piece of a name such as 3.9X4.9MM.
fn size_in(piece: Str) -> (F64, F64)? {
  (across, down) = (try piece.strip_suffix("MM")).cut('X')
  (width, height) = (try across.to_float(), try (try down).to_float())
  if 0.1 <= width <= 200.0 and 0.1 <= height <= 200.0 { (width, height) } else { none }
}

fn two_ended(width: F64, height: F64) -> Shape {
  pad = Pad {
    x: width / 2.0,
    y: 0.0,
    width: min(0.45 + width * 0.3, 1.8),
    height: min(height + 0.2, 3.6),
  }

  Shape { width, height, pads: [pad, Pad { ..pad, x: -pad.x }] }
}

fn two_rows(width: F64, height: F64, pins: Int) -> Shape {
  Shape {
    width,
    height,
    pads: row(-width / 2.0, height, pins - pins / 2) + row(width / 2.0, height, pins / 2),
  }
}

fn four_rows(width: F64, height: F64, pins: Int) -> Shape {
  sides = row(-width / 2.0, height * 0.84, pins / 4) + row(width / 2.0, height * 0.84, pins / 4)
  ends = row(-height / 2.0, width * 0.84, pins / 4) + row(height / 2.0, width * 0.84, pins / 4)
  Shape {
    width,
    height,
    pads: sides + ends.map(pad => Pad { x: pad.y, y: pad.x, width: pad.height, height: pad.width }),
  }
}

// Pads that are spread down a line.
fn row(x: F64, length: F64, count: Int) -> List<Pad> {
  pitch = length / F64(count)
  List.filled_by(count, at => {
    Pad { x, y: (F64(at) + 0.5) * pitch - length / 2.0, width: 1.2, height: min(pitch * 0.58, 0.8) }
  })
}

// How far it reaches across and down from its middle, with its pads, once it's turned.
pub fn Shape.reach(self, degrees: F64) -> (F64, F64) {
  across = max(@width / 2.0, @pads.map(pad => pad.x.abs() + pad.width / 2.0).max() else 0.0)
  down = max(@height / 2.0, @pads.map(pad => pad.y.abs() + pad.height / 2.0).max() else 0.0)
  radians = degrees * 3.141592653589793 / 180.0
  (sine, cosine) = (radians.sin().abs(), radians.cos().abs())
  (across * cosine + down * sine, across * sine + down * cosine)
}

// All of its pads as one SVG path.
pub fn Shape.pads_path(self) -> Text {
  @pads
    .map(pad => {
      corner = "{(pad.x - pad.width / 2.0).to_fixed(2)} {(pad.y - pad.height / 2.0).to_fixed(2)}"
      "M{corner}h{pad.width.to_fixed(2)}v{pad.height.to_fixed(2)}h-{pad.width.to_fixed(2)}z"
    })
    .join("")
}
