// Lays out one side of the board in SVG's coordinates, where y runs down.
import ../rules/layout { Place, Side, Spot }
import ../rules/parts { Kind }
import ../rules/positions { Position }
import ../rules/verdicts { State }
import ./shapes { Shape }

const margin = 2.0

// A footprint as it's drawn. `across` and `down` are how far it reaches from x and y.
pub data Figure {
  key line: Size,
  label: Text,
  kind: Kind,
  state: State,
  side: Side,
  shape: Shape,
  x: F64,
  y: F64,
  turn: F64,
  across: F64,
  down: F64,
}

pub data Picture { left: F64, top: F64, width: F64, height: F64, figures: List<Figure> }

// It's none if no position has a place. The outline takes in both sides' footprints.
pub fn Picture.of(positions: [Position], side: Side) -> Picture? {
  all = positions.flat_map(
    position => position.spots.filter_map(spot => figure(position, spot, side))
  )
  left = (try all.map(each => each.x - each.across).min()) - margin
  right = (try all.map(each => each.x + each.across).max()) + margin
  top = (try all.map(each => each.y - each.down).min()) - margin
  bottom = (try all.map(each => each.y + each.down).max()) + margin
  Picture {
    left,
    top,
    width: right - left,
    height: bottom - top,
    figures: all.filter(each => each.side == side),
  }
}

fn figure(position: Position, spot: Spot, seen_from: Side) -> Figure? {
  place = try spot.place
  kind = parts.kind_of(position.label)
  listed = position.change?.part?.package
    else position.requests.filter_map(request => request.offer()?.part.package).first()
    else ""
  shape =
    shapes.shape_of(if spot.footprint.name == "" { listed } else { spot.footprint.name }, kind)
  turn = -(place.rotation.map(degrees => to_float(degrees)) else 0.0)
  (across, down) = shape.reach(turn)
  Figure {
    line: spot.line,
    label: position.label,
    kind,
    state: position.verdict.state(),
    side: place.side,
    shape,
    // From below, left and right change places, as they do when a board is turned over.
    x: if seen_from == :bottom { -to_float(place.x) } else { to_float(place.x) },
    y: -to_float(place.y),
    turn,
    across,
    down,
  }
}

// Whether its label fits on its body. Otherwise that goes above it.
pub fn Figure.holds_label(self) -> Bool { min(@shape.width, @shape.height) >= 3.4 }

fn to_float<D: Decimal>(number: D) -> F64 { F64(number.units) / F64(10.pow(D.places)) }
