// A made-up pit: all that's on one card, right or wrong, before it's typed.
import ./vocabulary { Ending, Loose, Name, Piece, Slip, UnitsWord }

// A depth is one of a pit's levels, so that depths often tie. Each pit has its own distances
// between them, in hundredths of its units. The levels in litter are negative, and mirror those
// below the surface.
pub const last_level = 6
pub const first_level = -last_level
pub type Level = Int where first_level <= it <= last_level
type Thickness = Int where 1 <= it <= 1 << 60

pub data Layer {
  name: Name,
  top: Level,
  bottom: Level,
  is_open: Bool = false,
  fields: [List<Piece>; 3] = [[], [], []],
  slip: Slip? = none,
}

// It's typed as TOP+, with no bottom.
pub fn Layer.is_struck(self) -> Bool { @is_open and @top == @bottom }

pub fn Layer.is_open_litter(self) -> Bool { @is_open and @top < 0 }

pub fn Layer.has_readable_depths(self) -> Bool {
  @top < @bottom and not @is_open_litter() or @is_struck()
}

pub data Declaration { top: Level, bottom: Level, names: List<Name>, is_open: Bool = false }

pub data Pit {
  above: List<Loose> = [],
  ending: Ending = :nothing,
  layers: List<Layer>,
  declarations: List<Declaration> = [],
  thicknesses: [Thickness; last_level] = [100; last_level],
  has_end: Bool = true,
  units: UnitsWord? = none,       // on the first line
  late_units: UnitsWord? = none,  // under the layers and declarations
  is_zeroed: Bool = false,        // The last line is a comment with zero bytes in it.
}

pub fn Pit.is_in_inches(self) -> Bool { @units == :inches }

// How far the level is from the surface. A card has no signs, so this is what's typed.
pub fn Pit.hundredths(self, level: Level) -> Int { @thicknesses[..level.abs()].sum() }

// The pit that this one stands for once it's typed, when only the order of two depths and their
// labels can say which side of the surface they're on.
pub fn Pit.as_read(self) -> Pit {
  var pit = self
  if @layers.is_empty() and @declarations.is_empty() and @units is none {
    pit = Pit { ..pit, units: @late_units, late_units: none }
  }

  for edit layer in pit.layers {
    (top, bottom) = read_levels(layer.top, layer.bottom, [layer.name])
    layer = Layer { ..layer, top, bottom }
  }

  for edit declaration in pit.declarations {
    (top, bottom) = read_levels(declaration.top, declaration.bottom, declaration.names)
    declaration = Declaration { ..declaration, top, bottom }
  }

  pit
}

fn read_levels(top: Level, bottom: Level, names: [Name]) -> (Level, Level) {
  sign = if top.abs() > bottom.abs() and names.any(name => name.is_litter()) { -1 } else { 1 }
  (sign * top.abs(), sign * bottom.abs())
}

// The top of the litter, or the surface if there's none.
pub fn Pit.start(self) -> Level { min(@layers.map(layer => layer.top).min() else 0, 0) }

// The layers between this level and the next.
pub fn Pit.names_at(self, level: Int) -> List<Name> {
  @layers.filter(layer => layer.top <= level < layer.bottom).map(layer => layer.name)
}

// The layer is open, and another reaches deeper, or was struck at its floor.
pub fn Pit.is_open_too_high(self, open: Layer) -> Bool {
  open.is_open
    and @layers.any(
      other => other.bottom > open.bottom
        or other.name != open.name and other.is_struck() and other.top == open.bottom
    )
}

// Declares each overlap, a level at a time.
pub fn Pit.declare_overlaps(edit self) {
  for top in reverse first_level..last_level {
    names = @names_at(top)
    if names.size > 1 {
      @declarations.push(Declaration { top, bottom: top + 1, names })
    }
  }
}
