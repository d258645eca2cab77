// What a chart says, with the place where it says each thing.
import ./fit
import ./mistakes { Span }
import ./words { Word }

pub data Chart {
  fit_table: List<fit.Row> = [],
  fit_places: List<Span> = [],  // Where each row of `fit_table` is written.
  sizes: List<RingSize> = [],
  tiles: List<Tile> = [],
  pieces: List<Piece> = [],
}

pub data RingSize { name: Word, dimensions: fit.Dimensions }

pub type TileKind =
  | rings   // Fills one cell with its rings and links.
  | empty   // Fills one cell with nothing. Only the tile named `.` is of this kind.
  | nested  // Has rows of tiles that come before it in the chart, so no tile contains itself.

pub type Tile {
  pub readonly name: Word,
  pub readonly rings: List<Ring> = [],
  ring_positions: Map<Text, Size> = Map(),  // Finds one of `rings` by its name.
  pub readonly links: List<Link> = [],
  pub rows: List<Row> = [],
}
  // The index is never stale, and so no two rings have the same name.
  claim every position, ring in @rings { @ring_positions.get(ring.name.text) == position }
  claim every name, position in @ring_positions {
    position < @rings.size and @rings[position].name.text == name
  }

  // A link starts at one of the tile's rings, and doesn't end at that same ring.
  claim every link in @links { can_link(@rings, link) }

pub fn Tile.new(take name: Word) -> Tile { Tile { name } }

// The parser refuses a tile that has both rings and rows.
pub fn Tile.kind(self) -> TileKind {
  claim (result is :nested) == (@rows.size > 0)
  claim (result is :empty) == (@rows.size == 0 and @rings.size == 0)

  if not @rows.is_empty() { :nested } else if @rings.is_empty() { :empty } else { :rings }
}

pub fn Tile.find_ring(self, name: Str) -> Size? {
  claim (result is none) == every ring in @rings { ring.name.text != name }
  claim if result is some(position) { position < @rings.size }
  claim every position, ring in @rings { (result == position) == (ring.name.text == name) }

  @ring_positions.get(name)
}

pub fn Tile.add_ring(edit self, take ring: Ring) {
  require @find_ring(ring.name.text) is none
  claim @rings == old @rings + [old ring]

  @ring_positions[ring.name.text] = @rings.size
  @rings.push(ring)
}

pub fn Tile.add_link(edit self, take link: Link) {
  require can_link(@rings, link)
  claim @links == old @links + [old link]

  @links.push(link)
}

fn can_link(rings: [Ring], link: Link) -> Bool {
  link.from < rings.size and (link.direction is not :here or rings[link.from].name.text != link.to)
}

// `size` is a position in the chart's sizes.
pub data Ring { name: Word, size: Size, needs: Needs? = none }

// A copy of a ring only stays if it's linked with at least this many rings that stay.
pub data Needs { links: Size, at: Span } where links >= 1

// Links the tile's own ring at position `from` with the ring named `to`, in the cell that lies in
// `direction`. Which tile is in that cell isn't known until the piece is laid out.
pub data Link { from: Size, direction: Direction, to: Text, at: Span }

// North is the top of the piece. `here` is the tile itself.
pub table Direction | down: Int | right: Int {
  here              | 0         | 0
  north             | -1        | 0
  northeast         | -1        | 1
  east              | 0         | 1
  southeast         | 1         | 1
  south             | 1         | 0
  southwest         | 1         | -1
  west              | 0         | -1
  northwest         | -1        | -1
}

pub spec fn Direction.is_opposite(self, other: Direction) -> Bool {
  @down == -other.down and @right == -other.right
}

pub data Piece { name: Word, rows: List<Row> = [], seams: Seams = Seams {} }

// Which opposite edges are joined. One pair makes a tube, and both make a tube that's closed in a
// loop.
pub data Seams { east_west: Bool = false, north_south: Bool = false }

// Tiles side by side, from west to east. The whole row is repeated `count` times, going south.
pub data Row { count: Count, runs: List<Run>, at: Span }

// Copies of one tile, side by side. `tile` is a position in the chart's tiles.
pub data Run { tile: Size, count: Count, at: Span }

pub type Repeats = Int where it >= 1

// A piece can leave a count for the person who makes it to choose.
pub type Count = fixed(Repeats) | chosen(Dimension, Span)
pub type Dimension = width | height
