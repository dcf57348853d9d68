// The edge tables that all cores share. Each band has its own in every stripe, and each stripe has
// its own lock, so cores seldom wait for each other.
//
// An edge's stripe comes from seven bits of its lesser corner. Usually the rest of that corner, and
// the gap to the greater one, then fit in a ShortEdge, which halves the memory that it takes.
import ./edge_table { EdgeTable, LongTable, ShortTable }
import ./edges { Edge, ShortEdge, edge_between, end_of, start_of }

const stripe_bits = 7
pub const stripe_count = 1 << stripe_bits
type StripeNumber = u32 where it < stripe_count

// Corners that differ only in this many low bits share a stripe, so neighbors mostly do.
const low_bits = 12
const low_mask: u32 = (1 << low_bits) - 1

// How many bits a ShortEdge has for the gap, once it has enough for any of the mesh's corners.
pub type GapBits = Int where 0 <= it <= 31 - low_bits

pub fn gap_bits_for(corner_count: u32) -> GapBits {
  31 - max(corner_count.bit_width() - stripe_bits, low_bits)
}

inline fn stripe_of(edge: Edge) -> StripeNumber {
  (min(start_of(edge), end_of(edge)) >> low_bits) % stripe_count
}

// Returns 0 if the gap is too wide.
inline fn shorten(edge: Edge, gap_bits: GapBits) -> ShortEdge {
  (from, to) = (start_of(edge), end_of(edge))
  (lesser, gap) = (min(from, to), max(from, to) - min(from, to))
  place = ((lesser >> (low_bits + stripe_bits)) << low_bits) | (lesser & low_mask)
  short = (u64(place) << (gap_bits + 1)) | (u64(gap) << 1) | u64(Int(from > to))
  if gap >> gap_bits == 0 { u32(short) } else { 0 }
}

inline fn lengthen(short: ShortEdge, stripe: StripeNumber, gap_bits: GapBits) -> Edge {
  (place, gap) = (short >> (gap_bits + 1), (short >> 1) & ((u32(1) << gap_bits) - 1))
  lesser = ((((place >> low_bits) << stripe_bits) | stripe) << low_bits) | (place & low_mask)
  (greater, is_falling) = (lesser + gap, short % 2 == 1)
  edge_between(if is_falling { greater } else { lesser }, if is_falling { lesser } else { greater })
}

// Edges on their way to one band's tables in one stripe.
pub data Parcel { short: List<ShortEdge> = [], long: List<Edge> = [] }

pub simd fn sort_into_parcels(edges: [Edge], gap_bits: GapBits, edit parcels: [Parcel]) {
  require parcels.size == stripe_count

  var shorts = [u32(0); 256], stripes: [StripeNumber; 256] = [0; 256]
  for part in edges.chunks(256) {
    for at, edge in part {
      (shorts[at], stripes[at]) = (shorten(edge, gap_bits), stripe_of(edge))
    }

    for at, edge in part {
      edit parcel = parcels[stripes[at]]
      if shorts[at] != 0 { parcel.short.push(shorts[at]) } else { parcel.long.push(edge) }
    }
  }
}

pub port Boundaries {
  // Returns false if one of the edges was there already.
  add_or_cancel(stripe: Int, band: Size, parcel: Parcel) -> Bool

  // Returns the surviving edges of each band that has tables here, and drops the tables.
  take_edges(stripe: Int) -> List<(Size, List<Edge>)>
}

// A band gets its tables with its first edge, since there may be thousands of bands.
pub locked type Stripe { gap_bits: GapBits, bands: Map<Size, Tables> = Map() }
data Tables { short: ShortTable, long: LongTable }

pub fn new_stripes(gap_bits: GapBits) -> List<Stripe> {
  List.filled_by(stripe_count, _ => Stripe { gap_bits })
}

// The stripes' tables begin at different sizes, so that they don't all grow at the same time.
fn new_tables(stripe: Int) -> Tables {
  Tables { short: EdgeTable(row_count: 4 + stripe % 4), long: EdgeTable(row_count: 1) }
}

pub Stripe is Boundaries {
  fn add_or_cancel(edit self, stripe: Int, band: Size, parcel: Parcel) -> Bool {
    edit tables = @bands.get_or_insert_by(band, () => new_tables(stripe))
    tables.short.add_or_cancel(parcel.short) catch _ { return false }
    tables.long.add_or_cancel(parcel.long) catch _ { return false }
    true
  }

  fn take_edges(edit self, stripe: Int) -> List<(Size, List<Edge>)> {
    replace(edit @bands, Map()).map((band, tables) => {
      lengthened = tables.short.edges().map(short => lengthen(short, u32(stripe), @gap_bits))
      (band, lengthened + tables.long.edges())
    })
  }
}
