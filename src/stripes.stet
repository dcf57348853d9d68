// The edge tables that all cores share. Each band has its own in every stripe, and each stripe has
// its own lock, so cores seldom wait for each other.
//
// An edge's stripe comes from seven bits of its lesser corner. Usually the rest of that corner, and
// the gap to the greater one, then fit in a ShortEdge, which halves the memory that it takes.
import ./edge_table { EdgeTable, LongTable, ShortTable }
import ./edges { Edge, EdgeKey, ShortEdge, edge_between, end_of, is_edge, net, start_of, twin_of }

const stripe_bits = 7
pub const stripe_count = 1 << stripe_bits
type StripeNumber = u32 where it < stripe_count

// Corners that differ only in this many low bits share a stripe, so neighbors mostly do.
const low_bits = 12
const low_mask: u32 = (1 << low_bits) - 1

// How many bits a ShortEdge has for the gap, once it has enough for any of the mesh's corners.
pub type GapBits = Int where 0 <= it <= 31 - low_bits

pub fn gap_bits_for(corner_count: u32) -> GapBits {
  31 - max(corner_count.bit_width() - stripe_bits, low_bits)
}

inline fn stripe_of(edge: Edge) -> StripeNumber {
  (min(start_of(edge), end_of(edge)) >> low_bits) % stripe_count
}

// Returns 0 if the gap is too wide.
inline fn shorten(edge: Edge, gap_bits: GapBits) -> ShortEdge {
  claim if is_edge(edge) and result != 0 { is_edge(result) }

  (from, to) = (start_of(edge), end_of(edge))
  (lesser, gap) = (min(from, to), max(from, to) - min(from, to))
  place = ((lesser >> (low_bits + stripe_bits)) << low_bits) | (lesser & low_mask)
  short = (u64(place) << (gap_bits + 1)) | (u64(gap) << 1) | u64(Int(from > to))
  if gap >> gap_bits == 0 { u32(short) } else { 0 }
}

inline fn lengthen(short: ShortEdge, stripe: StripeNumber, gap_bits: GapBits) -> Edge {
  (place, gap) = (short >> (gap_bits + 1), (short >> 1) & ((u32(1) << gap_bits) - 1))
  lesser = ((((place >> low_bits) << stripe_bits) | stripe) << low_bits) | (place & low_mask)
  (greater, is_falling) = (lesser + gap, short % 2 == 1)
  edge_between(if is_falling { greater } else { lesser }, if is_falling { lesser } else { greater })
}

// Whether the edge joins two different corners of a mesh that has this many.
spec fn is_in_mesh(edge: Edge, corner_count: u32) -> Bool {
  start_of(edge) != end_of(edge) and start_of(edge) < corner_count and end_of(edge) < corner_count
}

pub proof fn a_short_edge_stands_for_exactly_its_edge(edge: Edge, corner_count: u32) {
  require is_in_mesh(edge, corner_count)

  spec gap_bits = gap_bits_for(corner_count)
  spec short = shorten(edge, gap_bits)
  claim shorten(edge, gap_bits) returns _
  claim short == 0 or lengthen(short, stripe_of(edge), gap_bits) == edge

  (from, to) = (start_of(edge), end_of(edge))
  (lesser, gap) = (min(from, to), u32(max(from, to) - min(from, to)))
  if gap >> gap_bits == 0 { fields_come_back(lesser, gap, from > to, gap_bits) }
}

proof fn fields_come_back(lesser: u32, gap: u32, is_falling: Bool, gap_bits: GapBits) {
  require Int(lesser) >> (38 - gap_bits) == 0, gap >> gap_bits == 0

  spec place = ((lesser >> (low_bits + stripe_bits)) << low_bits) | (lesser & low_mask)
  spec short = (u64(place) << (gap_bits + 1)) | (u64(gap) << 1) | u64(Int(is_falling))
  claim short >> (gap_bits + 1) == place by { cases gap_bits }
  claim (short >> 1) & ((u64(1) << gap_bits) - 1) == gap
  claim (short % 2 == 1) == is_falling
  claim ((((place >> low_bits) << stripe_bits) | ((lesser >> low_bits) % stripe_count)) << low_bits)
      | (place & low_mask)
    == lesser
}

pub proof fn twins_meet_in_the_same_table(edge: Edge, corner_count: u32) {
  require is_in_mesh(edge, corner_count)

  spec gap_bits = gap_bits_for(corner_count)
  spec short = shorten(edge, gap_bits)
  claim stripe_of(twin_of(edge)) == stripe_of(edge)
  claim shorten(twin_of(edge), gap_bits) == if short == 0 { 0 } else { short.twin() } by bits
}

// Edges on their way to one band's tables in one stripe.
pub data Parcel { short: List<ShortEdge> = [], long: List<Edge> = [] }

pub spec fn has_only_edges(parcel: Parcel) -> Bool {
  (every short in parcel.short { is_edge(short) }) and every edge in parcel.long { is_edge(edge) }
}

// Whether a stripe's parcel has gained just those of the edges that are its own, each in one form.
spec fn has_gained(
  parcel: Parcel,
  earlier: Parcel,
  stripe: Int,
  edges: [Edge],
  gap_bits: GapBits,
) -> Bool {
  shorts = edges.filter(edge => stripe_of(edge) == stripe and shorten(edge, gap_bits) != 0)
  longs = edges.filter(edge => stripe_of(edge) == stripe and shorten(edge, gap_bits) == 0)
  parcel.short == earlier.short + shorts.map(edge => shorten(edge, gap_bits))
    and parcel.long == earlier.long + longs
}

pub simd fn sort_into_parcels(edges: [Edge], gap_bits: GapBits, edit parcels: [Parcel]) {
  require parcels.size == stripe_count
  proved require every edge in edges { is_edge(edge) },
    every parcel in parcels { has_only_edges(parcel) }
  claim every parcel in parcels { has_only_edges(parcel) }
  claim every s in 0..stripe_count { has_gained(parcels[s], (old parcels)[s], s, edges, gap_bits) }

  var shorts = [u32(0); 256], stripes: [StripeNumber; 256] = [0; 256]
  for start in 0..edges.size by 256 {
    invariant every parcel in parcels { has_only_edges(parcel) }
    invariant every s in 0..stripe_count {
      has_gained(parcels[s], (old parcels)[s], s, edges[..start], gap_bits)
    }

    part = edges[start..].first_items(256)
    for at, edge in part {
      invariant every i in 0..at {
        shorts[i] == shorten(edges[start + i], gap_bits)
          and stripes[i] == stripe_of(edges[start + i])
      }

      (shorts[at], stripes[at]) = (shorten(edge, gap_bits), stripe_of(edge))
    }

    for at, edge in part {
      invariant every parcel in parcels { has_only_edges(parcel) }
      invariant every s in 0..stripe_count {
        has_gained(parcels[s], (old parcels)[s], s, edges[..start + at], gap_bits)
      }

      edit parcel = parcels[stripes[at]]
      if shorts[at] != 0 { parcel.short.push(shorts[at]) } else { parcel.long.push(edge) }
    }
  }
}

pub port Boundaries {
  // Returns false if one of the edges was there already.
  add_or_cancel(stripe: Int, band: Size, parcel: Parcel) -> Bool
    proved require has_only_edges(parcel)

  // Returns the surviving edges of each band that has tables here, and drops the tables.
  take_edges(stripe: Int) -> List<(Size, List<Edge>)>
}

// A band gets its tables with its first edge, since there may be thousands of bands.
pub locked type Stripe { gap_bits: GapBits, bands: Map<Size, Tables> = Map() }
data Tables { short: ShortTable, long: LongTable }

pub fn new_stripes(gap_bits: GapBits) -> List<Stripe> {
  List.filled_by(stripe_count, _ => Stripe { gap_bits })
}

// The stripes' tables begin at different sizes, so that they don't all grow at the same time.
fn new_tables(stripe: Int) -> Tables {
  Tables { short: EdgeTable(row_count: 4 + stripe % 4), long: EdgeTable(row_count: 1) }
}

// These are 1 if the band's tables hold the edge, -1 if they hold its twin, and otherwise 0.
spec fn Stripe.short_net(self, band: Size, short: ShortEdge) -> Int {
  if @bands.get(band) is some(tables) { tables.short.net(short) } else { 0 }
}

spec fn Stripe.long_net(self, band: Size, edge: Edge) -> Int {
  if @bands.get(band) is some(tables) { tables.long.net(edge) } else { 0 }
}

pub Stripe is Boundaries {
  fn add_or_cancel(edit self, stripe: Int, band: Size, parcel: Parcel) -> Bool {
    // Edges only cancel within their own band.
    claim every other: Size {
      other == band or identical(@bands.get(other), (old @bands).get(other))
    }

    claim if result {
      every short: ShortEdge {
        if is_edge(short) {
          @short_net(band, short) == (old self).short_net(band, short) + net(parcel.short, short)
        }
      }
    }

    claim if result {
      every edge: Edge {
        if is_edge(edge) {
          @long_net(band, edge) == (old self).long_net(band, edge) + net(parcel.long, edge)
        }
      }
    }

    edit tables = @bands.get_or_insert_by(band, () => new_tables(stripe))
    tables.short.add_or_cancel(parcel.short) catch _ { return false }
    tables.long.add_or_cancel(parcel.long) catch _ { return false }
    true
  }

  fn take_edges(edit self, stripe: Int) -> List<(Size, List<Edge>)> {
    replace(edit @bands, Map()).map((band, tables) => {
      lengthened = tables.short.edges().map(short => lengthen(short, u32(stripe), @gap_bits))
      (band, lengthened + tables.long.edges())
    })
  }
}
