// The edge tables that all cores share. Each band has one in every stripe, and each stripe has its
// own lock, so cores seldom wait for each other.
import ./edge_table { Edge, EdgeTable, end_of, start_of }

pub const stripe_count = 32

// An edge and its twin get the same stripe. So do most edges of neighboring cells.
pub fn stripe_of(edge: Edge) -> Int { Int(min(start_of(edge), end_of(edge)) >> 12) % stripe_count }

pub port Boundaries {
  // Returns false if one of the edges was there already.
  add_or_cancel(stripe: Int, band: Size, edges: [Edge]) -> Bool

  // Returns each band's surviving edges, and drops the tables.
  take_edges(stripe: Int) -> List<List<Edge>>
}

pub locked type Stripe { tables: List<EdgeTable> }

pub fn new_stripes(band_count: Size) -> List<Stripe> {
  // The tables begin at different sizes, so that they don't all grow at the same time.
  List.filled_by(stripe_count, stripe => {
    Stripe { tables: List.filled_by(band_count, _ => EdgeTable(row_count: 8 + stripe % 8)) }
  })
}

pub Stripe is Boundaries {
  fn add_or_cancel(edit self, _stripe: Int, band: Size, edges: [Edge]) -> Bool {
    @tables[band].add_or_cancel(edges) catch _ { return false }
    true
  }

  fn take_edges(edit self, _stripe: Int) -> List<List<Edge>> {
    @tables.take().map(edge_table => edge_table.edges())
  }
}
