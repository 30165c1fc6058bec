// Follows a lot forward, through any number of mixtures, to the finished batches that contain it.
import graph
import ./records { LotId, Records }

// For each lot, the lots that were made by drawing from it.
pub type Lineage { products: Map<LotId, List<LotId>> }

pub fn Lineage.of(records: Records) -> Lineage {
  var products = Map<LotId, List<LotId>>()
  for step in records.steps {
    for draw in step.draws { products.get_or_insert(draw.lot, []).push(step.lot) }
  }

  Lineage { products }
}

fn Lineage.products_of(self, lot: LotId) -> List<LotId> { @products.get(lot) else [] }

// Returns `lot` and every lot that contains some of it.
pub fn Lineage.descendants(self, lot: LotId) -> Set<LotId> {
  graph.reachable([lot], source => @products_of(source))
}

// Returns the finished batches that inherit a fault in `lot`. That includes `lot` if it's one.
pub fn Lineage.heirs(self, records: Records, lot: LotId) -> List<LotId> {
  @descendants(lot).keys().filter(heir => records.lots[heir].kind is :finished)
}
