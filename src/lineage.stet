// Follows a lot forward, through any number of mixtures, to the finished batches that contain it.
import graph
import ./records { LotId, Records }

// For each lot, the lots that were made by drawing from it.
pub type Lineage { products: Map<LotId, List<LotId>> }

pub fn Lineage.of(records: Records) -> Lineage {
  var products = Map<LotId, List<LotId>>()
  for step in records.steps {
    for draw in step.draws { products.get_or_insert(draw.lot, []).push(step.lot) }
  }

  Lineage { products }
}

fn Lineage.products_of(self, lot: LotId) -> List<LotId> { @products.get(lot) else [] }

// Returns `lot` and every lot that contains some of it.
pub fn Lineage.descendants(self, lot: LotId) -> Set<LotId> {
  graph.reachable([lot], source => @products_of(source))
}

// Returns the finished batches that inherit a fault in `lot`. That includes `lot` if it's one.
pub fn Lineage.heirs(self, records: Records, lot: LotId) -> List<LotId> {
  @descendants(lot).keys().filter(heir => records.lots[heir].kind is :finished)
}

// Returns the lots that the records list among their own ingredients, however far back.
pub fn circular_lots(records: Records) -> List<LotId> {
  recipe = graph.Graph.filled_by(records.lots.size, (edges, lot) => {
    for source in records.ingredients(LotId.at(records.lots, lot)) { edges.add(Int(source)) }
  })

  components = recipe.strongly_connected_components()

  var circular = List<LotId>()
  for lot: LotId, _ in records.lots {
    if recipe.is_on_cycle(components, Int(lot)) { circular.push(lot) }
  }

  circular
}
