// Follows a lot forward, through any number of mixtures, to the finished batches that contain it.
import graph
import ./records { LotId, Records, Step }

// Whether one of these steps drew from `source` to make `product`.
pub spec fn feeds(steps: [Step], source: LotId, product: LotId) -> Bool {
  any step in steps {
    step.lot == product and any draw in step.draws { draw.lot == source }
  }
}

// For each lot, the lots that were made by drawing from it.
pub type Lineage { products: Map<LotId, List<LotId>> }

spec fn has_link(products: Map<LotId, List<LotId>>, source: LotId, product: LotId) -> Bool {
  products.get(source) is some(made) and made.has(product)
}

pub spec fn Lineage.describes(self, steps: [Step]) -> Bool {
  every source: LotId, product: LotId {
    has_link(@products, source, product) == feeds(steps, source, product)
  }
}

pub fn Lineage.of(records: Records) -> Lineage {
  claim result.describes(records.steps)

  var products = Map<LotId, List<LotId>>()
  for done, step in records.steps {
    for drawn, draw in step.draws {
      invariant every source: LotId, product: LotId {
        has_link(products, source, product)
          == (feeds(records.steps[..done], source, product)
            or (product == step.lot
              and any earlier in step.draws[..drawn] { earlier.lot == source }))
      }

      products.get_or_insert(draw.lot, []).push(step.lot)
    }
  }

  Lineage { products }
}

fn Lineage.products_of(self, lot: LotId) -> List<LotId> {
  claim every product: LotId { result.has(product) == has_link(@products, lot, product) }

  @products.get(lot) else []
}

// Whether `lots` are exactly `origin` and all that was made from it, however indirectly: none is
// left out, and each of the others was fed by one that comes before it.
pub spec fn are_descendants(lots: [LotId], steps: [Step], origin: LotId) -> Bool {
  lots.has(origin)
    and (every source in lots {
      every product: LotId {
        if feeds(steps, source, product) { lots.has(product) }
      }
    })
    and every index, lot in lots {
      lot == origin or any earlier in 0..index { feeds(steps, lots[earlier], lot) }
    }
}

pub fn Lineage.descendants(self, lot: LotId) -> List<LotId> {
  claim every steps: List<Step> {
    if @describes(steps) { are_descendants(result, steps, lot) }
  }

  reached = graph.reachable([lot], source => @products_of(source))
  lots = reached.keys()

  prove every source in lots {
    every product: LotId {
      if has_link(@products, source, product) { lots.has(product) }
    }
  }

  lots
}

// Returns the finished batches that inherit a fault in `lot`. That includes `lot` if it's one.
pub fn Lineage.heirs(self, records: Records, lot: LotId) -> List<LotId> {
  claim every heir: LotId {
    result.has(heir) == (@descendants(lot).has(heir) and records.lots[heir].kind is :finished)
  }

  @descendants(lot).filter(heir => records.lots[heir].kind is :finished)
}

// Returns the lots that the records list among their own ingredients, however far back.
pub fn circular_lots(records: Records) -> List<LotId> {
  recipe = graph.Graph.filled_by(records.lots.size, (edges, lot) => {
    for source in records.ingredients(LotId.at(records.lots, lot)) { edges.add(Int(source)) }
  })

  components = recipe.strongly_connected_components()

  var circular = List<LotId>()
  for lot: LotId, _ in records.lots {
    if recipe.is_on_cycle(components, Int(lot)) { circular.push(lot) }
  }

  circular
}
