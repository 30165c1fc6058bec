// Follows lots through any number of mixtures: forward to the finished batches that contain them,
// and back to their sources.
import graph
import ./records { LotId, Records, Step }

// Whether one of these steps drew from `source` to make `product`.
pub spec fn feeds(steps: [Step], source: LotId, product: LotId) -> Bool {
  any step in steps {
    step.lot == product and any draw in step.draws { draw.lot == source }
  }
}

// Whether `source` is `product`, or went into it through any number of mixtures.
pub spec fn is_part_of(steps: [Step], source: LotId, product: LotId) -> Bool {
  any links: Int { leads_to(steps, source, product, links) }
}

spec fn leads_to(steps: [Step], source: LotId, product: LotId, max_links: Int) -> Bool {
  decreases max_links

  source == product
    or (max_links > 0 and any between: LotId {
      feeds(steps, between, product) and leads_to(steps, source, between, max_links - 1)
    })
}

// Whether `batch` is a finished batch that has `lot` in it.
pub spec fn inherits_from(records: Records, batch: LotId, lot: LotId) -> Bool {
  records.lots.get(Int(batch)) is some(found)
    and found.kind is :finished
    and is_part_of(records.steps, lot, batch)
}

// For each lot, the lots that were made by drawing from it, and those that it was made from.
pub type Lineage { products: Links, sources: Links }
type Links = Map<LotId, List<LotId>>

spec fn has_link(links: Links, start: LotId, end: LotId) -> Bool {
  links.get(start) is some(ends) and ends.has(end)
}

pub spec fn Lineage.describes(self, steps: [Step]) -> Bool {
  every source: LotId, product: LotId {
    has_link(@products, source, product) == feeds(steps, source, product)
      and has_link(@sources, product, source) == feeds(steps, source, product)
  }
}

pub fn Lineage.of(records: Records) -> Lineage {
  claim result.describes(records.steps)

  var products: Links = Map(), sources: Links = Map()
  for done, step in records.steps {
    for drawn, draw in step.draws {
      invariant every source: LotId, product: LotId {
        has_link(products, source, product)
          == (feeds(records.steps[..done], source, product)
            or (product == step.lot
              and any earlier in step.draws[..drawn] { earlier.lot == source }))
      }

      invariant every source: LotId, product: LotId {
        has_link(sources, product, source) == has_link(products, source, product)
      }

      products.get_or_insert(draw.lot, []).push(step.lot)
      sources.get_or_insert(step.lot, []).push(draw.lot)
    }
  }

  Lineage { products, sources }
}

fn Lineage.products_of(self, lot: LotId) -> List<LotId> {
  claim every product: LotId { result.has(product) == has_link(@products, lot, product) }

  @products.get(lot) else []
}

// Whether `lots` are exactly `origin` and all that was made from it, however indirectly: none is
// left out, and each of the others was fed by one that comes before it.
pub spec fn are_descendants(lots: [LotId], steps: [Step], origin: LotId) -> Bool {
  lots.has(origin)
    and (every source in lots {
      every product: LotId {
        if feeds(steps, source, product) { lots.has(product) }
      }
    })
    and every index, lot in lots {
      lot == origin or any earlier in 0..index { feeds(steps, lots[earlier], lot) }
    }
}

proof fn descendants_are_what_it_is_part_of(lots: [LotId], steps: [Step], origin: LotId) {
  require are_descendants(lots, steps, origin), lots.size <= Int.max_value()
  claim every lot: LotId { lots.has(lot) == is_part_of(steps, origin, lot) }

  prove every lot: LotId, links: Int {
    if leads_to(steps, origin, lot, links) { lots.has(lot) }
  } by {
    no_descendant_is_missed(lots, steps, origin, links)
  }

  each_descendant_is_reached(lots, steps, origin, lots.size)
}

proof fn no_descendant_is_missed(lots: [LotId], steps: [Step], origin: LotId, links: Int) {
  require are_descendants(lots, steps, origin)
  claim every lot: LotId {
    if leads_to(steps, origin, lot, links) { lots.has(lot) }
  }

  if links > 0 { no_descendant_is_missed(lots, steps, origin, links - 1) }
}

proof fn each_descendant_is_reached(lots: [LotId], steps: [Step], origin: LotId, count: Int) {
  require are_descendants(lots, steps, origin), 0 <= count <= lots.size
  claim every index in 0..count { leads_to(steps, origin, lots[index], count) }

  if count > 0 { each_descendant_is_reached(lots, steps, origin, count - 1) }
}

pub fn Lineage.descendants(self, lot: LotId) -> List<LotId> {
  claim every steps: List<Step> {
    if @describes(steps) { are_descendants(result, steps, lot) }
  }

  reached = graph.reachable([lot], source => @products_of(source))
  lots = reached.keys()

  prove every source in lots {
    every product: LotId {
      if has_link(@products, source, product) { lots.has(product) }
    }
  }

  lots
}

// Returns the finished batches that inherit a fault in `lot`. That includes `lot` if it's one.
pub fn Lineage.heirs(self, records: Records, lot: LotId) -> List<LotId> {
  proved require @describes(records.steps)
  claim every heir: LotId { result.has(heir) == inherits_from(records, heir, lot) }

  lots = @descendants(lot)
  proof descendants_are_what_it_is_part_of(lots, records.steps, lot)
  lots.filter(heir => records.lots[heir].kind is :finished)
}

fn Lineage.sources_of(self, lot: LotId) -> List<LotId> {
  claim every source: LotId { result.has(source) == has_link(@sources, lot, source) }

  @sources.get(lot) else []
}

// Returns these products and all that went into them.
pub fn Lineage.parts_of(self, records: Records, products: [LotId]) -> Set<LotId> {
  proved require @describes(records.steps)
  claim every lot: LotId {
    result.has(lot) == any product in products { is_part_of(records.steps, lot, product) }
  }

  parts = graph.reachable(products, product => @sources_of(product))
  prove every product in parts.keys() {
    every source: LotId {
      if has_link(@sources, product, source) { parts.has(source) }
    }
  }

  proof ancestors_are_the_parts(parts.keys(), records.steps, products)
  parts
}

// Whether `lots` are exactly `products` and all that went into them, however indirectly: none is
// left out, and each of the others fed one that comes before it.
spec fn are_ancestors(lots: [LotId], steps: [Step], products: [LotId]) -> Bool {
  (every product in products { lots.has(product) })
    and (every product in lots {
      every source: LotId {
        if feeds(steps, source, product) { lots.has(source) }
      }
    })
    and every index, lot in lots {
      products.has(lot) or any earlier in 0..index { feeds(steps, lot, lots[earlier]) }
    }
}

proof fn ancestors_are_the_parts(lots: [LotId], steps: [Step], products: [LotId]) {
  require are_ancestors(lots, steps, products), lots.size <= Int.max_value()
  claim every lot: LotId {
    lots.has(lot) == any product in products { is_part_of(steps, lot, product) }
  }

  prove every source: LotId, product: LotId, links: Int {
    if lots.has(product) and leads_to(steps, source, product, links) { lots.has(source) }
  } by {
    no_ancestor_is_missed(lots, steps, products, links)
  }

  each_ancestor_is_reached(lots, steps, products, lots.size)
}

proof fn no_ancestor_is_missed(lots: [LotId], steps: [Step], products: [LotId], links: Int) {
  require are_ancestors(lots, steps, products)
  claim every source: LotId, product: LotId {
    if lots.has(product) and leads_to(steps, source, product, links) { lots.has(source) }
  }

  if links > 0 { no_ancestor_is_missed(lots, steps, products, links - 1) }
}

proof fn each_ancestor_is_reached(lots: [LotId], steps: [Step], products: [LotId], count: Int) {
  require are_ancestors(lots, steps, products), 0 <= count <= lots.size
  claim every index in 0..count {
    any product in products { leads_to(steps, lots[index], product, count) }
  }

  if count > 0 {
    each_ancestor_is_reached(lots, steps, products, count - 1)
    a_trail_goes_on_back(steps, count - 1)
  }
}

proof fn a_trail_goes_on_back(steps: [Step], links: Int) {
  require links >= 0
  claim every source: LotId, between: LotId, product: LotId {
    if (source == between or feeds(steps, source, between))
        and leads_to(steps, between, product, links) {
      leads_to(steps, source, product, links + 1)
    }
  }

  if links > 0 { a_trail_goes_on_back(steps, links - 1) }
}

// Returns the lots that the records list among their own ingredients, however far back.
pub fn circular_lots(records: Records) -> List<LotId> {
  made_from = graph.Graph.filled_by(records.lots.size, (edges, lot) => {
    for source in records.source_lots(LotId.at(records.lots, lot)) { edges.add(Int(source)) }
  })

  components = made_from.strongly_connected_components()

  var circular = List<LotId>()
  for lot: LotId, _ in records.lots {
    if made_from.is_on_cycle(components, Int(lot)) { circular.push(lot) }
  }

  circular
}
