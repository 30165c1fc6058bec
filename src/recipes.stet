// What a material is to be made from, which changes over time.
import ./percent { Limits }

// Each limit is a percentage of all that was drawn to make a lot.
pub data Recipe {
  name: Text,
  material: Text,
  effective_from: Moment,
  yield_limits: Limits,
  ingredients: Map<Text, Limits> = Map(),  // By their materials.
}
