// What a material is to be made from, which changes over time.
import ./percent { Limits }

// Each limit is a percentage of all that was drawn to make a lot.
pub data Recipe {
  name: Text,
  material: Text,
  effective_from: Moment,
  yield_limits: Limits,
  ingredients: Map<Text, Limits> = Map(),  // By their materials.
}

// Returns the version of a material's recipe that applies to a lot that's started `at`.
pub fn recipe_in_force(versions: [Recipe], at: Moment) -> read Recipe? {
  // Those that had taken effect rank above all the others.
  latest = try versions.max_by(recipe => (recipe.effective_from <= at, recipe.effective_from))
  if latest.effective_from <= at { latest } else { none }
}
