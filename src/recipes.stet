// What a material is to be made from, which changes over time.
import ./percent { Limits }

// Each limit is a percentage of all that was drawn to make a lot.
pub data Recipe {
  name: Text,
  material: Text,
  effective_from: Moment,
  yield_limits: Limits,
  ingredients: Map<Text, Limits> = Map(),  // By their materials.
}

// One material's recipes, earliest first. A site may issue one for each lot that it makes.
pub type Versions { pub readonly recipes: List<Recipe> }
  claim every i in 0..@recipes.size {
    every j in i..@recipes.size { @recipes[i].effective_from <= @recipes[j].effective_from }
  }

pub fn Versions.of(take recipes: List<Recipe>) -> Versions {
  claim is_permutation(result.recipes, old recipes)

  recipes.sort_by(recipe => recipe.effective_from)
  Versions { recipes }
}

// Returns the recipe that applies to a lot that's started `at`.
pub fn Versions.in_force(self, at: Moment) -> read Recipe? {
  claim identical(result, @recipes.filter(recipe => recipe.effective_from <= at).last())

  issued = @recipes.partition_point(recipe => recipe.effective_from <= at)
  @recipes[..issued].last()
}
