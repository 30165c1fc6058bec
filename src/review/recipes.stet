// Checks each made lot against its recipe.
part of review

// The breaches of a recipe that are in a lot as a whole.
const breaches_of_recipe: [Breach; 3] = [:no_recipe, :wrong_amount, :wrong_yield]

fn Review.check_recipes(edit self) {
  claim every id: LotId, _ in @records.lots { @covers_lot(id, breaches_of_recipe) }
  claim every step in @records.steps { @covers_draws(step.draws, [:wrong_ingredient]) }

  if @records.recipes is none { return }
  draws_by_product = group_by_product(@records)
  for product, draws in draws_by_product {
    invariant every lot, drawn in draws_by_product {
      _rest.has(lot)
        or (@covers_lot(lot, breaches_of_recipe) and @covers_draws(drawn, [:wrong_ingredient]))
    }

    @check_recipe(product, draws)
  }
}

// Each lot that has draws into it, with those draws.
fn group_by_product(records: Records) -> Map<LotId, List<Draw>> {
  proved require records.is_linked()
  claim every lot: LotId { (result.get(lot) else []) == draws_into(records, lot) }

  draws = records.steps.flat_map(step => step.draws)
  prove every draw in draws { Int(draw.step) < records.steps.size }

  draws.group_by(draw => records.steps[draw.step].lot)
}

// Whether the lot drew something, and this is its recipe.
spec fn is_held_to(records: Records, id: LotId, recipe: Recipe) -> Bool {
  total_into(records, id) > 0 and recipe_of(records, id) is some(own) and identical(own, recipe)
}

// Checks all the draws that were taken to make one lot.
fn Review.check_recipe(edit self, id: LotId, draws: [Draw]) {
  proved require @records.recipes is not none and draws == draws_into(@records, id)
  proved require every draw in draws {
    @records.has_draw(draw) and @records.steps[draw.step].lot == id
  }

  claim @covers_lot(id, breaches_of_recipe) and @covers_draws(draws, [:wrong_ingredient])

  total = stock.total_drawn(draws)
  if total == 0 { return }  // The lot has no-ingredients instead.

  lot = @records.lots[id]
  recipe = @records.recipe_for(id) else {
    at = @records.started_at(id) else panic("a lot that drew something has a step")
    @flag_lot(:no_recipe, id, "no recipe for {lot.material} was in force at {stamp(at)}")
    return
  }

  @check_shares(id, recipe, draws, total)
  if recipe.yield_limits.outlier(lot.amount, total) is some(percent) {
    @flag_lot(:wrong_yield, id, describe_outlier("the yield", percent, recipe, recipe.yield_limits))
  }

  @check_ingredients(recipe, draws)
}

fn Review.check_shares(edit self, id: LotId, recipe: Recipe, draws: [Draw], total: i128) {
  proved require Int(id) < @records.lots.size and is_held_to(@records, id, recipe)
  proved require draws == draws_into(@records, id) and total == total_into(@records, id)
  claim @covers_lot(id, [:wrong_amount])

  draws_by_material = group_by_material(@records, draws)
  ingredients = recipe.ingredients.keys()
  for done, ingredient in ingredients {
    invariant flags_lot(@faults, id, :wrong_amount) or every earlier in ingredients[..done] {
      recipe.ingredients[earlier].allows(material_into(@records, id, earlier), total)
    }

    limits = recipe.ingredients[ingredient]
    drawn = stock.total_drawn(draws_by_material.get(ingredient) else [])
    prove drawn == material_into(@records, id, ingredient)
    if limits.outlier(drawn, total) is some(share) {
      detail = describe_outlier(ingredient, share, recipe, limits)
      @flag_lot(:wrong_amount, id, detail, subject: ingredient)
    }
  }
}

fn group_by_material(records: Records, draws: [Draw]) -> Map<Text, List<Draw>> {
  proved require every draw in draws { Int(draw.lot) < records.lots.size }
  claim every material: Text {
    (result.get(material) else []) == of_material(records, draws, material)
  }

  draws.group_by(draw => records.lots[draw.lot].material)
}

fn describe_outlier(subject: Str, percent: Percent, recipe: Recipe, limits: Limits) -> Text {
  "{subject} is {percent} of what was drawn, but {recipe.name} allows {limits}"
}

fn Review.check_ingredients(edit self, recipe: Recipe, draws: [Draw]) {
  proved require every draw in draws {
    @records.has_draw(draw) and is_held_to(@records, @records.steps[draw.step].lot, recipe)
  }

  claim @covers_draws(draws, [:wrong_ingredient])

  for done, draw in draws {
    invariant @covers_draws(draws[..done], [:wrong_ingredient])

    source = @records.lots[draw.lot]
    if not recipe.ingredients.has(source.material) {
      detail = "{source.name} is {source.material}, which isn't in {recipe.name}"
      @flag_draw(:wrong_ingredient, draw, detail)
    }
  }
}
