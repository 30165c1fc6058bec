// Describes where a lot came from.
import graph
import ./records { LotId, Records }
import ./span { stamp }

// Describes `start` and each lot that went into it, nearest first. A lot that's reached by several
// routes is described once.
pub fn trace_back(records: Records, start: LotId) -> Text {
  var text = ""
  for id in graph.reachable([start], lot => records.source_lots(lot)) {
    lot = records.lots[id]
    origin = match lot.kind {
      :raw(received_at) => "received {stamp(received_at)}"
      :intermediate => "intermediate"
      :finished => "finished batch"
    }

    text.add("{lot.name}: {lot.material}, {lot.amount.with_commas()} mg, {origin}\n")
    if records.recipe_for(id) is some(recipe) { text.add("  recipe {recipe.name}\n") }
    for step_id in lot.made_by {
      step = records.steps[step_id]
      text.add("  step {step.name}: {step.operation}, ")
      text.add("{stamp(step.started_at)} to {stamp(step.ended_at)}\n")
      for equipment in step.equipment { text.add("    used {records.equipment[equipment].name}\n") }
      for draw in step.draws {
        text.add("    drew {draw.amount.with_commas()} mg of {records.lots[draw.lot].name}\n")
      }
    }
  }

  text
}
