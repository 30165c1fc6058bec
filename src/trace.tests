import ./sites { Site, shortened }

fn trace_of(site: Site, name: Str) -> Text {
  records = site.records()
  shortened(trace_back(records, records.find_lot(name) else panic("no such lot")))
}

test "a trace has all of a lot's steps and draws, earliest first, and each ingredient once" {
  site = Site.sound()
    .plus(:steps, ["B0,B,mix,@8,@10,bo,ann,@13"])
    .plus(:draws, ["B0,A,2,@9", "B0,MIX,1,@8"])
  expect trace_of(each(site, site.reversed()), "B") == """
    B: tablets, 40 mg, finished batch
      step B0: mix, @8 to @10
        drew 1 mg of MIX
        drew 2 mg of A
      step B1: press, @10 to @12
        used PRESS
        drew 50 mg of MIX
    MIX: blend, 100 mg, intermediate
      step M1: mix, @2 to @4
        used SCOOP
        drew 100 mg of RAW
    A: tablets, 40 mg, finished batch
      step A1: press, @6 to @8
        used PRESS
        drew 50 mg of MIX
    RAW: powder, 100 mg, received @0

    """
}

test "a trace ends even if a lot is among its own ingredients" {
  text = trace_of(Site.sound().plus(:draws, ["M1,A,1,@4"]), "A")
  expect text.lines().filter(line => not line.starts_with(" ")).map(line => line.cut(':').0)
    == ["A", "MIX", "RAW"]
}

// The names of the lots in B's trace, each followed by any recipe.
fn recipes_in_trace(site: Site) -> Text {
  lines = trace_of(site, "B").lines().map(line => "{line.cut(':').0}")
  lines.filter(line => not line.starts_with(" ") or line.starts_with("  recipe")).join(",")
}

test "a lot's recipe is the latest that was in force when its first step started" {
  site = Site.sound_with_recipes()
    .plus(:recipes, ["T9,tablets,@9,0,100", "T10,tablets,@10,0,100", "T11,tablets,@11,0,100"])
    .plus(:ingredients, ["T9,blend,0,100", "T10,blend,0,100", "T11,blend,0,100"])
  expect recipes_in_trace(each(site, site.reversed())) == "B,  recipe T10,MIX,  recipe M,RAW"
  expect recipes_in_trace(site.plus(:steps, ["B0,B,mix,@8,@14,,,"]))
    == "B,  recipe T,MIX,  recipe M,RAW"
}

test "a lot has no recipe if it's raw, has no steps, or was started too soon" {
  site = Site.sound_with_recipes()
    .changed(:recipes, "blend,@0", "blend,@3")
    .plus(:recipes, ["P,powder,@0,0,100"])
    .plus(:ingredients, ["P,ore,0,100"])
    .plus(:lots, ["X,tablets,intermediate,1,,@23"])
    .plus(:draws, ["B1,X,1,@11"])
  expect recipes_in_trace(site) == "B,  recipe T,MIX,X,RAW"
}

test "a lot that drew nothing still has a recipe" {
  expect recipes_in_trace(Site.sound_with_recipes().changed(:draws, "B1,", "A1,")) == "B,  recipe T"
}
