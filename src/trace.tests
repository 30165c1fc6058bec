import ./sites { Site, shortened }

fn trace_of(site: Site, name: Str) -> Text {
  records = site.records()
  shortened(trace_back(records, records.find_lot(name) else panic("no such lot")))
}

test "a trace has all of a lot's steps and draws, earliest first, and each ingredient once" {
  site = Site.sound()
    .plus(:steps, ["B0,B,mix,@8,@10,bo,ann,@13"])
    .plus(:draws, ["B0,A,2,@9", "B0,MIX,1,@8"])
  expect trace_of(each(site, site.reversed()), "B") == """
    B: tablets, 40 mg, finished batch
      step B0: mix, @8 to @10
        drew 1 mg of MIX
        drew 2 mg of A
      step B1: press, @10 to @12
        used PRESS
        drew 50 mg of MIX
    MIX: blend, 100 mg, intermediate
      step M1: mix, @2 to @4
        used SCOOP
        drew 100 mg of RAW
    A: tablets, 40 mg, finished batch
      step A1: press, @6 to @8
        used PRESS
        drew 50 mg of MIX
    RAW: powder, 100 mg, received @0

    """
}

test "a trace ends even if a lot is among its own ingredients" {
  text = trace_of(Site.sound().plus(:draws, ["M1,A,1,@4"]), "A")
  expect text.lines().filter(line => not line.starts_with(" ")).map(line => line.cut(':').0)
    == ["A", "MIX", "RAW"]
}
