import ./sites { Site }

expect Site.sound().faults() == ""

test "a lot has expired from the very moment of its expiry" {
  expect Site.sound().changed(:lots, "100,@0,@23", "100,@0,@4").faults() == ""
  expect Site.sound().changed(:lots, "100,@0,@23", "100,@0,@3").faults()
    == "M1 expired-material: RAW expired at @3"
}

test "an intermediate can expire between two draws" {
  expect Site.sound().changed(:lots, "100,,@23", "100,,@9").faults()
    == "B1 expired-material: MIX expired at @9"
}

test "a lot can't be drawn before it's received" {
  expect Site.sound().changed(:lots, "100,@0", "100,@3").faults() == ""
  expect Site.sound().changed(:lots, "100,@0", "100,@4").faults()
    == "M1 not-received: RAW wasn't received until @4"
}
