import ./faults { Occasion }
import ./records { StepId }
import ./sites { Site, shortened }

// The report on one fault in each of these steps.
fn report_with_faults_in(site: Site, steps: [Str], chosen: [Str] = []) -> Text {
  records = site.records()
  var faults = List<Fault>()
  for name in steps {
    index = records.steps.find_where(step => step.name == name) else panic("no such step")
    step = records.steps[index]
    faults.push(Fault {
      breach: :expired_material,
      lot: step.lot,
      occasion: Occasion { step: StepId.at(records.steps, index), at: step.started_at },
      detail: "why",
    })
  }

  batches = Set.of(chosen.map(name => records.find_lot(name) else panic("no such lot")))
  shortened(write_report(records, faults, batches).text)
}

test "a fault goes forward to each batch, and never sideways" {
  expect report_with_faults_in(Site.sound(), ["M1", "B1"]) == """
    1. expired-material in MIX, step M1, at @2
       why
       inherited by A, B

    2. expired-material in B, step B1, at @10
       why
       inherited by B

    A: HOLD for fault 1
    B: HOLD for faults 1, 2
    2 faults, affecting 2 of 2 finished batches

    """
}

test "a report on one batch still names the others that share its faults" {
  expect report_with_faults_in(Site.sound(), ["B1", "M1"], chosen: ["A"]) == """
    1. expired-material in MIX, step M1, at @2
       why
       inherited by A, B

    A: HOLD for fault 1
    1 fault, affecting 1 of 1 finished batch

    """
}

test "a reworked batch passes its faults on, and two routes count once" {
  site = Site.sound().plus(:draws, ["B1,A,5,@11"])
  expect report_with_faults_in(site, ["A1"]).contains("inherited by A, B\n")
  expect report_with_faults_in(site, ["M1"])
    .contains("inherited by A, B\n\nA: HOLD for fault 1\nB: HOLD for fault 1\n")
}

test "a fault that has reached no batch is still listed" {
  site =
    Site.sound().plus(:lots, ["X,blend,intermediate,1,,@23"]).plus(:steps, ["X1,X,mix,@13,@14,,,"])
  expect report_with_faults_in(site, ["X1"]).ends_with(
    "in no finished batch yet\n\nA: no faults\nB: no faults\n1 fault, affecting 0 of 2 finished batches\n"
  )
}
