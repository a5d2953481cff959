import ./made_up
import ./selection { Selection }

test "over many winters, the usual brush finds most planted faults and little else" {
  var found = 0, false_alarms = 0
  for seed in 1..=30 {
    made = made_up.winter(seed)
    brush = Selection { band: selection.suspicious }
    brushed = Survey(made.readings).reports(:month(:march)).filter(report => brush.has(report))
    reported = findings(brushed)
    found += made.faults.count(fault => reported.any(it => overlaps(it.run, fault)))
    false_alarms += reported.count(it => not made.faults.any(fault => overlaps(it.run, fault)))
  }

  // There are 90. An empty home or a failed meter in the middle of one can hide it for a month.
  expect found >= 81 and false_alarms <= 3
}

fn overlaps(run: Run, fault: made_up.Fault) -> Bool {
  run.line == fault.line and run.bottom <= fault.top and fault.bottom <= run.top
}
