import ./fixtures { site_with }

const crews = """
  crew Outdoor
    shift 08:00-16:00
    08:00-16:00 in Yard
  crew Indoor
    shift 08:00-16:00
    08:00-16:00 in Shop
  """

// Each machine is given by when it runs, and the one place where it's heard.
fn advice_for(machines: [(Str, Str)]) -> Advice {
  var lines = ""
  for at, (runs, reach) in machines {
    lines.add("machine M{at}\nruns {runs}\n{reach}\nnot heard elsewhere\n")
  }

  advise(site_with(lines + crews))
}

test "the loudest machine needn't be the one to silence" {
  advice = advice_for([("08:00-08:01", "105 in Yard"), ("08:00-16:00", "88 in Yard")])
  expect advice.recommended()?.machine == 1
}

test "an overexposed crew comes before a larger saving for a safe one" {
  advice = advice_for([
    ("08:00-16:00", "85 in Shop"),
    ("08:00-08:09", "100 in Yard"),
    ("09:00-09:08", "100 in Yard"),
  ])
  expect advice.trials.map(trial => trial.machine) == [1, 2, 0]
  expect advice.best_for(0)?.machine == 1
  expect advice.best_for(1)?.machine == 0
}

test "a machine that another one masks is worth less than its own dose" {
  var site = site_with("""
    machine Twin 1
      runs 08:00-12:00
      95 dB in Yard
    machine Twin 2
      runs 08:00-12:00
      95 dB in Yard
    machine Alone
      runs 12:00-15:00
      95 dB in Yard
    {crews}
    """)
  expect advise(site).recommended()?.machine == 0
  site.limit.exchange_rate = 5
  expect advise(site).recommended()?.machine == 2
}

test "a tie goes to the machine that's listed first" {
  advice = advice_for([("12:00-13:00", "91.3 in Yard"), ("08:00-09:00", "91.3 in Yard")])
  expect advice.trials[0].harm == advice.trials[1].harm
  expect advice.recommended()?.machine == 0
}

test "nothing is recommended if nothing would lower a measured dose" {
  advice = advice_for([("16:00-08:00", "110 in Yard"), ("08:00-16:00", "unmeasured in Shop")])
  expect advice.recommended() is none and advice.best_for(each(0, 1)) is none
  expect advice_for([]).recommended() is none
}
