import ./samples { crossing, crossing_answer }

test "each reason names the right squares and counts" {
  known = [none, some(crossing_answer()[1])]
  found = deduction.next_deduction(crossing(), known) else panic("nothing was deduced")
  reasons = found.failures.map(failure => explain(found, failure))
  expect reasons.has("If it fell south from A1, it would touch the 4’s base at A3.")
  expect reasons.has("If it fell west from D3, it would touch the 4’s base at A3.")
  expect reasons.has("If it fell north from C4, C3 would have 5 loads, but it measures 4.")
  expect reasons.has("If it fell east from A1, no rubble could reach C2, which measures 3.")
  expect reasons.has(
    "If it fell north from C5, C2 could get at most 1 load in all, but it measures 3."
  )
}
