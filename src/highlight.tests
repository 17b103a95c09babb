import ./jobs
import ./records

// The flow in each pipe, from the street on, for a shutoff of A.
fn flows_for(stuck: Str) -> List<Flow> {
  building = records.parse("""
    floor 0
    apartment A B C
    supply S
    valve Main V W X
    junction J
    pipe S Main J V A
    pipe J W B
    pipe X C
    {stuck}
    """)
  job = jobs.for_apartments(building)[0]
  highlight = for_outcome(building, job.feeds, shutoff.plan(building, job))
  building.pipes.map(pipe => highlight.flow_in(:pipe(pipe)))
}

test "a pipe is wet up to a closed valve, and dry beyond it" {
  expect flows_for("") == [:wet, :wet, :wet, :dry, :wet, :wet, :unsupplied]
  expect flows_for("stuck V") == [:wet, :dry, :dry, :dry, :dry, :dry, :unsupplied]
}

test "with no shutoff, the way that water gets in is marked" {
  expect flows_for("stuck V Main")
    == [:unvalved, :unvalved, :unvalved, :unvalved, :wet, :wet, :unsupplied]
}
