import ../share/forecast { shut }

test "a job that's finished has ended, even at the instant when it began" {
  plan = Plan { title: "Leak", advice: "", closure: shut(["V1"], 8, 12) }
  start = plan.closure.period.start
  (elapsed, ran) = each((0s, 0s), (20s, 20s), (1m, 1m), (5m + 20s, 5m))
  stamp = Stamp { by: "sam", at: start + elapsed }
  job = Job { plan, drafted: stamp }.finished_by(stamp)
  expect job.plan.closure.period.end == start + ran and not job.is_current(stamp.at)
  expect elapsed == 0s or job.plan.closure.period.start == start
  expect job.versions() == [plan]
}
