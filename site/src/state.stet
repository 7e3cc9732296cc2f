// The plan that's open, and all that follows from it. Only the functions here can change it.
import ./rules/examples { Example }
import ./rules/percent { Percent }
import ./rules/report

pub var plan = Example.benefit.plan()
pub live outlook = report.of(@plan)

pub fn set_promise(promise: Percent) { @plan.promise = promise }
