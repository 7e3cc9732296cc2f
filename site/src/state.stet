// The plan that's open, and all that follows from it. Only the functions here can change it.
import ./rules/blocks { Block }
import ./rules/examples { Example }
import ./rules/percent { Percent }
import ./rules/report

pub var plan = Example.benefit.plan()
var selected_id: Int? = none

pub live outlook = report.of(@plan)
pub live group_uptimes = report.group_uptimes(@plan)
pub live shared_parts = @plan.shared_parts()

// The whole service stands in when nothing is selected, or when what was selected has gone.
pub live selected: Block = @plan.block(@selected_id else @plan.service.id) else @plan.root()
pub live selected_part: Int? = if @selected is :place(place) { place.part } else { none }

pub fn select(block: Int) { @selected_id = block }

pub fn set_promise(promise: Percent) { @plan.promise = promise }
