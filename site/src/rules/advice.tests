import ./blocks { Block }
import ./helpers { group, part, plan_of }

fn advice_for(members: [Block], chances: [Percent], promise: Percent) -> Advice {
  :ready(found) = report.of(plan_of(members, chances, promise: promise))
    else panic("the plan should have a report")
  found.advice
}

fn named(advice: Advice) -> Text {
  match advice {
    :no_downtime | :no_part_helps => "nobody"
    :could_improve(best) => "improve {best.part.name}"
    :raise(best, needed) => "raise {best.part.name} to {percent.show(needed)}"
    :no_part_is_enough(best) => "not even {best.part.name}"
  }
}

test "the advice changes at the very step where a perfect part stops being enough" {
  line = [part(0), part(1)]
  expect named(advice_for(line, [99.9, 99], 98.901)) == "improve P1"
  expect named(advice_for(line, [99.9, 99], 98.9011)) == "raise P1 to 99.0002%"
  expect named(advice_for(line, [99.9, 99], 99.9)) == "raise P1 to 100%"
  expect named(advice_for(line, [99.9, 99], 99.9001)) == "not even P1"
}

test "of two parts that would save as much, the advice names the first" {
  expect named(advice_for([group(:one, [part(1), part(0)])], [99, 90], 100)) == "raise P1 to 100%"
}

test "with two dead parts in a line, no part helps, even if the promise is nothing" {
  expect advice_for([part(0), part(1)], [0, 0], 0) == :no_part_helps
  expect advice_for([part(0), part(1)], [0, 0], 50) == :no_part_helps
  expect advice_for([part(0), part(1)], [100, 100], 100) == :no_downtime
}
