import ./helpers { Few, Shape, block_of, few_parts, group, listed_outage, listed_step, part }

fn both() -> Block { group(:all, [part(0), part(1)]) }

test "two parts that are both needed" {
  // 0.999 × 0.99 is 0.98901, which leaves 474.768 of a month's 43,200 minutes.
  forecast = of(both(), [0, 1], [999_000, 990_000], 995_000)
  expect forecast.downtime == 474.768 and forecast.availability == 989_010 and not forecast.is_kept
  expect forecast.influences.map(it => it.rank) == [2, 1]
  expect forecast.influences.map(it => it.saving) == [42.768, 431.568]

  // 0.995 / 0.999 is 0.99599599…, and the first part can't make up for the second.
  expect forecast.influences.map(it => it.needed) == [none, 995_996]
}

test "a promise that's met exactly is kept, and one step more isn't" {
  expect of(both(), [0, 1], [999_000, 990_000], 989_010).is_kept
  expect not of(both(), [0, 1], [999_000, 990_000], 989_011).is_kept
}

test "a chance too small for a float still breaks a promise of 100%" {
  forecast = of(group(:one, few_parts.map(part)), few_parts, few_parts.map(_ => 999_999), 1_000_000)
  expect not forecast.is_kept and forecast.availability == 999_999 and forecast.downtime > 0
  expect forecast.influences.all(it => it.needed == 1_000_000 and it.rank == 1)
}

test "a part that makes no difference needs nothing, or can't help" {
  service = group(:one, [part(0), both()])
  expect of(service, [0, 1], [990_000, 500_000], 990_000).influences[1].needed == 0
  expect of(service, [0, 1], [990_000, 500_000], 990_001).influences[1].needed is none
}

fn is_listed_as_kept(
  shape: Shape,
  uptimes: [Steps],
  id: Few,
  uptime: Steps,
  promise: Steps,
) -> Bool {
  changed = few_parts.map(other => if other == id { uptime } else { uptimes[other] })
  listed_outage(shape, changed) <= i128(1_000_000 - promise) * listed_step
}

test "the needed uptime is the least that will do" (
  shape: Shape,
  uptimes: [Steps; 5],
  id: Few,
  promise: Steps,
) {
  needed = of(block_of(shape), few_parts, uptimes, promise).influences[id].needed
  expect is_listed_as_kept(shape, uptimes, id, needed else 1_000_000, promise)
    == (needed is not none)
  if needed is some(least) and least > 0 {
    expect not is_listed_as_kept(shape, uptimes, id, least - 1, promise)
  }
}
