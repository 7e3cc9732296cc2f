// A chart of the service's downtime against one part's uptime, which is always a straight line.
import ../rules/minutes { Minutes }
import ../rules/percent { Steps, all_steps }
import ../rules/report { Finding }
import ../state

const left = 8.0
const right = 272.0
const top = 8.0
const bottom = 108.0

// The chart runs from an uptime of `lowest` to 100%, and from no downtime to `most`.
data Scale { lowest: Steps, most: F64 }

fn Scale.x(self, uptime: Steps) -> F64 {
  (left + (right - left) * F64(uptime - @lowest) / F64(all_steps - @lowest)).round_to(1)
}

fn Scale.y(self, downtime: F64) -> F64 { (bottom - (bottom - top) * downtime / @most).round_to(1) }

fn as_float(downtime: Minutes) -> F64 { F64(downtime.units) }

fn downtime_at(finding: Finding, uptime: Steps) -> F64 {
  up = F64(uptime) / F64(all_steps)
  up * as_float(finding.influence.downtime_if_perfect)
    + (1.0 - up) * as_float(finding.influence.downtime_if_dead)
}

// The scale starts at a round number, a little below both the uptime and the one that's needed.
fn scale_for(finding: Finding, allowed: Minutes) -> Scale {
  uptime = percent.steps(finding.part.uptime)
  least = if finding.influence.needed is some(needed) and needed > 0 {
    min(uptime, needed)
  } else {
    uptime
  }

  spans = [100, 1000, 10_000, 100_000].flat_map(tens => [tens, 2 * tens, 5 * tens])
  lowest = all_steps - (spans.first_where(span => span > all_steps - least) else all_steps)
  Scale { lowest, most: 1.2 * max(max(downtime_at(finding, lowest), as_float(allowed)), 1.0) }
}

// The allowed minutes go at an end of their line, in a corner that the downtime's line keeps out
// of. That line only falls, so its middle says which corner is free.
data Spot { x: F64, y: F64, is_at_right: Bool }

fn spot_for_limit(finding: Finding, scale: Scale, limit: F64) -> Spot {
  middle = scale.y(downtime_at(finding, (scale.lowest + all_steps) / 2))
  if middle >= limit { return Spot { x: right, y: limit - 6.0, is_at_right: true } }
  has_room_below = limit < bottom - 32.0
  Spot {
    x: left + 5.0,
    y: if has_room_below { limit + 14.0 } else { limit - 3.0 },
    is_at_right: false,
  }
}

pub view WhatIf(finding: Finding) {
  live allowed = minutes.down_at(state.plan.promise)
  live scale = scale_for(finding, @allowed)

  limit = @scale.y(as_float(@allowed))
  spot = spot_for_limit(finding, @scale, limit)
  uptime = percent.steps(finding.part.uptime)

  <figure class="what-if">
    <svg
      viewBox="0 0 280 126"
      role="img"
      aria-label="The service's downtime against this part's uptime, with {minutes.show(@allowed)} allowed"
    >
      <rect class="kept" x={left} y={limit} width={right - left} height={bottom - limit}/>
      <line class="limit" x1={left} y1={limit} x2={right} y2={limit}/>
      <text x={left} y={top + 2.0}>"Service's downtime"</text>
      if limit < bottom - 16.0 {
        <text class="kept-label" x={left + 5.0} y={bottom - 5.0}>"Promise kept"</text>
      }
      <line
        class="downtime"
        x1={left}
        y1={@scale.y(downtime_at(finding, @scale.lowest))}
        x2={right}
        y2={@scale.y(downtime_at(finding, all_steps))}
      />
      if finding.influence.needed is some(needed) and needed > 0 {
        <circle class="crossing" cx={@scale.x(needed)} cy={limit} r="4"/>
      }
      <circle
        class="now"
        cx={@scale.x(uptime)}
        cy={@scale.y(downtime_at(finding, uptime))}
        r="4.5"
      />
      <text
        class="limit-label"
        x={spot.x}
        y={spot.y}
        text-anchor={if spot.is_at_right { "end" } else { "start" }}
      >
        "{minutes.show(@allowed)} allowed"
      </text>
      <text class="lowest" x={left} y="122">{percent.show(percent.from_steps(@scale.lowest))}</text>
      <text x={(left + right) / 2.0} y="122" text-anchor="middle">"Part's uptime (● now)"</text>
      <text x={right} y="122" text-anchor="end">"100%"</text>
    </svg>
    <figcaption>{conclusion(finding)}</figcaption>
  </figure>
}

fn conclusion(finding: Finding) -> Text {
  left_over = minutes.show(finding.influence.downtime_if_perfect)
  needed = finding.influence.needed
    else return "Even at 100%, {finding.part.name} can't meet the promise alone. {left_over} of downtime would be left."
  shown = percent.show(percent.from_steps(needed))
  if needed == 0 { return "The promise holds even if this part never works." }
  if needed > percent.steps(finding.part.uptime) { return "It needs {shown} to meet the promise." }
  "The promise holds as long as it stays at {shown} or more."
}
