// A shared part has the same color and mark wherever it's shown.
import icons { Icon }
import ../state

// One of the look's six hues, or none if the part isn't shared.
pub fn hue_among(shared_parts: [Int], part: Int) -> Int? { try shared_parts.find(part) % 6 + 1 }

pub view SharedMark(part: Int) {
  if hue_among(state.shared_parts, part) is some(hue) {
    places = state.plan.places_of(part).size
    <span class="shared-mark" data-hue={hue} role="img" aria-label="shared by {places} places">
      <Icon name={icons.link}/>"×{places}"
    </span>
  }
}
