// How a point is named in a list.
import ../../share/places { Miles, Point }

// Leaves the tenths off a whole number of miles.
pub fn miles_text(miles: Miles) -> Text {
  if miles.units % 10 == 0 { "{miles.units / 10}" } else { "{miles}" }
}

pub view Place(id: Str, point: Point) {
  <div class="place two-lines">
    <a href="/at/{id}">{point.name}</a>
    " "
    <small class="muted">
      "Mile {miles_text(point.mile)}"
      if point.kind is :lookout { " · lookout" }
    </small>
  </div>
}
