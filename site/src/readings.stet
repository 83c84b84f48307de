// How ice and water are shown.
import ../../share/sightings { Ice, Water }

pub view IceReading(ice: Ice) {
  <span class="reading"><span class="swatch ice-{ice.name}"></span>{ice.label}</span>
}

pub view UnknownReading() {
  <span class="reading"><span class="swatch unknown"></span>"Unknown"</span>
}

pub view WaterReading(water: Water) {
  <span class="reading">
    <svg viewBox="-8 -8 16 16" aria-hidden="true"><WaterMark water={water}/></svg>
    {water.label}
  </span>
}

// A shape for an <svg>, centered on its origin.
pub view WaterMark(water: Water) {
  match water {
    :rising => <path class="water rising" d="M0 -7 L7 5 H-7 Z"/>
    :steady => <circle class="water steady" r="3.5"/>
    :falling => <path class="water falling" d="M0 7 L7 -5 H-7 Z"/>
  }
}
