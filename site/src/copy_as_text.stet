// The button that copies the river as text.
import browser
import icons { Icon }
import widgets/toasts
import ../../src/overview { Overview }
import ./river_text

pub view CopyAsText(river_name: Text, now: Overview) {
  action copy_river() {
    restart if running

    text = river_text.of(river_name, now, "{window.origin}/")
    if await Clipboard.write(text) { toasts.show("Copied.") }
  }

  <button on.click={copy_river()}><Icon name={icons.clipboard_copy}/>"Copy as text"</button>
}
