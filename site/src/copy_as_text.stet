// The button that copies the river as text, or else shows that text.
import browser
import icons { Icon }
import widgets/toasts
import ../../share/copier { Copier }
import ../../src/overview { Overview }
import ./out_of_date { ShowsRiver }
import ./river_text

pub data BrowserCopier {}

pub BrowserCopier is Copier {
  fn write(self, text: Str) -> Copier.write {
    if await Clipboard.write(text) { :copied } else { :refused }
  }
}

// It doesn't follow the river, or it would change while someone was selecting it or reading it out.
data Uncopied { text: Text, as_of: Moment }

pub view CopyAsText(river_name: Text, now: Overview) {
  var uncopied: Uncopied? = none

  action copy_river() {
    restart if running

    (text, as_of) = (river_text.of(river_name, now, "{window.origin}/"), now.as_of)
    if await Copier.write(text) is :copied {
      @uncopied = none
      toasts.show("Copied.")
    } else {
      @uncopied = Uncopied { text, as_of }
    }
  }

  <button on.click={copy_river()}><Icon name={icons.clipboard_copy}/>"Copy as text"</button>
  if @uncopied is some(uncopied) {
    <ShowsRiver as_of={uncopied.as_of}/>
    <div class="uncopied">
      <label>
        <span role="alert">
          "This browser wouldn't copy. Select the text, and copy it by hand."
        </span>
        <textarea readonly rows="10" data-never-store="" value={uncopied.text}></textarea>
      </label>
      <button on.click={@uncopied = none}>"Hide the text"</button>
    </div>
  }
}
