// The dialogs in which a coordinator describes a point.
import editing { Draft }
import widgets/dialog
import ../../share/places { Point, PointKind }
import ../../src/points
import ./layout { Field }

pub view NewPointDialog(on.close) {
  var draft = Draft<Point>.blank()

  <dialog.Dialog aria-label="New point" on.close={on.close()}>
    <form
      edits={edit @draft}
      key={1}
      on.submit={
        _ = await Server.points.add(form)
        on.close()
      }
    >
      <h2>"New point"</h2>
      <PointFields point={edit @draft}/>
      <footer>
        <button type="button" on.click={on.close()}>"Cancel"</button>
        <button class="primary">"Add"</button>
      </footer>
    </form>
  </dialog.Dialog>
}

view PointFields(edit point: Draft<Point>) {
  <Field label="Name" value={edit @point.name} required autofocus/>
  <Field label="River mile" inputmode="decimal" value={edit @point.mile} required/>
  <small class="muted">
    "Count downstream, so that the point farthest upriver has the lowest mile."
  </small>
  <label>
    "Kind"
    <select value={edit @point.kind}>
      for kind in PointKind.all { <option value={kind.name}>{kind.label}</option> }
    </select>
  </label>
  <small class="muted">
    "People live at a settlement. A lookout is a bluff, a camp or a bridge."
  </small>
}
