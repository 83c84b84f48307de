// The dialogs in which a coordinator describes the river and its points.
import editing { Draft }
import widgets/dialog
import ../../share/places { ListedPoint, PlaceName, Point, PointKind }
import ../../src/points
import ../../src/river
import ./layout { DialogButtons, Field }

pub view NewPointDialog(on.close) {
  var draft = Draft<Point>.blank()

  <dialog.Dialog aria-label="New point" on.close={on.close()}>
    <form
      edits={edit @draft}
      key={1}
      on.submit={
        _ = await Server.points.add(form)
        on.close()
      }
    >
      <h2>"New point"</h2>
      <PointFields point={edit @draft}/>
      <DialogButtons accept="Add" on.cancel={on.close()}/>
    </form>
  </dialog.Dialog>
}

pub view EditPointDialog(listed: ListedPoint, on.close) {
  var draft = Draft.of(listed.point)

  <dialog.Dialog aria-label="Edit the point" on.close={on.close()}>
    <form
      edits={edit @draft}
      key={listed.id}
      on.submit={
        await Server.points.update(listed.id, form)
        on.close()
      }
    >
      <h2>"Edit the point"</h2>
      <PointFields point={edit @draft}/>
      <DialogButtons accept="Save" on.cancel={on.close()}/>
    </form>
  </dialog.Dialog>
}

pub view RiverNameDialog(name: PlaceName, on.close) {
  var draft = Draft.of(name)

  <dialog.Dialog aria-label="The river" on.close={on.close()}>
    <form
      edits={edit @draft}
      key={1}
      on.submit={
        await Server.river.rename(form)
        on.close()
      }
    >
      <Field label="The river's name" value={edit @draft} required autofocus/>
      <DialogButtons accept="Save" on.cancel={on.close()}/>
    </form>
  </dialog.Dialog>
}

view PointFields(edit point: Draft<Point>) {
  <Field label="Name" value={edit @point.name} required autofocus/>
  <Field
    label="River mile"
    hint="Count downstream, so the lowest mile is farthest upriver."
    inputmode="decimal"
    value={edit @point.mile}
    required
  />
  <label>
    "Kind"
    <select value={edit @point.kind}>
      for kind in PointKind.all { <option value={kind.name}>{kind.label}</option> }
    </select>
  </label>
  <small class="muted">
    "People live at a settlement. A lookout is a bluff, a camp or a bridge."
  </small>
}
