// Lets the mails that go together share one overview, which takes a while to work out on a busy
// river. It's reused for a second at most, as the page's queries are.
import ./overview { Overview }
import ./state { State }

pub shared port RecentOverview = Keeper { shown_at }

pub type Keeper { kept: (Overview, Moment)? = none }

pub fn Keeper.new() -> Keeper { Keeper {} }

pub fn Keeper.shown_at(edit self, db: State, now: Moment) -> Overview {
  if @kept is some((shown, at)) and 0s <= now - at < 1s and shown.as_of == now.round_down(1m) {
    return shown
  }

  shown = overview.shown_at(db, now)
  @kept = (shown, now)
  shown
}
