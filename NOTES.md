# Notes

## Open questions
1. **What should happen when one end of a bracket goes silent?** Read word for word, the brief's rule drops the mark unless the next point happens to agree. But an observer may be silent because their village is flooding, and the brief also says that silence widens a bracket. So the mark stays, as "not ruled out", and widens to the nearest points that are reporting. It goes when a report contradicts it, or after three days. It goes then even if the water above is still rising and the village below is still silent, and the page may say that the reports don't point to a jam. Is three days right, or should it stay for as long as the water rises?
2. **Should rising, steady, falling be marked?** It isn't today, since the brief asks for falling water at the very next point that's reporting. A long pool behind a jam could look like that.
3. **Should an observer's note be public?** The app never calls a stretch safe, but a note could. Today notes are quoted only in tables of reports, as the observer's words, and never in the diagram or a warning.
4. **When does a new breakup begin at a point?** The front goes by when the ice was first seen to let go, but a server is used year after year. So ice that lets go again within thirty days, as after a jam, is in the same breakup, and after that it's in a new one. Is thirty days right? A brief shift of the ice can keep the real breakup, weeks later, off the front. Ice that runs at freeze-up can count as a breakup, and so can the first open water that's seen in June, if the ice was last seen solid in November. None of this affects the marks.
5. **Should rising water above silent points be pointed out?** With no falling water below it, now or before, the brief's rule marks nothing. If any two points on the river are reporting, the page then says that the reports don't point to a jam, though nobody is watching where one would be. It could name the unwatched stretches instead.
6. **Should an observer have a limit on reports?** There's none, since the brief gives none. A script with an assigned observer's password could send so many that the first screen stops loading. With 95,000 in a week, the diagram took two seconds, and a request is stopped at ten. A coordinator can disable the account, but has to withdraw reports one at a time.

## Rules that must always hold
Who may see and do what:
- **A visitor** needs no account, and sees the points, the reports, the diagram and every possible jam. They change nothing, and never see a person's name, email address or phone number.
- **An observer** is anyone who has joined. They see what a visitor sees, and which points and reports are their own. They report only for the points that they're assigned to, and only in their own name.
- **A coordinator** names the river, lists its points, invites and assigns observers, and may withdraw any report. They see who made each report, and how to reach them. To report, they have to be assigned like anyone else.
- **An admin** is a coordinator who also gives out roles.

Points and reports:
- The points have one order down the river, so no two are at the same mile.
- Reports are ordered by when the river was seen. One that arrives late never replaces a later sighting.
- Nobody reports what they haven't seen yet.
- A report is never edited or erased. A mistaken one is withdrawn, by a coordinator or by its observer while they're still assigned there, and then counts for nothing.
- A point that has reports can't be removed.
- Made-up reports never pass for real ones. The practice river can only be loaded when there are no points, and ending the practice erases all of it. That's the one time that reports are erased.
- Only its owner sets a phone number, and only they and the coordinators see it.

What's shown:
- A point that has been silent for twelve hours is unknown.
- Wherever water is rising at one point and falling at the next one that's reporting downstream, a possible jam is marked. Unknown points between the two are inside the bracket.
- A point going silent never clears a mark. It widens the bracket, for up to three days (question 1).
- A mark is "not ruled out" only where reports pointed to a jam within three days, and none has contradicted it since. A jam that the reports confirm is never shown that way.
- Each mark lists the nearest settlement above, the nearest below, and every settlement inside.
- No stretch is ever labeled safe.

## Other rules
- A server watches one river. Its miles count downstream, from anywhere that the coordinator likes.
- Every time is shown and entered in Alaska time, whatever the device's zone.
- A point is a settlement or a lookout, and only settlements are named as above, inside or below. A settlement with no observer is still listed as a point, and is always unknown.
- No two points have the same name. A point keeps its reports if it's renamed or moved.
- Sightings are timed to the minute, and may be reported up to a week late. Of two for the same point and minute, the one sent later counts.
- "Just now" goes by the server's clock. If such a report isn't known to be saved, for any reason, the form keeps the time of that try. That time is by the device's clock, so the form shows it, and the observer can change it.
- A report that hasn't been sent stays on the observer's device until they send it or discard it, and is never sent without them. It keeps its time if they gave one or pressed Send, and otherwise still says "just now".
- A report stays with the point that it was begun for. If its observer is taken off that point, the form asks where it's for.
- A report contradicts a mark if it's from between the two points that suggested it, or if one of those no longer sees the water rising or falling. A shorter stretch stays marked if that report and a silent end's last one would make a possible jam. It gets no more time.
- Withdrawing a report hides its note, and can't be undone.
- The diagram's past is drawn from all that's known now, so a late or withdrawn report changes it. The warnings above it are always for the present.
- The diagram's miles are to scale, except that close points are spread out so that their names can be read. Its front joins the times at which each point's ice was first seen to let go (question 4). Those are the same on every diagram, so a point whose ice first let go before the diagram begins is left off the front.
- Ice lets go when it's seen moving or gone after being solid, or moving with no sighting in the thirty days before.
- A page that has had no news of the river for five minutes says so, on every screen, and even if its device was asleep for that time.
