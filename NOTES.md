# Notes

## Open questions
None.

## Rules that must always hold
Who may see and do what:
- **A visitor** needs no account, and sees the points, the reports, the diagram and every possible jam. They change nothing, and never see a person's name, email address or phone number.
- **An observer** is anyone who has joined. They see what a visitor sees, and which points and reports are their own. They report only for the points that they're assigned to, and only in their own name. Anyone who is signed in may follow a settlement.
- **A coordinator** names the river, lists its points, invites and assigns observers, and may withdraw any report. They see who made each report, who follows each settlement that a mark names, and how to reach them. To report, they have to be assigned like anyone else.
- **An admin** is a coordinator who also gives out roles.
- Nobody loses an assignment unless a coordinator removes that very one, or withdraws their invitation, or the point goes. Picking or removing one person changes no other assignment, however old the coordinator's screen is.

Points and reports:
- The points have one order down the river, so no two are at the same mile.
- Reports are ordered by when the river was seen. One that arrives late never replaces a later sighting.
- Nobody reports what they haven't seen yet.
- When the page says "Sent", that sighting is saved, exactly once.
- A report is never edited or erased. A mistaken one is withdrawn, by a coordinator or by its observer while they're still assigned there, and then counts for nothing.
- One person may send 150 reports for one point in any 24 hours, going by when they were sent. Withdrawn ones count, and refused ones don't. Nobody's reports use up anyone else's limit.
- A point that has reports can't be removed.
- Made-up reports never pass for real ones. The practice river can only be loaded when there are no points, and ending the practice erases all of it. That's the one time that reports are erased.
- Real reports are never called made up. On every screen that shows points, reports or marks, the practice banner is there just when those are a practice's, however old they are. Real and made-up ones never share a screen, and no real jam is hidden to keep them apart.
- Only its owner sets a phone number, and only they and the coordinators see it.

What's shown:
- A point that has been silent for twelve hours is unknown.
- Wherever water is rising at one point and falling at the next one that's reporting downstream, a possible jam is marked. Unknown points between the two are inside the bracket.
- A point going silent widens a mark, which stays as "not ruled out". That goes at the first of these: a report contradicts it; both of the points that it rests on have been unknown for three days, together and without a break; or fourteen days have passed since it became unconfirmed.
- So while either point that a mark rests on still reports what it did, silence at the other doesn't clear it for fourteen days.
- A mark is "not ruled out" only where reports pointed to a jam within fourteen days, and none has contradicted it since. A jam that the reports confirm is never shown that way.
- Each mark lists the nearest settlement above, the nearest below, and every settlement inside.
- Rising water with an unknown point just below always has a mark or a notice. While there's either, the page doesn't say that the reports don't point to a jam.
- A screen that shows the river's present state alerts when that state is five minutes old, whatever else still gets through.
- No stretch is ever labeled safe.
- "Copy as text" gives every mark and notice that's on the screen when it's pressed, and no other.
- Everyone who copies the same screen gets the same text.

Following and mail:
- Nobody follows by default, and nobody chooses for anyone else. Only settlements are followed.
- While mail can be sent, followers are told of any change in their settlement's marks that lasts twelve minutes.
- Nobody is mailed about a settlement that they don't follow, and only they and the coordinators can learn what they follow. Disabled people get no such mail.
- No mail reads as an all-clear. It quotes no note, and names no person.

## Other rules
- A server watches one river. Its miles count downstream, from anywhere that the coordinator likes.
- Every time is shown and entered in Alaska time, whatever the device's zone.
- A point is a settlement or a lookout, and only settlements are named as above, inside or below. A settlement with no observer is still listed as a point, and is always unknown.
- No two points have the same name. A point keeps its reports if it's renamed or moved.
- Sightings are timed to the minute, and may be reported up to a week late. Of two for the same point and minute, the one sent later counts.
- "Just now" goes by the server's clock. If such a report isn't known to be saved, for any reason, the form keeps the time of that try. That's the server's time as the page last heard it, plus what has passed on the device since. The form shows it, and the observer can change it. "I saw it earlier" starts from the same clock.
- In the hour that repeats as daylight time ends, a time that the form filled in keeps its own moment, and one that's typed is taken the first time round.
- Sending the unchanged form again saves nothing new, however much later, and even if that report has been withdrawn. If the earlier try may have been saved, the page can stop one press to say so. A form whose point, ice, water, time or note has changed is another report, and the earlier one stays.
- "I saw it just now" begins a new sighting, with what the form had. An earlier try never stops the press that sends it.
- A report that hasn't been sent stays on the observer's device until they send it or discard it, and is never sent without them. It keeps its time if they gave one or pressed Send, and otherwise still says "just now".
- A report stays with the point that it was begun for. If its observer is taken off that point, the form asks where it's for.
- A report over the limit is refused with "You've sent 150 reports for this point in 24 hours. Call a coordinator." It stays in the form, like any unsent report. A report stops counting exactly 24 hours after it was sent.
- Rising, steady, falling makes no new mark.
- A mark rests on the two points that suggested it, however far it has widened. A report contradicts it if it's from between those two, or if one of them no longer sees the water rising or falling. A shorter stretch stays marked if that report and a silent end's last one would make a possible jam. It rests on its own two points, and gets no more than the old mark's fourteen days.
- A sighting in the very minute that a mark's three days would end breaks the silence in time, as one at exactly twelve hours does for a point.
- Where water is rising at a point, the next point down is unknown, and no mark covers the stretch between them, a notice says so. It names every unknown point down to the next that's reporting, or to the river's end.
- Notices go beneath any marks, in downstream order, on the river's screen and on each point's. They look plainer than a mark, and aren't drawn in the diagram.
- With no mark and fewer than two points reporting, the page says that too few are, even if there's a notice.
- If part of a screen is a practice's and part is real, as when one of its requests keeps failing, the made-up part is left out, and the screen says so. A screen that shows nothing of the river has the banner while a practice is on.
- Notes are public. They're quoted only in tables of reports, as the observer's words, and never in the diagram or a warning.
- Withdrawing a report hides its note, and can't be undone.
- The diagram's past is drawn from all that's known now, so a late or withdrawn report changes it. The warnings above it are always for the present.
- The diagram follows "Last day shown" as it's typed, and today or a later day makes it run "to now". The field keeps what was typed until the person leaves it, and then has the diagram's day.
- The diagram's miles are to scale, except that close points are spread out so that their names can be read. Its front joins the times at which each point's ice was first seen to let go. Those are the same on every diagram, so a point whose ice first let go before the diagram begins is left off the front.
- Ice lets go when it's seen moving or gone after being solid, or moving with no sighting in the thirty days before.
- Thirty days separate breakups. Ice that lets go again sooner at a point, as after a jam, is still in the same one.
- The present state is on the river's screen, on each point's, and in People's lists of silent points and of whom to phone. The diagram counts too, while it runs "to now". Every other screen alerts after five minutes with no news from the server. Only one such alert shows at a time, and time that the device spent asleep counts.

Following and mail:
- A settlement's screen has "Follow" or "Stop following", or asks a visitor to sign in. The account screen lists what its owner follows. Without mail settings, following is refused, but stopping isn't.
- Follows survive a renaming or a move. They end, with no mail, when the point is removed or becomes a lookout. Following again starts afresh, apart from the ten minutes below.
- A disabled person's follows stay. Once they're enabled, they're mailed if the marks differ from their last mail's.
- A follower is mailed whenever the present marks that name their settlement differ from those in their last mail about it, which before any mail is no marks. Marks differ by label, end points or the settlement's side, and not by names, times or order. Any cause counts, and notices send nothing.
- A mail is due at once, or ten minutes after the relay took that person's last about that settlement, if that's later. It goes within two minutes of being due, with the marks as they are then. If they're back to what the last mail said, nothing goes. A last mail that's in the future, because the server's clock was set back, delays nothing.
- A mail that fails is tried again at least every ten minutes, for as long as it's due, and holds up nobody else's. After a refusal, or a mail that the relay never confirmed, that person's next try is in about five minutes. While the relay can't be reached at all, the waiting mails take turns to try it, and they all go once one gets through. A restart loses and repeats nothing.
- Where it's unclear whether a mail went, another goes with the present marks, even if they're back to what the one before it said. The unclear one doesn't start the ten minutes.
- A mail is for one person and one settlement. Its subject is "Possible jam near X" if any of its marks is a possible jam, and otherwise "Jam not ruled out near X". Each mark has a paragraph, in downstream order, with the page's words for that side. With no marks left, the subject is "Keep watching the river at X".
- Every mail ends with the time that it describes, a link to the settlement's screen, how to stop following, and the words at the foot of the page.
- During a practice, the subject begins "PRACTICE: ", and the mail begins with the banner's two sentences. Ending the practice erases its follows and unsent mail, and sends nothing.
- People lists every settlement that a mark names, in downstream order, with its followers who aren't disabled, or else "Nobody follows it". A follower is "Mailed" once the relay has taken a mail with the present marks, and "Waiting" until then, or while it's unclear whether a later one went.

Copying the river:
- The river's screen has "Copy as text", for everyone, once any point is listed. It copies the present, whichever days the diagram shows, and sends and saves nothing.
- The paragraphs are: the river's name and the screen's time; each mark, or the screen's words in place of marks; each notice; a line for each point; the address of the river's screen; and the words at the foot of the page. During a practice, the banner's two sentences come first.
- The text's marks go downstream, by their upper ends and then their lower ones, though the screen puts possible jams first. A side with no settlement is left out.
- Its times are written as "May 4, 3:04 PM", whatever the device's language. Its address has the host at which the page was opened, and no choice of days.
- A tab, a line break or any other control character in a name becomes one space.
- The page then says "Copied." If the browser won't copy, it shows the text instead. That stays as it was at the press, until it's hidden, the button is pressed again or a practice starts or ends, so it brings the five-minute alert by its own age.
