# Notes

## Open questions
None.

## Rules that must always hold
Who may see and do what:
- **A visitor** needs no account, and sees the points, the reports, the diagram and every possible jam. They change nothing, and never see a person's name, email address or phone number.
- **An observer** is anyone who has joined. They see what a visitor sees, and which points and reports are their own. They report only for the points that they're assigned to, and only in their own name. Anyone who is signed in may follow a settlement.
- **A coordinator** names the river, lists its points, invites and assigns observers, and may withdraw any report. They see who made each report, who follows each settlement that a mark names, and how to reach them. To report, they have to be assigned like anyone else.
- **An admin** is a coordinator who also gives out roles.
- Nobody loses an assignment unless a coordinator removes that very one, or withdraws their invitation, or the point goes. Picking or removing one person changes no other assignment, however old the coordinator's screen is.
- Only its owner sets a phone number, and only they and the coordinators see it.

Points and reports:
- The points have one order down the river, so no two are at the same mile. A point that has reports can't be removed.
- Reports are ordered by when the river was seen. One that arrives late never replaces a later sighting.
- Nobody reports what they haven't seen yet.
- When the page says "Sent", that sighting is saved, exactly once. Sending the unchanged form again saves nothing new, however much later, and even if that report has been withdrawn. A form whose point, ice, water, time or note has changed is another report, and the earlier one stays.
- A report is never edited, and is erased only when a practice ends. A mistaken one is withdrawn, by a coordinator or by its observer while they're still assigned there, and then counts for nothing.
- One person may send 150 reports for one point in any 24 hours. Each counts for exactly 24 hours from when it was sent. Withdrawn ones count, and refused ones don't. Nobody's reports use up anyone else's limit.

Practice:
- The practice river can only be loaded when there are no points. Ending the practice erases all of it, with its follows and unsent mail, and sends nothing.
- Made-up reports never pass for real ones, nor real ones for made up. A screen that shows points, reports or marks has the practice banner just when those are a practice's, however old they are. One that shows nothing of the river has it while a practice is on. A practice's mail and copied text begin with the banner's two sentences, and the mail's subject with "PRACTICE: ".
- Real and made-up parts never share a screen, and no real jam is hidden to keep them apart. If a screen has both, as when one of its requests keeps failing, the made-up part is left out, and the screen says so.

What's shown:
- A point that has been silent for twelve hours is unknown.
- Wherever water is rising at one point and falling at the next one that's reporting downstream, a possible jam is marked, and never as only "not ruled out". Unknown points between the two are inside the bracket.
- A mark rests on those two points, however far it widens. When either goes silent, the mark widens and stays as "not ruled out", and nothing else is ever shown that way. It goes at the first of these, and no sooner: a report contradicts it; both points have been unknown for three days, together and without a break; or fourteen days have passed since it became unconfirmed.
- Each mark lists the nearest settlement above, the nearest below, and every settlement inside.
- Rising water with an unknown point just below always has a mark or a notice. While there's either, the page doesn't say that the reports don't point to a jam.
- A screen that shows the river's present state alerts when that state is five minutes old, whatever else still gets through.
- No stretch is ever labeled safe.
- "Copy as text" gives every mark and notice that's on the screen when it's pressed, and no other. Everyone who copies the same screen gets the same text.

Following and mail:
- Nobody follows by default, and nobody chooses for anyone else. Only settlements are followed.
- While mail can be sent, followers are told of any change in their settlement's marks that lasts twelve minutes.
- Nobody is mailed about a settlement that they don't follow, and only they and the coordinators can learn what they follow. Disabled people get no such mail.
- No mail reads as an all-clear. It quotes no note, and names no person.

## Other rules
Points:
- A server watches one river. Its miles count downstream, from anywhere that the coordinator likes.
- A settlement with no observer is still listed as a point, and is always unknown.
- A point keeps its reports and its follows if it's renamed or moved.

Reporting:
- Every time is shown and entered in Alaska time, whatever the device's zone. In the hour that repeats as daylight time ends, a time that the form filled in keeps its own moment, and one that's typed is taken the first time round.
- "Just now" goes by the server's clock, and "I saw it earlier" starts from it. If a "just now" report isn't known to be saved, for any reason, the form shows the time of that try and keeps it, unless the observer changes it.
- After a try that may have been saved, the page can stop one press to say so. It never stops the press after "I saw it just now", which begins a new sighting with what the form had.
- An unsent report stays on the observer's device until they send it or discard it, and is never sent without them. It keeps its time if they gave one or pressed Send. It stays with the point that it was begun for, and if they're taken off that point, the form asks where it's for.
- A report over the limit is refused with "You've sent 150 reports for this point in 24 hours. Call a coordinator." It stays in the form, like any unsent report.
- Notes are public. They're quoted only in tables of reports, as the observer's words, and never in the diagram or a mark.
- Withdrawing a report can't be undone.

Marks and notices:
- When a report from inside contradicts a mark, a shorter stretch stays marked if that report and a silent end's last one would make a possible jam. It rests on its own two points, and gets no more than the old mark's fourteen days.
- A sighting in the very minute that a mark's three days would end breaks the silence in time, as one at exactly twelve hours does for a point.
- Notices go beneath any marks, on the river's screen and on each point's. They look plainer than a mark, aren't drawn in the diagram, and send no mail.
- With no mark and fewer than two points reporting, the page says that too few are, even if there's a notice.
- The river's present state is on the river's screen, on each point's, and in People's lists of silent points and of whom to phone. The diagram counts too, while it runs "to now". Every other screen alerts after five minutes with no news from the server. Only one such alert shows at a time, and time that the device spent asleep counts.

The diagram:
- Its past is drawn from all that's known now, so a late or withdrawn report changes it. The marks above it are always for the present.
- It follows "Last day shown" as that's typed, and today or a later day makes it run "to now". The field keeps what was typed until the person leaves it, and then has the diagram's day.
- "Later" moves it on by its own length. If that would end within half its length of the present, it runs "to now" instead, and so can pass over some days.
- Its miles are to scale, except that close points are spread out so that their names can be read.
- Its front joins the times at which each point's ice was first seen to let go. Ice lets go when it's seen moving or gone after being solid, or moving with no sighting in the thirty days before. Those times are the same on every diagram, so a point whose ice first let go before the diagram begins is left off the front.

Following and mail:
- A settlement's screen has "Follow" or "Stop following", or asks a visitor to sign in. The account screen lists what its owner follows. Stopping works even without mail settings.
- No mail says that a follow has ended. Following again starts afresh, apart from the ten minutes below. A disabled person's follows stay, and once they're enabled, they're mailed if the marks differ from their last mail's.
- A follower's marks differ from their last mail's by label, end points or the settlement's side, and not by names, times or order. Any cause counts. Before the first mail, they count as having been told of no marks.
- A mail is due at once, or ten minutes after the relay took that person's last about that settlement, if that's later. It goes within two minutes of being due, with the marks as they are then. If they're back to what the last mail said, nothing goes. A last mail that's in the future, because the server's clock was set back, delays nothing.
- A mail that fails is tried again at least every ten minutes, for as long as it's due, and holds up nobody else's. After a refusal, or a mail that the relay never confirmed, that person's next try is in about five minutes. While the relay can't be reached at all, the waiting mails take turns to try it, and they all go once one gets through. A restart loses and repeats nothing.
- Where it's unclear whether a mail went, another goes with the present marks, even if they're back to what the one before it said. The unclear one doesn't start the ten minutes.
- A mail is for one person and one settlement. Its subject is "Possible jam near X" if any of its marks is a possible jam, and otherwise "Jam not ruled out near X". Each mark has a paragraph, in downstream order, with the page's words for that side. With no marks left, the subject is "Keep watching the river at X".
- Every mail ends with the time that it describes, a link to the settlement's screen, how to stop following, and the words at the foot of the page.
- People lists every settlement that a mark names, in downstream order, with its followers who aren't disabled, or else "Nobody follows it". A follower is "Mailed" once the relay has taken a mail with the present marks, and "Waiting" until then, or while it's unclear whether a later one went.

Copying the river:
- The river's screen has "Copy as text", for everyone, once any point is listed. It copies the present, whichever days the diagram shows, and sends and saves nothing.
- The paragraphs are: the river's name and the screen's time; each mark, or the screen's words in place of marks; each notice; a line for each point; the address of the river's screen; and the words at the foot of the page.
- The text's marks go downstream, by their upper ends and then their lower ones, though the screen puts possible jams first. A side with no settlement is left out.
- Its times are written as "May 4, 3:04 PM", whatever the device's language. Its address has the host at which the page was opened, and no choice of days.
- A tab, a line break or any other control character in a name becomes one space.
- The page then says "Copied." If the browser won't copy, it shows the text instead. That stays as it was at the press, until it's hidden, the button is pressed again or a practice starts or ends, so it brings the five-minute alert by its own age.
