# Reviews

The five bugs below have since been fixed, and so has the first review's case of a phone with a wrong clock. The owner chose to change nothing for the other cases.

## 2027-01-08, at 8c7862a
I read the code and its claims, and then tried the built server, Chromium and scenes. One bug turned up. These held:
- **Callers:** a visitor and an observer making calls that aren't theirs, a coordinator inviting over an admin, 200 reports at once against the limit, and a restart.
- **The report form:** a phone that sleeps while it's sending, a report changed after a lost reply, and a correction after the server's clock was set back.
- **Input:** odd names, miles, times and addresses, and withdrawing a report while the log moves.
- **Mail:** odd names, no settings, and a relay that answers 421, 450 or 452 for someone who follows twenty settlements.
- **Copy as text:** pressed twice, and pasted from Chromium's own clipboard.
- **Size:** with 60 points and 9,000 reports in a week, the 14-day screen opened in 3 s. With 63,000 it took 15 s, of which the server took under half a second.

### Bug: a made-up jam can be shown as real, and a real one as made up
**Right answer.** The practice banner is on a screen just when that screen's reports are a practice's. NOTES.md says that made-up reports never pass for real ones, and the banner tells people to disregard what's beneath it.

**With Back,** on the built server in Chromium:
1. A coordinator loads the practice river. A visitor opens the river's screen, and then presses Log.
2. The coordinator ends the practice, and a few seconds pass.
3. The visitor loses their signal, or their requests take 8 s. They press Back.

The screen has "Possible jam", "Between Coffee's Bend and Akiak" and "A surge may come if it lets go", with a current time and no banner. Nothing on it says that this was a practice. A toast says only that the page couldn't be brought up to date. In a scene the jam was still there six minutes later, under the five-minute alert.

**With one query lost,** in scenes, by `lose_only(tab, "practice/is_on")` on an open river's screen:
- The practice ends, the real points are listed, and Kalskag reports rising and Tuluksak falling. Ten minutes later the real jam between them is shown, up to date, beneath "This is a practice. The reports are made up, and say nothing about the real river." There's that toast, and no five-minute alert.
- On an empty river, a practice starts. Ten minutes later its jam is shown with no banner, and no five-minute alert.

### For the owner to decide
I saw each of these. The rules allow them or leave them open, but they could hurt someone. The worst are first.
1. **A phone with a wrong clock can hide a jam.** Twenty minutes ago, Kalskag was steady and Tuluksak falling. Kalskag's observer, whose phone is an hour slow, sends "rising, just now" with no signal, and presses Send again once it's back. The form shows the phone's time, and the page says "Sent". The report is saved as older than the steady one, so the river's screen says that the reports don't point to a jam. Should a second try go by the server's clock, or the observer be told that a later sighting still stands?
2. **A notice goes when the village with rising water goes silent.** Kalskag reports rising once, above the silent Bluff and Tuluksak, while Aniak and Bethel go on reporting. Twelve hours later the page says that the reports don't point to a jam, even with Bethel now falling. Nobody is ever mailed. That village may be under water, so should a notice outlast silence, as a mark does?
3. **One slip in a point's kind ends all of its follows.** A coordinator makes Tuluksak a lookout, and changes it straight back. The dialog doesn't mention followers, and they aren't told. When a jam is then marked just above Tuluksak, its follower gets no mail. Should the dialog warn of that?
4. **An old unsent report can clear a jam.** An observer picks solid and steady, and closes the tab without pressing Send. Twenty hours later the form says "You typed this earlier" but also "Seen just now", and doesn't give its age. One press saves it as new, which cleared a jam reported ten minutes before. Should the form ask when it was seen?
5. **An unsent practice report outlasts the practice.** An observer enters moving, rising and "Water in the school" during a practice, and doesn't send it. On the real river the form comes back filled in, with no word of the practice. Picking a point and pressing Send files it as real. Should ending the practice discard it?
6. **A slow relay can be given a mark that has gone.** The relay stalled for 25 s at the recipient's address, and the jam's report was withdrawn as the stall began. "Possible jam near Tuluksak" still went. Should the last check look at the river again?
7. **"Later" can skip days of the diagram.** On Mar 1, with 14 days shown through Feb 8, it goes to "Feb 15 to now", and passes over six days. Should it stop at those first?

The limit that you've already accepted on the front is as README.md says: ice that shifted twenty days before the real breakup kept that point off the front.

## 2027-01-08, a second look, at 8f3b10e
I looked where the review above didn't, with the built server, Chromium and scenes. Four more bugs turned up. The one above is still open, since no code has changed. These held:
- **Saved data:** an upgrade from the data of 4cbd868, a kill amid reports, and a journal cut short, with which the server refuses to start.
- **Accounts:** two admins demoting each other at once, a restart with a disabled admin's or an observer's address as ADMIN_EMAIL, a session that runs out, and Back after signing out.
- **Unsent reports:** two tabs, a move to another point while the form is closed, one that's eight days old, and four minutes with no signal just after Send.
- **Mail:** the server's clock set back during an outage, or forward and back, with and without a restart.
- **The page:** plain HTTP on a local network, where copying still works, a phone's width, and odd days and page numbers in the address.

### Bug: a new sighting is dropped as a repeat of one from hours ago
In a scene:
1. At midnight, Kalskag's observer sends moving and rising, seen just now. It's saved, but the replies are lost, by `tab.set_network(:lost_reply(test_server.every_time))`. The form says "This may or may not have been saved", and shows midnight. The network recovers after three minutes, and the tab stays open.
2. Thirteen hours later, Tuluksak reports falling and Bethel steady.
3. Kalskag's water is still rising, so its observer presses "I saw it just now" and then Send.

**Right answer.** A second report, seen at 1:04 PM, and "Possible jam between Kalskag and Tuluksak". The observer has said that this is a new sighting, and the page is meant to show any rise above a fall.

**What it did.** It cleared the form and said "Sent: ice moving, water rising." and "That was the same as your earlier try, so it's been saved only once." Nothing new was saved. Kalskag stayed unknown, and the river's screen said "The reports don't point to a jam at the moment."

The second report was dropped in Chromium too, six minutes after the first, with just the replies to `reports/send` lost. It doesn't happen if the page has been reloaded. Nor did it in Chromium when every reply was lost, since the page then waited and found that the first was saved.

### Bug: assigning one observer can take another off the point
In Chromium and in a scene:
1. Cora, a coordinator, opens Points, and then presses Log.
2. Meanwhile Bo gets an account, and is assigned to Aniak from another browser.
3. Cora presses Back, and the reply to `people/list` is slow (8 s in the scene). Aniak's field doesn't show Bo. She picks Ann in it.

**Right answer.** Aniak has Bo and Ann. Nobody asked to remove Bo, and assignments.stet says that two coordinators can't undo each other.

**What it did.** Aniak has Ann and not Bo, so he can no longer report there. Cora never saw his name, and is told nothing. Scenes gave the same when she came back to a hidden tab, and with `lose_only(tab, "people/list")`.

### Bug: typing a date in "Last day shown" can give another day
In Chromium, in US English, on Jan 8, 2027, with 0.15 s or 0.4 s between keys:

| The field has | Keys | Right answer | The field and the diagram go to |
|-|-|-|-|
| 01/08/2027 | 01 15 2026 | Jan 15, 2026 | Jan 8, 2026 |
| 01/03/2027 | 05 04 2026 | May 4, 2026 | Jan 4, 2026 |
| 01/03/2027 | 12 25 2026 | Dec 25, 2026 | Jan 8, 2026 |

Someone who looks up last year's breakup can get the wrong days, though the diagram does say which it shows.

### Bug: a second try is saved an hour early as daylight time ends
In a scene, on Nov 7, 2027, Kalskag has a steady report from 1:45 AM daylight time. Forty-five minutes later, at 1:30 AM standard time, its observer sends "rising, just now" with no signal. They press Send again a minute later. The phone's clock is right.

**Right answer.** The rising report is the later one. NOTES.md says that the form keeps the time of the first try, and that reports are ordered by when the river was seen.

**What it did.** It saved the report as 1:30 AM daylight time, before the steady one. This can only happen in one hour of the year, far from breakup.

### For the owner to decide
I saw each of these. The worst are first.
1. **A sighting from ten hours before a jam clears it.** Kalskag reports rising and Tuluksak falling, and the jam is marked. Bluff, between them, then sends a late report of steady water from ten hours ago. The page says that the reports don't point to a jam, and Tuluksak's follower is mailed "Keep watching the river". The rules allow it, since Bluff now counts as reporting. Should a sighting that's older than both of a mark's leave it as "not ruled out"?
2. **A stranger can pass for an observer where they're assigned.** Anyone may join, so one does as "Ann Alexie (ann@example.com)", followed by 71 no-break spaces and a period. At a phone's width, the Points screen then offers two choices that both read "Ann Alexie (ann@example.com)", even if the coordinator types Ann's whole address. The stranger's own address is off the edge. They came first, having joined first, and could report once picked. Should the address always be in view, or such names be refused?
3. **A hundred mails that hang hold up the rest.** Ten people each followed twelve marked settlements, and the relay never confirmed their mail. Five of an eleventh person's twelve mails went three minutes after the others. README.md gives the limit of 100 connections, but NOTES.md says that a failing mail holds up nobody else's. Is that delay acceptable?
