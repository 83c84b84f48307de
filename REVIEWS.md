# Reviews

## 2027-01-08, at 8c7862a
I read the code and its claims, and then tried the built server, Chromium and scenes. One bug turned up. These held:
- **Callers:** a visitor and an observer making calls that aren't theirs, a coordinator inviting over an admin, 200 reports at once against the limit, and a restart.
- **The report form:** a phone that sleeps while it's sending, a report changed after a lost reply, and a correction after the server's clock was set back.
- **Input:** odd names, miles, times and addresses, and withdrawing a report while the log moves.
- **Mail:** odd names, no settings, and a relay that answers 421, 450 or 452 for someone who follows twenty settlements.
- **Copy as text:** pressed twice, and pasted from Chromium's own clipboard.
- **Size:** with 60 points and 9,000 reports in a week, the 14-day screen opened in 3 s. With 63,000 it took 15 s, of which the server took under half a second.

### Bug: a made-up jam can be shown as real, and a real one as made up
**Right answer.** The practice banner is on a screen just when that screen's reports are a practice's. NOTES.md says that made-up reports never pass for real ones, and the banner tells people to disregard what's beneath it.

**With Back,** on the built server in Chromium:
1. A coordinator loads the practice river. A visitor opens the river's screen, and then presses Log.
2. The coordinator ends the practice, and a few seconds pass.
3. The visitor loses their signal, or their requests take 8 s. They press Back.

The screen has "Possible jam", "Between Coffee's Bend and Akiak" and "A surge may come if it lets go", with a current time and no banner. Nothing on it says that this was a practice. A toast says only that the page couldn't be brought up to date. In a scene the jam was still there six minutes later, under the five-minute alert.

**With one query lost,** in scenes, by `lose_only(tab, "practice/is_on")` on an open river's screen:
- The practice ends, the real points are listed, and Kalskag reports rising and Tuluksak falling. Ten minutes later the real jam between them is shown, up to date, beneath "This is a practice. The reports are made up, and say nothing about the real river." There's that toast, and no five-minute alert.
- On an empty river, a practice starts. Ten minutes later its jam is shown with no banner, and no five-minute alert.

### For the owner to decide
I saw each of these. The rules allow them or leave them open, but they could hurt someone. The worst are first.
1. **A phone with a wrong clock can hide a jam.** Twenty minutes ago, Kalskag was steady and Tuluksak falling. Kalskag's observer, whose phone is an hour slow, sends "rising, just now" with no signal, and presses Send again once it's back. The form shows the phone's time, and the page says "Sent". The report is saved as older than the steady one, so the river's screen says that the reports don't point to a jam. Should a second try go by the server's clock, or the observer be told that a later sighting still stands?
2. **A notice goes when the village with rising water goes silent.** Kalskag reports rising once, above the silent Bluff and Tuluksak, while Aniak and Bethel go on reporting. Twelve hours later the page says that the reports don't point to a jam, even with Bethel now falling. Nobody is ever mailed. That village may be under water, so should a notice outlast silence, as a mark does?
3. **One slip in a point's kind ends all of its follows.** A coordinator makes Tuluksak a lookout, and changes it straight back. The dialog doesn't mention followers, and they aren't told. When a jam is then marked just above Tuluksak, its follower gets no mail. Should the dialog warn of that?
4. **An old unsent report can clear a jam.** An observer picks solid and steady, and closes the tab without pressing Send. Twenty hours later the form says "You typed this earlier" but also "Seen just now", and doesn't give its age. One press saves it as new, which cleared a jam reported ten minutes before. Should the form ask when it was seen?
5. **An unsent practice report outlasts the practice.** An observer enters moving, rising and "Water in the school" during a practice, and doesn't send it. On the real river the form comes back filled in, with no word of the practice. Picking a point and pressing Send files it as real. Should ending the practice discard it?
6. **A slow relay can be given a mark that has gone.** The relay stalled for 25 s at the recipient's address, and the jam's report was withdrawn as the stall began. "Possible jam near Tuluksak" still went. Should the last check look at the river again?
7. **"Later" can skip days of the diagram.** On Mar 1, with 14 days shown through Feb 8, it goes to "Feb 15 to now", and passes over six days. Should it stop at those first?

The limit that you've already accepted on the front is as README.md says: ice that shifted twenty days before the real breakup kept that point off the front.
