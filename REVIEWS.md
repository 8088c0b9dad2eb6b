# Reviews

## 2027-01-08, at 2bb4bb9

One small bug, in how far the animal strays. None was found in marks, the count of tiles or kept work.

### Tried

- **The built page in Chromium,** by mouse, keys and emulated touch: the ticket's eight cases (case 1 with the fastest dials), a drag off the seabed, a right click during a drag, a canceled touch, two fingers while mark 1 is used up, and dragging a mark out of the rings that had broken off round it, and back.
- **Keeping:** two running tabs that take over by turns, leaving and going Back, storage turned off, plain HTTP, work that's cut short, and killing the browser.
- **Four random visits to a finished floor,** with reloads on the way, then Save picture and Start over. The tiles drawn always matched the panel, and a paused page came back exactly.
- **600 random runs of the whole whale,** on the rules alone, with marks set, moved and removed, Move on, posts, dials and lure. Marks were used in order, each with a whole heart, and every tile landed. Work was never refused, and came back with the same floor and body.
- **The body,** for its length and how far it strays, with the posts in random places. The overs and unders were only looked at in screenshots, and no other browser was tried.

### Bugs

1. **The tail goes further out of view than README.md allows.** This is minor, and nothing is lost.
   - Input: on a first visit, paused, drag the posts in order to (1075, 815), (150, 815) and (1000, 419). Let the body settle, and run for a minute.
   - Right answer: README.md's Limits say that the animal strays from view "by up to about 70 units".
   - What it did: after 42 seconds the drawn body was 98 units outside the seabed, and the last sixth of it was out of sight below the bottom edge. With four knots and the thickest slime, it was 106 units. On the rules alone it reached 119, and 19 of 1,200 random layouts of the posts went past 80.

### For the owner to decide

Each of these follows README.md, but can cost a visitor their floor.

1. **Should a press that shows nothing let an old tab replace newer work?** Finish a floor in tab A. In tab B, start over, lay 540 tiles, and close it. Back in A, press the face. That moves the lure, which a finished floor doesn't show, so only the notice changes. But A has taken over, and B's floor is gone for good, unasked.
2. **Should work that can't be read be set aside?** With one character cut from a finished floor, the page said that it couldn't be read, and had already written a first visit over it. README.md says that a change to the whale or the rosettes would do that to every visitor, so taking such a change back wouldn't bring their floors back.
3. **Is losing the last minute to a crash acceptable, even when paused?** After 100 seconds at Hurry, a mark was set and dragged, and the page was paused for 10 seconds with 733 tiles on the floor. The browser was then killed. It came back with 480 tiles, no mark and no notice.

### What's called proved

Eight slips were planted together in a scratch copy, and `stet prove` still proved all 111 claims. The tests weren't run on that copy. README.md now calls these jobs only tested, and keeps the rules.

- `Scene.set_mark` and `Scene.move_mark` passed on the wrong place, and `Scene.remove_mark` always removed mark 1.
- `Floor.settle` threw away every waiting mark, and `Floor.remove_mark` also did a Move on.
- `Rosette.grow` laid its rings round the tail's aim in place of the mark, and `Rosette.is_finished` ended a rosette at two rings.
- Tiles 500 units apart counted as touching.

## 2027-01-08, at 6a7c602

Three small bugs, none of which loses work. This looked where the review above didn't, and that review's bug and questions are still open.

### Tried

- **The overs and unders,** read from the order of painting in 960,000 frames on the rules alone, while posts were dragged and flung and the dials and lure changed. Every knot that was wholly on the body had the right ones.
- **Readings,** on the built page in Chromium: a floor laid with 15 random settings, then reloaded. For 75 of its tiles, the panel and Use these both gave what had been set at the time.
- **The lure and the pace,** on the rules alone. For each of 300 random tiles, the smallest knot pried just the one that was chosen. The opening dials take 19.7 minutes over the whole whale.
- **Keeping:** five tabs opened at once, storage cleared under them, storage that's really full and then freed, going Back to a page whose dials another tab had changed, and closing a tab just as it set a mark. The right work was kept each time.
- **The page itself:** eleven windows from 320 by 200 to 1024 by 1366, high contrast, an emulated pen, the order of Tab, Escape, long pauses, and a saved picture opened by itself. Touch was emulated, and no screen reader or other browser was tried.

### Bugs

1. **A paused page can rewrite its kept work in every frame, without end.**
   - Input: prefer reduced motion, open the page for the first time, and touch nothing. Count the calls of `Storage.prototype.setItem`.
   - Right answer: once the body has settled, there's nothing new to keep. Another pause dropped to one write a second within half a minute.
   - What it did: it wrote all 10 KB 60 times a second for the three minutes that it was watched, which is 35 MB a minute handed to the browser's storage. The drawing didn't change, and a reload didn't stop it. The page was busy for 7 seconds in every 30, where the other pause took about 2. Pause can do it too: on the rules alone, 28 of 200 random pauses were still changing after a minute, though none of 24 on the page was.
2. **On a phone, a mark that's refused twice for one reason gets no answer that can be seen.**
   - Input: on a first visit at 390 by 664, tap (70, 700), which is too near an edge. Scroll down to Pause and Run, and tap (1130, 600) or (250, 450).
   - Right answer: the panel says why no mark was set, as README.md has it. A first refusal is scrolled into view, and this one should be too.
   - What it did: nothing on the screen changed, and the reason stayed hidden behind the seabed. It was the same 20 seconds later with the page running. Likewise, tapping the ring that's already being read doesn't bring its reading back into view.
3. **In high contrast, nothing shows which kind of knot is chosen.**
   - Input: turn on forced colors, light or dark, and click Figure eight.
   - Right answer: the chosen kind stands out, as it does otherwise, and as the chosen pace still does.
   - What it did: the knot changed, but the two choices were pixel for pixel as they'd been with Simple chosen. The only clue is the number of tiles beside Knot size.

### For the owner to decide

1. **Should "This work isn't being kept" come into view by itself?** At 390 by 664, scroll down to Pause and Run, and open a second tab. The first tab's notice appears behind the seabed, so the visitor can watch a floor grow with no sign that it won't be kept. Refusals and readings are scrolled to, but this isn't.
