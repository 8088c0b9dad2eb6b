# Reviews

## 2027-01-08, at 2bb4bb9

One small bug, in how far the animal strays. None was found in marks, the count of tiles or kept work.

### Tried

- **The built page in Chromium,** by mouse, keys and emulated touch: the ticket's eight cases (case 1 with the fastest dials), a drag off the seabed, a right click during a drag, a canceled touch, two fingers while mark 1 is used up, and dragging a mark out of the rings that had broken off round it, and back.
- **Keeping:** two running tabs that take over by turns, leaving and going Back, storage turned off, plain HTTP, work that's cut short, and killing the browser.
- **Four random visits to a finished floor,** with reloads on the way, then Save picture and Start over. The tiles drawn always matched the panel, and a paused page came back exactly.
- **600 random runs of the whole whale,** on the rules alone, with marks set, moved and removed, Move on, posts, dials and lure. Marks were used in order, each with a whole heart, and every tile landed. Work was never refused, and came back with the same floor and body.
- **The body,** for its length and how far it strays, with the posts in random places. The overs and unders were only looked at in screenshots, and no other browser was tried.

### Bugs

1. **The tail goes further out of view than README.md allows.** This is minor, and nothing is lost.
   - Input: on a first visit, paused, drag the posts in order to (1075, 815), (150, 815) and (1000, 419). Let the body settle, and run for a minute.
   - Right answer: README.md's Limits say that the animal strays from view "by up to about 70 units".
   - What it did: after 42 seconds the drawn body was 98 units outside the seabed, and the last sixth of it was out of sight below the bottom edge. With four knots and the thickest slime, it was 106 units. On the rules alone it reached 119, and 19 of 1,200 random layouts of the posts went past 80.

### For the owner to decide

Each of these follows README.md, but can cost a visitor their floor.

1. **Should a press that shows nothing let an old tab replace newer work?** Finish a floor in tab A. In tab B, start over, lay 540 tiles, and close it. Back in A, press the face. That moves the lure, which a finished floor doesn't show, so only the notice changes. But A has taken over, and B's floor is gone for good, unasked.
2. **Should work that can't be read be set aside?** With one character cut from a finished floor, the page said that it couldn't be read, and had already written a first visit over it. README.md says that a change to the whale or the rosettes would do that to every visitor, so taking such a change back wouldn't bring their floors back.
3. **Is losing the last minute to a crash acceptable, even when paused?** After 100 seconds at Hurry, a mark was set and dragged, and the page was paused for 10 seconds with 733 tiles on the floor. The browser was then killed. It came back with 480 tiles, no mark and no notice.

### What's called proved

Eight slips were planted together in a scratch copy, and `stet prove` still proved all 111 claims. The tests weren't run on that copy. README.md now calls these jobs only tested, and keeps the rules.

- `Scene.set_mark` and `Scene.move_mark` passed on the wrong place, and `Scene.remove_mark` always removed mark 1.
- `Floor.settle` threw away every waiting mark, and `Floor.remove_mark` also did a Move on.
- `Rosette.grow` laid its rings round the tail's aim in place of the mark, and `Rosette.is_finished` ended a rosette at two rings.
- Tiles 500 units apart counted as touching.
