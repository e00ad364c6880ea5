# Reviews

## 2027-01-09, at 4241821

Two small bugs, both in the layout. I found no wrong echo, verdict, hint or star. Spots are (column, row), counted from 1.

### Bugs

1. **The notice about a failed save hides the answers to a question.**
   - Input: at 390 by 800 with a touch screen, open house 2 and fill the site's localStorage. Chalk A to (5,3), which brings up "Your changes couldn't be saved on this device." Press "Hint".
   - Right: "Keep the star" and "Show a run" can be seen and pressed. A question can't be answered otherwise, and the page's other notices keep clear of one.
   - Seen: the notice covers both buttons, and still does 15 seconds later. A tap on "Show a run" does nothing until the notice is dismissed. At 1280 by 760 it covers the lower half of the buttons, with their middles, for the cut's question too.
2. **At 1280 by 760 with a touch screen, long advice runs off the window in practice.**
   - Input: in house 2, cut at (11,1) and plaster over. Chalk A to B and (5,3) to (5,5), and knock on A.
   - Right: all of the advice shows. README.md says that at this size the wall, the count, the knock's result and the advice are in view together.
   - Seen: the text ends at 780 px, so its last line is out of sight and it stops at "Or look for a tee at". It fits with a mouse, and on a first try.

### For the owner to decide

- **Another tab can make a wipe final.** Open house 2 in two tabs. In the first, chalk A to B and wipe the wall. In the second, just go to house 5. Undo is now disabled in the first, and the drawing is gone. README.md says that another tab's save does this, but the question says that Undo lasts until "you reload or leave this house".
- **Going back to a version from before practice tries loses stars,** as README.md warns. Win three stars in house 1 and plaster over. Serve the build of c5bd14d, and go to another house in it. Door 1 now says "To do", and its try is no longer practice, with no message. An old tab that was only left open saved nothing, and did no harm.
- **A late yes to a cut is spent on a later try.** Open house 2 in two tabs. In the first, aim at (1,1) and leave the question open. In the second, cut, plaster over and chalk A to B. Say yes in the first: the new try is cut and missed, and going on means clearing its drawing. Wiping and plastering over both refuse such a late yes. No star is at stake but the one for practice.

### What I tried

All of it was on the built page in Chromium, with emulated touch. Nobody listened to the sound.

- About 1,800 random steps in two tabs, by mouse, finger and keyboard, in up to seven houses: strokes, knocks, valves, Undo, Redo, hints, chalking them, wiping, cutting, plastering over and reloading. The drawings, hints, stars, notebook results and the wall's echoes were compared with a separate model, and agreed.
- Saved work for all 999 houses at once. In the 998 that were cut, the page showed the same pipes as native code builds, and three stars. No house took much over 0.1 s to open.
- Killing the browser just after a stroke, a knock and a cut. All were kept, though once it reopened at the house before.
- A frozen tab, Back to the page, a drag that ends off the wall, Escape in a stroke, keys behind a dialog, a held Enter, and a double tap where "Make the cut" appears. None did harm.
- Chromium often drops the tap that follows a quick flick of a finger. It does so on a plain page too, so I don't count it.
