# Reviews

## 2027-01-09, at 4241821

Two small bugs, both in the layout. I found no wrong echo, verdict, hint or star. Spots are (column, row), counted from 1.

### Bugs

1. **The notice about a failed save hides the answers to a question.**
   - Input: at 390 by 800 with a touch screen, open house 2 and fill the site's localStorage. Chalk A to (5,3), which brings up "Your changes couldn't be saved on this device." Press "Hint".
   - Right: "Keep the star" and "Show a run" can be seen and pressed. A question can't be answered otherwise, and the page's other notices keep clear of one.
   - Seen: the notice covers both buttons, and still does 15 seconds later. A tap on "Show a run" does nothing until the notice is dismissed. At 1280 by 760 it covers the lower half of the buttons, with their middles, for the cut's question too.
2. **At 1280 by 760 with a touch screen, long advice runs off the window in practice.**
   - Input: in house 2, cut at (11,1) and plaster over. Chalk A to B and (5,3) to (5,5), and knock on A.
   - Right: all of the advice shows. README.md says that at this size the wall, the count, the knock's result and the advice are in view together.
   - Seen: the text ends at 780 px, so its last line is out of sight and it stops at "Or look for a tee at". It fits with a mouse, and on a first try.

### For the owner to decide

- **Another tab can make a wipe final.** Open house 2 in two tabs. In the first, chalk A to B and wipe the wall. In the second, just go to house 5. Undo is now disabled in the first, and the drawing is gone. README.md says that another tab's save does this, but the question says that Undo lasts until "you reload or leave this house".
- **Going back to a version from before practice tries loses stars,** as README.md warns. Win three stars in house 1 and plaster over. Serve the build of c5bd14d, and go to another house in it. Door 1 now says "To do", and its try is no longer practice, with no message. An old tab that was only left open saved nothing, and did no harm.
- **A late yes to a cut is spent on a later try.** Open house 2 in two tabs. In the first, aim at (1,1) and leave the question open. In the second, cut, plaster over and chalk A to B. Say yes in the first: the new try is cut and missed, and going on means clearing its drawing. Wiping and plastering over both refuse such a late yes. No star is at stake but the one for practice.

### What I tried

All of it was on the built page in Chromium, with emulated touch. Nobody listened to the sound.

- About 1,800 random steps in two tabs, by mouse, finger and keyboard, in up to seven houses: strokes, knocks, valves, Undo, Redo, hints, chalking them, wiping, cutting, plastering over and reloading. The drawings, hints, stars, notebook results and the wall's echoes were compared with a separate model, and agreed.
- Saved work for all 999 houses at once. In the 998 that were cut, the page showed the same pipes as native code builds, and three stars. No house took much over 0.1 s to open.
- Killing the browser just after a stroke, a knock and a cut. All were kept, though once it reopened at the house before.
- A frozen tab, Back to the page, a drag that ends off the wall, Escape in a stroke, keys behind a dialog, a held Enter, and a double tap where "Make the cut" appears. None did harm.
- Chromium often drops the tap that follows a quick flick of a finger. It does so on a plain page too, so I don't count it.

## 2027-01-09, second review, at 1c18205

Two more bugs: a small phone on its side can get stuck, and there's a brief chance to lose work after a crash. Again I found no wrong echo or verdict. The code is as it was for the review above, whose findings I didn't try again.

### Bugs

1. **On a small phone that's on its side, the wall fills the screen and the page can't be scrolled.**
   - Input: at 640 by 360 with a touch screen, open house 2. Flick up from the title, so that the page stops with the whole wall showing, about 110 to 160 px down. Then swipe up to reach the tools.
   - Right: the page can be scrolled to the tools, the advice and the trace, since the game can't be played without them. The project's own tests count a phone on its side as a screen that it supports.
   - Seen: twelve swipes, up and down, in the middle and 1 px from each edge, didn't move the page at all. They chalked 6 m of pipe, and Undo was out of reach with the other tools. Slow swipes from the title don't get past the wall either: four of them moved the page 79 px. At 667 by 375 a swipe scrolls from 1 px off the edge, but not from 4 px. At 740 by 360 and 844 by 390 there's room beside the wall.
2. **After a crash, a tap just as the page opens loses the latest work, stars included.**
   - Input: in house 1, chalk A to (4,4) and wait 7 seconds. Chalk on to (8,4) and cut there, for three stars. Go to house 2, chalk A to B, and kill the browser. Open the page again, and click between (1,1) and (2,1) the moment that the wall is there.
   - Right: door 1 has three stars, and house 2 has its 8 m. README.md says that saved work outlasts a crash, and that a door's stars never go down.
   - Seen: door 1 says "To do", and house 2 has no saved work, also after a reload. There's no message, and nothing is set aside. That was so in five runs of five, and all was kept in every run with no click or a later one.
   - It's rare, and my click was scripted. The older work stood for under 0.1 s after the page was built, and for up to 0.4 s with the processor slowed six times. It was on the screen for at most 0.15 s of that. I didn't try a slow disk.

### For the owner to decide

- **A failed save is reported just once.** In house 2, chalk A to (4,3), fill the site's localStorage, chalk on to B, and dismiss the notice. Chalk (5,3) to (5,6), and cut there. The page shows three stars, with no new notice. After a reload, door 2 says "To do", and the drawing has just its first 2 m.
- **A pinch on the wall draws or erases, and doesn't zoom.** At 390 by 800, in house 2, chalk A to B, pick "Erase", and spread two fingers from (5,3) and (6,3). That rubs out 3 m. With "Erase" in hand, someone who only wants a closer look loses chalk.
- **The page can reopen at a house that wasn't the last one worked on.** Go to house 500 in one tab, and to house 3 in another. Draw in the first, close the second, and reload the first: it's at house 3. The drawing is saved, but the way back is 41 presses of "Farther along", since a house can't be chosen by its number. After the crash in bug 2, with no early click, the page also opened at the house before.

### What I tried

All of it was on the built page in Chromium, with emulated touch. Nobody listened to the sound.

- 452 drawings in about 110 houses, from nearly right to a wall full of loops, with every knock on each, 5,004 in all. Both traces, the earliest difference, its kind and the knock's result agreed with a separate model in exact numbers. At 390 by 800 in practice, all of that advice fitted its panel and the window.
- Storage that's blocked, cleared while the page is open, or cut short. A crashed tab, two crashes running, and two tabs that open together after a crash. Play went on, and the crashes lost nothing.
- The browser's real audio. A new knock, muting, choosing a line and leaving the house each stop the sound. Muting in another tab lets the current knock finish.
- Opening, muting, knocking in, reloading and closing a second tab, none of which costs the first its Undo.
- A cut and the next house by keyboard, Caps Lock, the number pad, double clicks on doors, house 999, forced colors, and windows from 320 by 256 to 3440 by 1300. None did harm. With the browser's text at 24 px, a page on a 390 px phone is 480 px wide, and its tools take two rows.
