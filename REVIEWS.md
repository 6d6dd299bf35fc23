# Reviews

## 2027-01-09, at 8ad17f0

One bug, and it's a small one.

### A double click on the table can cut two snips

- **Input.** In a new browser, with a mouse, a page area of 1366 × 768 and scroll bars that take up room, go to Stand Easy. Press "Yank!" and let it miss. Turn "Scissors" on, and double-click the table at (50, 0), with 0.12 s between the clicks and without moving the mouse.
- **Right answer.** One snip at (50, 0), and "Scissors 1 left". README.md says "A double click or tap cuts just one."
- **What it did.** It cut (50, 0) and (51, 0), one on top of the other, and said "No snip is left". It did so three times out of three. A player who doesn't notice and mend one has no snip for the second dish.
- **Where else.** At Stand Easy, also at 1440 × 790 with one yank listed, and at 1920 × 911 with four. The page gained a scroll bar and the table moved sideways each time. The other 117 of 120 mixes of size, table and list cut one.

### For the owner to decide

Each of these was seen. README.md gives most of them as limits.

- **The advice can point away from a win.** On The Banquet, 85° at 2.99 m/s has 7 of 8 in place and is "Too leisurely". Only 2.96 and 2.98 m/s set it at 85°, so following the advice costs yanks. The page doesn't say that it's guessing.
- **A tab that's left open through a release stops saving.** With the build from before the list open in one tab, open this one in another, and then set Table for One in the first. It shows three stars and "Your changes couldn't be saved on this device", and has none after a reload. README.md said that such a tab saves and keeps its stars.
- **Going back to the build from before the list loses rows, and brings back a forgotten one.** Miss three times at First Cut, forget yank 3, load the old build and yank at Table for One. This build then lists only yank 3 at First Cut.
- **Full storage loses new stars at a reload.** The page does say that it couldn't save.
- **One bad row in a save hides every star, with no notice.** The next yank then replaces the save, and keeps the old text under "tablecloth-stars.unread". It took editing by hand: I found no play that writes such a row.
- **An unsteady double tap cuts two snips.** At 390 × 844, taps 6 px apart cut one, and taps 12 px apart cut (50, 0) and (56, 0).
- **A leaning dish's top jumps when it's knocked,** by 4.9 cm on The Cannon at 253° and 1.69 m/s. I worked that out from its scenes.

### What else was tried, with nothing found

- **The built page, in Chromium,** with real mouse, touch and key events:
  - 96 double clicks and taps on rows and on "Forget", at four screen sizes, each compared with a single one.
  - 150 random steps in two tabs at tables 13 and 14, checked against a separate record of each yank's pull, snips and report.
  - A reload and a closed tab during a yank, a drag that ends off the canvas, and the keys after pressing a row, "Forget" or a slider.
  - A full list at The Tailor's Wedding, where no press took over 60 ms.
- **The rules:** 334,800 pulls, at every bearing, over the eighteen tables and twelve surprises, with his snips or random ones. None panicked, lasted over 2.3 s, or asked for a speed beyond the slider's ends. The first 1,000 surprises can all be made.

Not tried: other browsers, a real phone, a browser that crashes, and the sound.
