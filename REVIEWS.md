# Reviews

## 2027-01-09, at 8ad17f0

One bug, and it's a small one.

### A double click on the table can cut two snips

- **Input.** In a new browser, with a mouse, a page area of 1366 × 768 and scroll bars that take up room, go to Stand Easy. Press "Yank!" and let it miss. Turn "Scissors" on, and double-click the table at (50, 0), with 0.12 s between the clicks and without moving the mouse.
- **Right answer.** One snip at (50, 0), and "Scissors 1 left". README.md says "A double click or tap cuts just one."
- **What it did.** It cut (50, 0) and (51, 0), one on top of the other, and said "No snip is left". It did so three times out of three. A player who doesn't notice and mend one has no snip for the second dish.
- **Where else.** At Stand Easy, also at 1440 × 790 with one yank listed, and at 1920 × 911 with four. The page gained a scroll bar and the table moved sideways each time. The other 117 of 120 mixes of size, table and list cut one.

### For the owner to decide

Each of these was seen. README.md gives most of them as limits.

- **The advice can point away from a win.** On The Banquet, 85° at 2.99 m/s has 7 of 8 in place and is "Too leisurely". Only 2.96 and 2.98 m/s set it at 85°, so following the advice costs yanks. The page doesn't say that it's guessing.
- **A tab that's left open through a release stops saving.** With the build from before the list open in one tab, open this one in another, and then set Table for One in the first. It shows three stars and "Your changes couldn't be saved on this device", and has none after a reload. README.md said that such a tab saves and keeps its stars.
- **Going back to the build from before the list loses rows, and brings back a forgotten one.** Miss three times at First Cut, forget yank 3, load the old build and yank at Table for One. This build then lists only yank 3 at First Cut.
- **Full storage loses new stars at a reload.** The page does say that it couldn't save.
- **One bad row in a save hides every star, with no notice.** The next yank then replaces the save, and keeps the old text under "tablecloth-stars.unread". It took editing by hand: I found no play that writes such a row.
- **An unsteady double tap cuts two snips.** At 390 × 844, taps 6 px apart cut one, and taps 12 px apart cut (50, 0) and (56, 0).
- **A leaning dish's top jumps when it's knocked,** by 4.9 cm on The Cannon at 253° and 1.69 m/s. I worked that out from its scenes.

### What else was tried, with nothing found

- **The built page, in Chromium,** with real mouse, touch and key events:
  - 96 double clicks and taps on rows and on "Forget", at four screen sizes, each compared with a single one.
  - 150 random steps in two tabs at tables 13 and 14, checked against a separate record of each yank's pull, snips and report.
  - A reload and a closed tab during a yank, a drag that ends off the canvas, and the keys after pressing a row, "Forget" or a slider.
  - A full list at The Tailor's Wedding, where no press took over 60 ms.
- **The rules:** 334,800 pulls, at every bearing, over the eighteen tables and twelve surprises, with his snips or random ones. None panicked, lasted over 2.3 s, or asked for a speed beyond the slider's ends. The first 1,000 surprises can all be made.

Not tried: other browsers, a real phone, a browser that crashes, and the sound.

## 2027-01-09, at b21a1d0

Three bugs, worst first. This review used the released build in Chromium, and looked where the last one didn't: at small and slow phones, crashes, sound and the surprises. The phones were emulated.

### On a small phone that's held sideways, trying to scroll spends yanks

- **Input.** In a new browser, with touch and a page area of 592 × 336, swipe up from the table buttons to see the rest of the table. Then swipe up by 160 px in the middle of the screen, three times, to reach the sliders.
- **Right answer.** The sliders, "Yank!" and the report can be reached without spending a yank. At 609 × 336 and 640 × 360, the whole table and "Yank!" are in sight together.
- **What it did.** The picture is 576 × 384, which is taller than the screen, and all of those are below it. The first swipe scrolled 108 px, and a flick only 143, which leaves the picture over nearly the whole screen. Each later swipe scrolled nothing, and yanked at 0° and 4.43 m/s. After three, Table for One was playing for two stars, and its report had never been in sight. A swipe on the 8 px margin beside the picture does get past it.
- **Where else.** 568 × 320 and 608 × 336.

### On a slow phone, a double tap on "Next table" spends a yank at a Chef's Surprise

- **Input.** In a new browser, with touch at 390 × 844, go to table 18, miss once, take both hints and yank. Slow the processor six times (`Emulation.setCPUThrottlingRate`), and double-tap "Next table", with 0.12 s between the taps.
- **Right answer.** Chef's Surprise No. 1, with no yank spent. README.md says "A double click or tap never spends an extra yank or hint."
- **What it did.** It yanked at once, and saved "Yank 1, 45° at 3.00 m/s: 0 of 5 in place", five times out of five. That count can't be given back, and a surprise can't be played again once it's set.
- **Where else.** Slowed four times, it happened in 3 of 6 tries at No. 1, 4 of 4 at No. 41, and the one try at No. 5. Each time, the page was busy for about half a second or more after the first tap. It didn't happen at full or half speed, with a mouse, or on the way to tables 2 and 18 when slowed six times.

### After the browser's graphics restart, the table and its cloth aren't drawn

- **Input.** Start Chromium with an accelerated canvas (`--enable-gpu --ignore-gpu-blocklist --enable-gpu-rasterization --use-angle=swiftshader --enable-unsafe-swiftshader`), and go to Moths! Restart its graphics process with `Browser.crashGpuProcess`, which stands in for a driver that resets. Wait five seconds, and press the right arrow key.
- **Right answer.** The picture comes back, since the page is still running and the browser has restored the canvas.
- **What it did.** The canvas was blank until the key. Then the dishes, rings and gold strips were drawn on black, with no room, table, cloth or holes, and no notice. It stayed so through a yank, which counted, and after laying the table again. Going to another table brought it back. Table for One did the same, until a reload.

### For the owner to decide

- **A surprise can't be played again once it's set.** After No. 1 was set with two hints, "Next table" and the chef's hat both led to No. 2. README.md says that "a later go can still earn three stars", and gives no exception.
- **A crash loses stars,** as README.md's limits say. A tab that crashed during a winning yank lost the win. A browser that was killed 2 s after two tables were set lost both, and one that was killed 12 s after kept them.
- **A fruit stand can hide most of its own ring.** It does at Surprises No. 140 and No. 166, though the ghost and some of the tag still show.
- **The guessed advice can send you off a direction that wins.** Twenty pulls at After You, and 46 at Surprise No. 6, are "Off the line" though another speed sets the table from there. Valentine, Stand Easy and A Soft Touch have under ten each. I worked that out from the rules, and Grandmother's Doily took too long to count.

### What else was tried, with nothing found

- **The page:**
  - 1,000 random steps by mouse, touch and keys, with resizes and keys in the middle of a drag. The sliders always matched their readings, no count fell without a win, and nothing panicked.
  - Leaving the page and pressing Back: during a yank, after another tab had played, and without the back-forward cache.
  - Storage that's blocked, the keys after a yank from ten different controls, a held Enter on "Forget", and double clicks outside "How to play".
  - Slowed double taps on a hint, "Forget", "Mend" and "Lay it again".
- **The sound,** measured over five yanks: a win and a miss end with their own tunes, the loudest peak was 0.37 of full scale, and Mute is silent. Nobody listened to it.
- **The surprises:** the first 80 each open in under 0.2 s, and no fruit stand is just in front of another dish in the first 300.
- **The rules:** over 200,880 pulls at the eighteen tables, no two dishes came to rest overlapping by as much as 1 mm.
