# The Tablecloth Trick

This is a puzzle game for the browser. The waiter has laid every dish in the wrong place, and you get one yank of the cloth to drag them all to their rings. You choose only the direction and the speed.

There are twelve tables with holes, odd cloths, things that topple and dishes that have to be knocked into place. At six more you cut the holes yourself. After those comes an endless run of Chef's Surprises, which are made up on the spot.

## Run it, and set your first table

The game is written in Stet, whose pages are experimental, and it has only been tried in Chromium. Run this in the project's folder, and open http://127.0.0.1:8080.

    stet run --watch

1. In a new browser you start at Table for One, aimed at 45° and 3.00 m/s.
2. Set "Direction" to 90° and "Speed" to 2.60 m/s. To get there exactly by keyboard, press Shift+Right four times, Right five times and Shift+Down twice.
3. Press "Yank!". The report says "Yank 1, 90° at 2.60 m/s: 4 of 4 in place", and you earn three stars.
4. Press "Next table" to go on.

You can also drag the cloth and let go. The question mark at the top opens "How to play", which lists the keys.

## What's proved, and what's only tested

This is a summary, and [the full rules](#the-full-rules) say exactly where each proof stops.

**These are proved:**
- A dish feels the pull only while it stands on cloth, and its height, base and grip decide whether it topples.
- A ring takes exactly one upright dish of its kind.
- A yank is played on the table's cloth, less just your snips.
- Only setting a table earns stars, or gives back a yank or a hint.
- A listed yank brings back its own pull, snips and report.
- The head waiter's hints and advice follow his rules.

**These are only tested:**
- The eighteen tables can be set. A surprise is checked each time that one is made.
- Shapes contain the right points, and whole trips agree with school mechanics.
- The report says rightly how far each dish missed.
- The page works, including its controls, picture, layouts and saves.

Three gaps apply to every proof:
- The proofs cover the rules, and not the page around them. So it's only tested that each click, drag and key uses the right rule and no other, that the page shows what the rules say, and that stars, counts and lists come back after a reload or in another tab. The [limits](#limits) say when a save can be lost.
- No proof rules out an error that stops a move partway, such as from a number that's too large.
- The proof of which actions write to storage also rests on Stet's experimental model of a page.

## The full rules

### Aiming

A drag's direction is the pull's, and a longer drag is a faster pull, which moves the dishes *less*. The sliders and the arrow keys aim too, and Y yanks. While you aim, gold strips show the cloth that will pass under each dish. Afterward you're told how each one missed, and can scrub back through the yank.

### How the dishes move

The rules move the dishes 500 times a second, in whole micrometers. The cloth slides under any dish in its way. Dishes knock into each other as if they were all equally heavy, and one whose middle passes the table's edge falls off.

**A dish feels the cloth's pull only while it's standing on cloth.** That means that it's upright and its middle is over cloth.
- Proved: at any other moment it moves just as it would with no cloth, gains no speed from what's under it, and stays put if it has stopped. On cloth, its velocity moves toward the cloth's and never past it. Friction is its whole grip on cloth, and three quarters of that on wood. While it slips, its velocity changes by at least what that friction is worth, and by no more than that along or across the table. The cloth and its holes move together, at a steady velocity.
- Proved: the only other thing that acts on a dish is a knock, which changes just its velocity. A knock takes two dishes that touch and are closing, so a dish at rest off the cloth stays at rest until another runs into it. A knock sends it straight away from the other, at 85% of the speed at which they closed, and the other gets the opposite.
- Only tested: which points a shape contains, that a bearing and a speed give the cloth the right velocity, and that whole trips agree with school mechanics.

**Toppling is decided by a dish's height, base and grip.** The cloth slips out from under a toppled dish, which is still in the way as if it stood where its foot is, at its full width. Its fallen top and any spilled fruit aren't in the way.
- Proved: an upright dish's tilt is worked out from just its last tilt, its height and base, and the whole of the friction on it. It has toppled exactly when it leans past base ÷ height. If its grip is no more than base ÷ height, it never even rocks. Any other dish is down, on the table or off it, if cloth slides under it for half a second from rest and nothing knocks it. Only the cloth can start a dish rocking. A knock doesn't change how far it leans, and a dish that's down never gets up.
- Only tested: how much sooner it topples, that it goes over forward as it does backward, and how it rocks and settles after a short drag.

### How a yank is judged

**A yank is judged when it's over.** If you leave the table or the page during one, or hide the page, it's judged at once.
- Proved: a yank ends as soon as the cloth has gone two meters and every dish is at rest, with half a second for one that's down to land, or else after six seconds. The dishes are judged as it leaves them, with none added, lost or changed in kind. If it ends before the six seconds, and its cloth began within the table, nothing would have moved afterward.
- Every cloth lies within the table. The build checks that for the eighteen tables, and it's proved for every surprise.
- Only tested: that a yank at a real table never needs the six seconds, and that every yank is judged, even if you leave during it.

**Each place setting accepts exactly one upright dish of the right kind.**
- Proved: a ring is filled exactly when just one dish, of any kind, is within 5 cm of its middle, and that dish is upright and of its kind. No dish can fill two rings.
- Proved: a yank's report marks and counts just the filled rings as "in place", and calls the table set exactly when they're all filled. A ring is called crowded exactly when it holds two dishes or more. If it holds just one, the remark names that dish if it's of the wrong kind, and otherwise says whether it has toppled.

**An empty ring's remark is about its own dish,** which is the one that the head waiter's pull and snips leave in it. If that's in place in another ring, the remark is about that ring's own dish instead, and so on.
- Proved: the remark follows that rule, given that a table lists its dishes in the order of their own rings. It's never about a dish that's in place, and no two empty rings speak of the same dish.
- That order is checked each time that a Chef's Surprise is made, and only tested for the eighteen tables.
- Only tested: that the rule always comes to a dish, and what's said of it, such as how far short it is.

### The scissors

Tables 13 to 18 each allow one to three snips. A snip is a round hole, 20 cm across. Its middle is at whole centimeters anywhere on the table, and is written (right of the table's middle, toward you).

While "Scissors" is on, a click or tap on the table cuts a snip, dragging a snip moves it, and no drag yanks. With the keyboard, "Cut a snip" cuts one in the middle, and the arrow keys move the one that has the focus in the list. "Mend" removes one. Turning the scissors on after a yank lays the table again. Snips stay after a yank. Its report names the snips that it had, and the report and the blue crosses are about those.

**A yank is played on the cloth that you saw: the table's own, less your snips.**
- Proved: a snip takes away just the cloth within 10 cm of its middle, whatever it overlaps. You never have more snips than the table allows, even if a save holds more, and your yank is played on the table's cloth less just those. A surprise allows none.
- Proved: cutting adds that one snip if any is left, and moving or mending changes just the one. Each lays the table and keeps the aim, or does nothing during a yank. While you stay at a table, only those three, the second hint and going back to a yank change your snips.
- Only tested: that cutting never yanks, and that the first twelve tables allow no snip.

### Stars and counts

Three yanks or fewer earn three stars, and six earn two. A hint costs a star, but a win always earns at least one.

**You win, and earn stars, only by setting the table.**
- Proved: the yank that's played and judged is the one that you aimed, on that table's dishes and snipped cloth. It wins exactly when it has been judged and left every ring filled, and its report calls the table set exactly then.
- Proved: stars are recorded only for a yank that wins, and are as above for its count of yanks and hints. A win raises its table's stars to what its whole count earns, never lowers them, and leaves every other table's alone.
- Only tested: that a press spends one yank or hint at a time, and that you're at the table that you chose.

**Each table keeps its own count of yanks and hints until you set it,** however you leave it or the page. Counts are kept in the browser with your stars, and all its tabs share them. A later go at a table that you've set can still earn three stars. A Chef's Surprise can be played again while you stay at it, but you can't come back to one that you've set.
- Proved: each yank that's judged, and each hint, adds one to its own table's count, and changes no other table's. Only a win at that table lowers its count, and a win always ends it.
- Proved: nothing writes to the browser's storage but judging a yank, taking a hint, forgetting a yank and the mute button. The rules for cutting, moving, mending and going back to a yank can't touch a count.
- Only tested: that the controls for those four spend no yank or hint, so that they're free.

### Your yanks

"Your yanks" lists the latest ten at the table, newest first, and isn't shown while it's empty. Each row has the yank's number, its pull, how many were in place, and its snips if the table has scissors. A yank that's been forgotten or pushed off the list still counts toward your stars, and its number isn't used again until the table is set.

Pressing a row goes back to its yank. Its report and blue crosses stay on show, and the row stays marked, until your next yank is judged, you press another row or you leave. "Forget" removes a yank's row, report and crosses for good, in every tab.

When you come back to a table, it's laid again, with your hints and the report of the newest yank in its list. The scissors are off, and there's no replay.

**A row brings back just the pull, snips and report that its yank had.**
- Proved: a miss goes to the top of its table's list, with its number and the pull and snips that were played, and the newest nine rows stay below it. A win empties the list. No row is ever altered, and none that has gone comes back. A save from before the game had a list begins it with the last yank.
- Proved: going back to a listed yank lays the table with its pull and snips, and makes it the one that's reported. Its report is worked out from just the table, that pull and those snips, as it was the first time, and its row gives the same number in place. You arrive at a table with its newest yank's pull and snips, or at 45° and 3.00 m/s, uncut, if it has none.
- Proved: forgetting removes just that row, lays the table, keeps the aim and the snips, and changes no count and no stars. The yank on show stays if it's still listed, and otherwise the newest takes its place, if there is one. Neither going back nor forgetting does anything during a yank.
- Only tested: that the right row is marked, that the list fits a phone, and that another tab stops showing a forgotten yank.

**Nothing that you do in one table's list changes another table.**
- Proved: the rule for going back can't touch what's saved, and the rule for forgetting leaves every other table's stars, count and list as they were.

### Hints and advice

The head waiter has his own pull and snips for each table. The first hint gives his direction. The second gives his whole pull and puts his snips in place of yours, and they stay named and marked until you set the table.

**After a miss, the first of these that fits gives his advice,** whether or not you've taken the hints.
1. If your direction and snips would set the table at his speed, it's "Too brisk" for a yank that's faster than his, and "Too leisurely" for a slower one.
2. If your pull would set it with his snips, it's "A good pull. Look to your scissors."
3. If your direction would set it with his speed and snips, it's as in 1.
4. If your direction is more than 30° from his, the shorter way round, it's "Off the line".
5. Otherwise it's a guess from the commonest kind of miss.

- Proved: the hints give his direction and then his whole pull and his snips, and the advice follows these rules.
- Proved: if you keep his direction and miss with another speed or other snips, you're never told to turn, and "slower" or "faster" points toward a speed that sets the table with your snips or his, given that his own answer sets it (see below).
- Proved: if you're more than 30° off, you're never told to change speed unless that can set the table, with your snips or his. You're only sent to the scissors at a table that has some, and when his snips would set it with your pull.
- Only tested: what the guess is.

**Every table can be set, and none of the last six without a snip.**
- Checked each time that one is made: a Chef's Surprise is only offered once a pull has been found to set it. That the search ends is only tested, on the first 40.
- Only tested: the eighteen tables, both in the rules and by playing each in the browser. At the last six, his answer still works with any one snip 2 cm off, or with the pull 1° and 0.03 m/s off, and fewer of the pulls near his work at each than at the one before.
- Tested in full: none of the 108,360 pulls that there are sets any of those six uncut.

### Double presses, phones, graphics and sound

None of this is proved, and the phones in the tests are emulated.

**A double click or tap never spends an extra yank or hint,** however long the page takes over its first half, and it forgets just one yank. A second tap is the other half if it lands within 32 pixels of the first, before the page has answered or in the half second after. On the table, a click or tap cuts nothing if it comes within half a second of the one that cut a snip, and lands within 10 cm of that snip's middle. One that's later, or further away, cuts as usual.
- Only tested: double taps on the panel's buttons while the page is kept busy or the processor is slowed, double clicks likewise on the two that spend, a double click or tap on "Forget", and which clicks and taps come too soon and too near to cut.

**Scrolling to a control costs no yank or hint.** A swipe on the picture is a drag, so scroll by swiping beside it. On a sideways phone, from 568 × 320 up, the whole picture and "Yank!" are in sight together. On a smaller screen, the picture is still never taller than the screen.
- Only tested: the picture's size on screens from 320 × 200 up, and swiping beside it on one.

**If the browser's graphics restart, the whole picture comes back by itself** once it can draw again. Your aim, snips, report and counts stay as they were.
- Only tested: by crashing Chromium's graphics process, also just before a change of table, a resize or a yank, and by wiping each canvas alone.

Tests say which sounds a pull makes, but nobody has listened to them.

## Limits

- **The head waiter's guess can be wrong.** On The Banquet, 85° at 2.99 m/s is "Too leisurely", though only slower pulls set it from there.
- **A leaning dish swings round when it's knocked.** It leans along the way that it's moving, so its top moves at once, by about 5 cm on The Cannon at 253° and 1.69 m/s.
- **A fruit stand can hide most of its own ring,** as it does at Chef's Surprise No. 140. The ring's ghost of the dish, and some of its tag, still show.
- **A swipe that starts on a slider moves it,** as well as scrolling. That changes your aim and lays the table again, but spends nothing.
- **Counts last only as long as the browser's storage.** If that's full, they're lost at a reload, as new stars are. A browser that crashes can lose the yank that it was showing, and its last minute of saves.
- **One bad row in a save that's been edited by hand hides every star,** with no notice. The next yank then replaces the save, and keeps the old text under "tablecloth-stars.unread".
- **A tab that's left open on an older build stops saving** once a newer build has been opened. It says that it couldn't save, and the stars and counts that it earns are lost at a reload.
- **Going back to a build from before the list cuts every list back to its last yank** when it saves. That yank is then listed even if it was forgotten. Stars and counts are kept.

## The code

    stet test           # most page tests need Chromium, and one test of the rules takes minutes
    stet test --scripts # also drives the built page in Chromium, with Python 3
    stet prove
    stet release        # writes the site to site/dist

The program is in site/src.
- rules/ has the rules, with no vars or views, and rules/proofs/ has the lemmas behind their claims.
- game.stet keeps the `Sitting` (rules/sitting.stet) that's being played, and progress.stet keeps the `Progress` (rules/score.stet) that's saved.
- pointer.stet follows a press on the picture, and double_press.stet says what a new button needs to be safe from a double one.
- draw/ paints the canvas, and the other files are the page's parts.

site/style.css lists the five layouts, and which screens get each. The scripts in test/ try what a page test can't: a slow processor, a graphics restart, scroll bars that take up room, and a drag with the other mouse buttons.

The page uses Stet's look, icons, dialog, tooltips, shortcuts and data table, which has the crockery and the list of yanks. It leaves out extra/gestures, which is for panning and zooming where this needs one finger's start and end, and toasts, since a yank's result should stay until the next one. The snips are a plain list and not a data table, since there are three at most, with nothing to sort or filter.
