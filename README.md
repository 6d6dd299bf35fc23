# The Tablecloth Trick

The waiter has laid every dish in the wrong place. You get one yank of the cloth to drag them all to their rings. There are twelve tables with holes, odd cloths, things that topple and dishes that have to be knocked into place, six more where you cut the holes yourself, and then an endless run of tables that are made up on the spot.

**Drag the cloth and let go.** The drag's direction is the pull's, and a longer drag is a faster pull, which moves the dishes *less*. Or use the sliders, or the arrow keys and Y. While you aim, gold strips show the cloth that will pass under each dish. Afterward you're told how each one missed, and can scrub back through the yank. Three yanks or fewer earn three stars, six earn two, and a hint costs one. A double click or tap never spends an extra yank or hint, however long the page takes over its first half. A second tap is such a half if it lands within 32 pixels of the first, before the page has answered or in the half second after. If you leave the table or the page during a yank, or hide the page, the yank is judged at once.

**On a sideways phone, from 568 × 320 up, the whole picture and "Yank!" are in sight together.** A swipe on the picture is a drag, so scroll by swiping beside it. On a smaller screen, the picture is still never taller than the screen.

**Tables 13 to 18 can't be set until you've cut the cloth.** Each allows one to three snips. A snip is a round hole, 20 cm across, whose middle is at whole centimeters anywhere on the table, written (right of the table's middle, toward you). While "Scissors" is on, a click or tap on the table cuts a snip, dragging a snip moves it, and no drag yanks. A click or tap that comes within half a second of the one that cut a snip, and lands within 10 cm of that snip's middle, cuts nothing. One that's later, or further away, cuts as usual. With the keyboard, "Cut a snip" cuts one in the middle, and the arrow keys move the one that has the focus in the list. "Mend" removes one. All this is free, can't be done during a yank, and lays the table again after one, as turning the scissors on does. Snips stay after a yank, and the report, which names them, and the blue crosses are about the snips that it had. The second hint puts the head waiter's snips in place of yours, and they stay named and marked until you set the table.

**Each table keeps its own yanks and hints until you set it,** however you leave it or the page. They're kept in the browser with your stars, and all its tabs share them. You come back to the table laid again, with your hints, the report, sliders and snips of the newest yank in its list, and the scissors off, but no replay. If the list is empty, you come back to 45° at 3.00 m/s and an uncut cloth. Setting a table ends its count and empties its list, so a later go can still earn three stars. A Chef's Surprise can be played again while you stay at it, but you can't come back to one that you've set.

**"Your yanks" lists the latest ten at the table, newest first,** each with its number, its pull, how many were in place, and its snips if the table has scissors. It isn't shown while it's empty. In a save from before the list, it begins with the last yank.
- Pressing a row lays the table with that yank's pull and snips, and shows its report and blue crosses. They stay on show, and the row stays marked, until your next yank is judged, you press another row or you leave.
- "Forget" removes a yank's row, report and crosses for good, in every tab. If it was on show, the newest that's left is shown instead. Forgetting lays the table again, and leaves the sliders and snips alone. A double click or tap forgets just one.
- **A forgotten yank still counts toward your stars,** as does one that an eleventh has pushed off the list. Neither comes back, and their numbers aren't used again until the table is set.
- The list does nothing during a yank.

**If the browser's graphics restart, the whole picture comes back by itself** once it can draw again. Your aim, snips, report and counts stay as they were.

    stet run --watch    # serves it at http://127.0.0.1:8080
    stet test           # most page tests need Chromium, and one test of the rules takes minutes
    stet test --scripts # also drives the built page in Chromium, with Python 3
    stet prove
    stet release        # writes the site to site/dist

It's written in Stet, whose pages are experimental. It has only been tried in Chromium.

## Limits

- **Advice within 30° of the head waiter's direction is only a guess,** unless one of its first three rules fits. On The Banquet, 85° at 2.99 m/s is "Too leisurely", though only slower pulls set it from there.
- **A leaning dish swings round when it's knocked.** It leans along the way that it's moving, so its top moves at once, by about 5 cm on The Cannon at 253° and 1.69 m/s.
- **A swipe that starts on a slider moves it,** as well as scrolling. That changes your aim and lays the table again, but spends nothing.
- **Counts last only as long as the browser's storage.** If that's full, they're lost at a reload, as new stars are. A browser that crashes can lose the yank that it was showing, and its last minute of saves.
- **A tab that's left open on an older build stops saving** once a newer build has been opened. It says that it couldn't save, and the stars and counts that it earns are lost at a reload.
- **Going back to a build from before the list cuts every list back to its last yank** when it saves. That yank is then listed even if it was forgotten. Stars and counts are kept.

## The rules, and what's proved

The rules are in site/src/rules, and move the dishes 500 times a second, in whole micrometers. Three gaps apply to all that follows:
- **The proofs cover the rules, and the page around them is only tested.** So it's only tested that each click, drag and key uses the right rule and no other, that the page shows what the rules say, and that stars, counts and lists come back after a reload or in another tab. The limits above say when a save can be lost.
- No proof rules out an error that stops a move partway, such as from a number that's too large.
- The proof of which actions write to storage also rests on Stet's experimental model of a page.

**A dish feels the cloth's pull only while it's standing on cloth.** That means that it's upright and its middle is over cloth.
- Proved: at any other moment it moves just as it would with no cloth, gains no speed from what's under it, and stays put if it has stopped. On cloth, its velocity moves toward the cloth's and never past it. Friction is its whole grip on cloth, and three quarters of that on wood. While it slips, its velocity changes by at least what that friction is worth, and by no more than that along or across the table. The cloth and its holes move together, at a steady velocity.
- Proved: the only other thing that acts on a dish is a knock, which changes just its velocity. A knock takes two dishes that touch and are closing, so a dish at rest off the cloth stays at rest until another runs into it. A knock sends it straight away from the other, at 85% of the speed at which they closed, and the other gets the opposite.
- Only tested: which points a shape contains, that a bearing and a speed give the cloth the right velocity, and that whole trips agree with school mechanics.

**Toppling is decided by a dish's height, base and grip.**
- Proved: an upright dish's tilt is worked out from just its last tilt, its height and base, and the whole of the friction on it. It has toppled exactly when it leans past base ÷ height. If its grip is no more than base ÷ height, it never even rocks. Any other dish is down, on the table or off it, if cloth slides under it for half a second from rest and nothing knocks it. Only the cloth can start a dish rocking. A knock doesn't change how far it leans, and a dish that's down never gets up.
- Only tested: how much sooner it topples, that it goes over forward as it does backward, and how it rocks and settles after a short drag.

**Each place setting accepts exactly one upright dish of the right kind.**
- Proved: a ring is filled exactly when just one dish is within 5 cm of its middle, and that dish is upright and of its kind. No dish can fill two rings.
- Proved: a yank's report marks and counts just the filled rings as "in place", and calls the table set exactly when they're all filled. A ring is called crowded exactly when it holds two dishes or more. If it holds just one, the remark names that dish if it's of the wrong kind, and otherwise says whether it has toppled.

**An empty ring's remark is about its own dish,** which is the one that the head waiter's pull and snips leave in it. If that's in place in another ring, the remark is about that ring's own dish instead, and so on.
- Proved: the remark follows that rule, given that a table lists its dishes in the order of their own rings. It's never about a dish that's in place, and no two empty rings speak of the same dish.
- That order is checked each time that a Chef's Surprise is made, and only tested for the eighteen tables.
- Only tested: that the rule always comes to a dish, and what's said of it, such as how far short it is.

**A yank is judged when it's over.**
- Proved: a yank ends as soon as the cloth has gone two meters and every dish is at rest, with half a second for one that's down to land, or else after six seconds. The dishes are judged as it leaves them, with none added, lost or changed in kind. If it ends before the six seconds, and its cloth began within the table, nothing would have moved afterward.
- Every cloth lies within the table. The build checks that for the eighteen tables, and it's proved for every surprise.
- Only tested: that a yank at a real table never needs the six seconds.

**A yank is played on the cloth that you saw: the table's own, less your snips.**
- Proved: a snip takes away just the cloth within 10 cm of its middle, whatever it overlaps. You never have more snips than the table allows, even if a save holds more, and your yank is played on the table's cloth less just those. A surprise allows none.
- Proved: cutting adds that one snip if any is left, and moving or mending changes just the one. Each lays the table and keeps the aim, or does nothing during a yank. While you stay at a table, only those three, the second hint and going back to a yank change your snips.
- Only tested: that cutting never yanks, that the first twelve tables allow no snip, and which clicks and taps come too soon and too near to cut.

**You win, and earn stars, only by setting the table.**
- Proved: the yank that's played and judged is the one that you aimed, on that table's dishes and snipped cloth. It wins exactly when it has been judged and left every ring filled, and its report calls the table set exactly then.
- Proved: stars are recorded only for a yank that wins. The stars for a count of yanks and hints are as above, and at least one. A win raises its table's stars to what its whole count earns, never lowers them, and leaves every other table's alone.
- Only tested: that every yank is judged, even if you leave during it, that a press spends one yank or hint at a time, and that you're at the table that you chose.

**Until you've set a table, nothing gives back a yank or a hint there.**
- Proved: each yank that's judged, and each hint, adds one to its own table's count, and changes no other table's. Only a win at that table lowers its count, and a win always ends it. Forgetting a yank changes no count and no stars.
- Proved: nothing writes to the browser's storage but judging a yank, taking a hint, forgetting a yank and the mute button. The rules for cutting, moving, mending and going back to a yank can't touch a count.
- Only tested: that the controls for those four spend no yank or hint, so that they're free.

**A row brings back just the pull, snips and report that its yank had.**
- Proved: a miss goes to the top of its table's list, with its number and the pull and snips that were played, and the newest nine rows stay below it. A win empties the list. No row is ever altered, and none that has gone comes back. A save from before the list begins it with the last yank.
- Proved: going back to a listed yank lays the table with its pull and snips, and makes it the one that's reported. Its report is worked out from just the table, that pull and those snips, as it was the first time, and its row gives the same number in place. You arrive at a table with its newest yank's pull and snips, or at 45° and 3.00 m/s, uncut, if it has none.
- Proved: forgetting removes just that row, lays the table, and keeps the aim and the snips. The yank on show stays if it's still listed, and otherwise the newest takes its place, if there is one. Neither going back nor forgetting does anything during a yank.
- Only tested: that the right row is marked, that a double click or tap forgets just one, that the list fits a phone, and that another tab stops showing a forgotten yank.

**Nothing that you do in one table's list changes another table.**
- Proved: the rule for going back can't touch what's saved, and the rule for forgetting leaves every other table's stars, count and list as they were.

**After a miss, the first of these that fits gives the head waiter's advice.** His pull and snips are the ones that the two hints give, whether or not you've taken them.
1. If your direction and snips would set the table at his speed, it's "Too brisk" for a yank that's faster than his, and "Too leisurely" for a slower one.
2. If your pull would set it with his snips, it's "A good pull. Look to your scissors."
3. If your direction would set it with his speed and snips, it's as in 1.
4. If your direction is more than 30° from his, the shorter way round, it's "Off the line".
5. Otherwise it's only a guess from the commonest kind of miss, and can be wrong.

- Proved: the hints give his direction and then his whole pull and his snips, and the advice follows these rules.
- Proved: if you keep his direction and miss with another speed or other snips, you're never told to turn, and "slower" or "faster" points toward a speed that sets the table with your snips or his, given that his own answer sets it (see below).
- Proved: if you're more than 30° off, you're never told to change speed unless that can set the table, with your snips or his. You're only sent to the scissors at a table that has some, and when his snips would set it with your pull.
- Only tested: what the guess is.

**Every table can be set, and none of the last six without a snip.**
- Checked each time that one is made: a Chef's Surprise is only offered once a pull has been found to set it. That the search ends is only tested, on the first 40.
- Only tested: the eighteen tables, both in the rules and by playing each in the browser. At the last six, his answer still works with any one snip 2 cm off, or with the pull 1° and 0.03 m/s off, and fewer of the pulls near his work at each than at the one before.
- Tested in full: none of the 108,360 pulls that there are sets any of those six uncut.

**Neither the second half of a double press, nor scrolling to a control, costs a yank or a hint.**
- Only tested: double taps on the panel's buttons while the page is kept busy or the processor is slowed, and double clicks likewise on the two that spend. The picture's size is tested on screens from 320 × 200 up, and swiping beside it on one. The phones are emulated.

**The table is drawn whole whenever the browser can draw.**
- Only tested: by crashing Chromium's graphics process, also just before a change of table, a resize or a yank, and by wiping each canvas alone.

Tests say which sounds a pull makes, but nobody has listened to them.

## What the brief left open

- The cloth moves at a steady speed, and slides under any dish in its way. Wood has three quarters of its grip.
- Dishes knock into each other, as if they were all equally heavy. A dish whose middle passes the table's edge falls off.
- A toppled dish isn't standing, so the cloth slips out from under it. It's still in the way as if it stood where its foot is, at its full width. Its fallen top and any spilled fruit aren't in the way.
- A second dish within 5 cm of a place spoils it, whatever its kind.

## The code

In site/src, rules/ has no vars or views, rules/proofs/ has the lemmas behind its claims, draw/ paints the canvas, game.stet keeps the `Sitting` (rules/sitting.stet) that's being played, progress.stet keeps the `Progress` (rules/score.stet) that's saved, and the other files are the page's parts. The scripts in test/ try what a page test can't: a slow processor, a graphics restart, and scroll bars that take up room.

It uses Stet's look, icons, dialog, tooltips, shortcuts and data table, which has the crockery and the list of yanks. It leaves out extra/gestures, which is for panning and zooming where this needs one finger's start and end, and toasts, since a yank's result should stay until the next one. The snips are a plain list and not a data table, since there are three at most, with nothing to sort or filter.
