# The Tablecloth Trick

The waiter has laid every dish in the wrong place. You get one yank of the cloth to drag them all to their rings. There are twelve tables, with holes, odd cloths, things that topple and dishes that have to be knocked into place, and then an endless run of tables that are made up on the spot.

**Drag the cloth and let go.** The drag's direction is the pull's, and a longer drag is a faster pull, which moves the dishes *less*. Or use the sliders, or the arrow keys and Y. While you aim, gold strips show the cloth that will pass under each dish. Afterward you're told how each one missed, and can scrub back through the yank. Three yanks or fewer earn three stars, six earn two, and a hint costs one. Stars are kept in the browser, but the count of yanks starts again when you leave a table or reload.

    stet run --watch    # serves it at http://127.0.0.1:8080
    stet test           # most page tests need Chromium
    stet prove
    stet release        # writes the site to site/dist

It's written in Stet, whose pages are experimental. It has only been tried in Chromium.

## The rules, and what's proved

The rules are in site/src/rules, and move the dishes 500 times a second, in whole micrometers. The proofs are about calls that return. They don't rule out a panic, such as from a number that's too large.

**A dish feels the cloth's pull only while it's standing on cloth.** That means that it's upright and its middle is over cloth.
- Proved: at any other tick it moves just as it would with no cloth, gains no speed from what's under it, and stays put if it has stopped. On cloth, its velocity moves toward the cloth's and never past it. The only other thing that acts on it is a dish that it touches, which changes just its velocity.
- Only tested: which points a shape contains, where the cloth has got to, how strong friction is (against school mechanics), and when dishes touch and how hard they knock.

**Toppling is decided by a dish's height, base and grip.**
- Proved: an upright dish's tilt is worked out from just its last tilt, its height and base, and friction that's no more than its grip. It has toppled exactly when it leans past base ÷ height. If its grip is no more than base ÷ height, it never even rocks. A knock doesn't change its tilt, and a dish that's down never gets up.
- Only tested: that a long drag does topple every other dish, and how soon.

**Each place setting accepts exactly one upright dish of the right kind.**
- Proved: a place is served exactly when one dish is within 5 cm of it, and that dish is upright and of its kind. No dish can serve two places. The review of a yank marks a place as served exactly when it is.
- Only tested: that the page applauds just when the review marks them all, and the review's distances.

**After a miss, the first of these that fits gives the head waiter's advice.** His pull is the one that the two hints give, whether or not you've taken them.
1. If your direction would set the table at his speed, it's "Too brisk" for a yank that's faster than his, and "Too leisurely" for a slower one.
2. If your direction is more than 30° from his, the shorter way round, it's "Off the line".
3. Otherwise it's only a guess from the commonest kind of miss, and can be wrong.

- Proved: the advice follows these rules. If you keep his direction and miss at another speed, you're never told to turn, and "slower" or "faster" points toward a speed that sets the table, given that his own pull sets it (see below). If you're more than 30° off, you're never told to change speed unless that alone can set the table.
- Only tested: what the guess is, that the hints give his pull, and that the page reviews the yank that you made and shows the right sentence.

**Every table can be set.**
- Checked on every call: a made-up table is only offered once a pull has been found to set it. That the search ends is only tested, on the first 40.
- Only tested: the twelve tables, both in the rules and by playing each in the browser.

It's also proved that the stars for a count of yanks and hints are as above, and at least one, and that recording a result never lowers a table's stars. Counting the yanks, saving, the controls and the drawing are only tested. Tests say which sounds a pull makes, but nobody has listened to them.

## What the brief left open

- The cloth moves at a steady speed, and slides under any dish in its way. Wood has three quarters of its grip.
- Dishes knock into each other, as if they were all equally heavy. A dish whose middle passes the table's edge falls off.
- A toppled dish isn't standing, so the cloth slips out from under it. It's still in the way only where its foot is, and spilled fruit isn't in the way at all.
- A second dish within 5 cm of a place spoils it, whatever its kind.

## The code

In site/src, rules/ has no vars or views, draw/ paints the canvas, game.stet has the state, and the other files are the page's parts.

It uses Stet's look, icons, dialog, tooltips, shortcuts and data table. It leaves out extra/gestures, which is for panning and zooming where this needs one finger's start and end, and toasts, since a yank's result should stay until the next one.
