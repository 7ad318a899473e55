# The Dragon’s Morning Stretch

A number puzzle in a web page. Six creatures have woken with kinks in their necks, wings and tails, and each has four pictured stretches to reach in as few cracks as you can.

Press a joint to crack it. Its bend flips sign, and the old bend is added to every joint that it shares a bone with. A joint's paper tag is the bend that the picture wants, and the notches in its ring are its limit. Point at a joint to preview its crack. The star button lists the creatures, and also deals random kinks for any of them. The `?` button has the rules and the keys.

It's written in Stet, whose pages are experimental, and it has been tried only in Chromium. It needs Node 22.15 or later to run or test.

    stet run --watch    # serves it at http://127.0.0.1:8080
    stet test           # runs the tests
    stet prove          # proves the claims
    stet release        # writes the site to site/dist

## The rules that it keeps

From the brief:

- Bends are whole numbers. A crack flips one, and adds the old amount to each adjoining joint.
- Cracking the same joint twice restores the exact pose.
- A crack that would take any joint beyond its limit is refused, and each such joint is marked.
- Every pictured stretch is reachable within the limits.

Decided here:

- Each joint has its own limit, which is the same in both directions.
- Cracking the same joint twice in a row takes the crack off the count, and that's all that Undo does. A refused crack isn't counted, and nor is one on a joint whose bend is 0.
- Reaching the stretch ends the round, so the last crack can't be taken back. Restart plays it again.
- Par is the fewest cracks possible. Par with no hint earns three stars, up to four cracks more earn two, and any finish earns one. Restart forgets that a hint was used.
- A hint is the next crack of a shortest way. If the stretch is more than 14 cracks off, it leads back the way you came.
- Every stretch is open from the start. The browser keeps each one's best stars, the last one that was opened and the sound setting. A reload restarts the round, and random kinks aren't kept.

## What's proved

These hold for any skeleton and any pose, for calls that return. An overflow would panic, though the limits here are at most 5.

- A crack changes the pose exactly as the brief says (skeleton.stet, game.stet).
- A crack is refused just when it would take a joint beyond its limit. It then changes nothing, and names exactly those joints. No game ever holds a bend beyond a limit.
- After a crack that was allowed, cracking that joint again is allowed too, and restores the pose.
- Every puzzle, set or random, has a way from its start to its stretch that stays within the limits and takes par cracks (puzzle.stet). From any pose that a player gets to, there's still a way.
- The cracks that are counted, undone in order, lead back to the start.
- Stars follow the rule above, given the count, the par and whether a hint was used (score.stet). Recording a result never lowers any stretch's stars (progress.stet).

## What's only tested

- That nothing shorter than par exists. All 24 stretches, and a sample of random kinks, are compared with a plain search that shares no code with the game's rules.
- That hints follow a shortest way and lead to the stretch, and that making random kinks succeeds.
- All that the page shows and does: the numbers and marks on the joints, the bones and poses that are drawn, the counts, saving, the keys and small screens. One test plays the whole series at par.

The artwork and the reduced-motion setting were checked by hand. A test runs the sound's code, but nobody has listened to it.

## The code

It's all in site/src, with its styles in site/styles.

| Files | What they have |
|-|-|
| skeleton, puzzle, game, score, progress | The rules, and their claims |
| solver, hint, restless | Shortest ways, hints and random kinks |
| creatures/, creature, levels | Each creature's joints and stretches |
| anatomy, outline, frame, point, motion, animation | From bends to shapes, and the swing between poses |
| play, saved, sound | The page's state |
| body, heads, limbs, wings, scenery | The drawings |
| app, stage, joints, panel, caption, gallery, help, stars, words, commands | The rest of the page |

To add a stretch, give its pose and a tangle of cracks that kinks it up. The build fails if the tangle breaks a limit, and a test fails if there's a shorter way back. Progress is saved by a stretch's position, so add it at the end of its creature's list.

The page uses Stet's look, icons, dialog and shortcuts. It leaves out three parts that might have fitted:

- extra/undo keeps earlier versions, but a crack is its own undo, and the list of cracks is what the proofs are about.
- Tooltips would cover the neighboring joints, which are what a preview has to show.
- Toasts go away by themselves, but a refusal should stay until the next move, as its mark does.
