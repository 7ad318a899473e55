# The Dragon’s Morning Stretch

A number puzzle in a web page. Six creatures have woken with kinks in their necks, wings and tails, and each has four pictured stretches to reach in as few cracks as you can.

Press a joint to crack it. Its bend flips sign, and the old bend is added to every joint that it shares a bone with. A joint's paper tag is the bend that the picture wants, and the notches in its ring are its limit. Point at a joint, or hold a finger on it, to preview its crack. The star button lists the creatures, and also deals random kinks for any of them. The `?` button has the rules and the keys.

You can also set puzzles for friends. Choose "Make your own" under a creature, pose the picture, kink it up and save it. While posing, you can stiffen a joint, which lowers its limit for that stretch alone, and may shut off the obvious way. The stretch is then listed under that creature, and "Copy link" gives a link that opens the same puzzle in anyone's browser. Random kinks have a link too.

It's written in Stet, whose pages are experimental, and it has been tried only in Chromium. It needs Node 22.15 or later to run or test.

    stet run --watch       # serves it at http://127.0.0.1:8080
    stet test --scripts    # runs the tests, some of them in Chromium
    stet prove             # proves the claims
    stet release           # writes the site to site/dist

## The rules

### What must always hold

- Bends are whole numbers. A crack flips one, and adds its old amount to each adjoining joint. Cracking the same joint twice restores the exact pose, unless the first crack ended the round.
- No joint is ever beyond its limit, which is the same in both directions. A crack that would take any joint beyond it is refused, and each such joint is marked.
- Every stretch that opens, whether set, dealt, made, saved or sent, can be finished within its limits, and its par is exactly the fewest cracks.
- Leaving a round and coming back never changes its pose, its count or the stars that it can earn. A preview never changes a round.
- Making, receiving, stiffening or deleting one stretch never changes another's limits, or another set or own stretch's stars or round.
- Two tabs never wipe each other's stars, own stretches, or rounds of different stretches.
- A copied link gives a friend the very same puzzle.
- Work in a draft is never replaced by a new draft without a yes.
- A player whose round or stars can't be saved is told, and play goes on.

### Playing

- Every stretch is open from the start. The crack that reaches the picture ends the round, and can't be taken back. Restart plays it again, and forgets any hint.
- Cracking the same joint twice in a row takes the crack off the count, and that's all that Undo does. A refused crack isn't counted, and nor is one on a joint whose bend is 0.
- Par with no hint earns three stars, up to four cracks more earn two, and any finish earns one.
- A hint is the next crack of a shortest way. From more than 14 cracks off, it leads back the way you came.
- Holding a finger on a joint for half a second previews its crack, and lifting it then cracks and marks nothing. A finger that starts on a joint doesn't scroll the page.
- After Next opens a stretch, one Tab reaches its first joint, and a second Enter does nothing.

### Random kinks

- Each tab has its own deal, which outlasts a reload, and which no other tab can end. It ends when the tab deals again or opens a set or own stretch, but not when it begins a draft.
- A new tab opens with the last dealt kinks, unless they were finished or a set or own stretch has been opened since. While they last, playing, restarting or finishing older kinks neither replaces nor ends them. After that, kinks that a tab goes on playing take their place.

### Making a stretch

- First the picture is posed. It begins as the creature's first, and − and + move the chosen joint's bend by 1, never past its limit. The up and down arrows move the joint that has the focus, or else the chosen one. Changing the picture clears the kinks, and keeps the limits.
- Then joints are cracked by the usual rules, and the resulting pose is the start. Par shows after every crack, and coming back to the picture finishes nothing. Restart and Hint do nothing in a draft.
- A draft can be saved when its par is from 1 to 14, and otherwise the page says why not. Saving opens the stretch at its start.
- A title is trimmed, is shown as typed, and is "Untitled" if blank. It has up to 30 characters as a reader sees them, and at most 1,200 bytes, which any 30 emoji fit.
- A draft belongs to its tab, and outlasts a reload. Opening a stretch or a link, or dealing, sets it aside, and the list then offers to go on with it. Cancel drops it without asking, and returns to the round that was open, unchanged.
- "Make your own" asks before it replaces a draft, open or set aside, and names that draft's creature. No, or Escape, changes nothing and leaves the list open. It doesn't ask if the picture, limits, kinks and title are all as a new draft's.

### Stiff joints

- While the picture is posed, Stiffen lowers the chosen joint's limit by 1, but never below 1 or the size of its bend in the picture or the start. Loosen raises it by 1, but never above the usual limit. When a limit stays, the page says why.
- Any number of joints can be stiff. A new draft has none, and nor has a save or a link that gives no limits. A stiff joint's limit works as any limit does, in the draft and in the saved stretch, and outlasts a reload.
- Changing a limit keeps the kinks, and brings par up to date. If the limit shuts off the way that the kinks were made, par is the fewest cracks by another way, and an Undo that would pass the limit is refused, as any crack is. With no way of 14 or fewer, the draft has no par.
- A stiff joint wears a bandage, which never hides a bend or a tag, and a screen reader calls it stiff.

### Own stretches and links

- Own stretches are listed under their creature, oldest first, with their best stars. They play as set stretches do, but Next opens the list, and their stars count neither toward the 72 nor toward getting a creature up. With 100 of Aurelia's at par 14, the page and the list each open within a second.
- The same creature, limits, picture and start make the same own stretch, and other limits make another. Saving it or opening its link again adds nothing, and opens it with the title, stars and round that it has.
- Delete asks first, and takes the stretch's stars and round with it. If it was open, the last-opened set stretch opens instead. Another tab that has it open can play it to its end, but saves nothing of it.
- A link holds the creature, title, limits, picture and start, and needs no server. It gives away no solution, and nothing of the sender's round or stars. Random kinks are sent under their picture's title. If the browser won't copy a link, it's shown.
- Opening a link adds its stretch and opens it. The link leaves the address bar at once, so a reload doesn't bring it back.
- If a link holds a stretch that couldn't have been made, the page says within two seconds that it can't be played, and opens as it would have with no link. That includes a title that's blank, untrimmed, too long or on two lines.

### What the browser saves

- It saves each stretch's best stars, the last stretch that was opened and the sound setting.
- Each set or own stretch saves its unfinished round: the counted cracks in order, and whether a hint was used. Restart or finishing clears it. The list shows a stretch as under way if it has a counted crack or a used hint.
- If two tabs play the same stretch, the last change is the one saved. Opening a stretch, a refused crack and a second hint aren't changes. A tab doesn't follow another's cracks until the stretch is opened again.
- A damaged entry among the stars loses only itself, with no message, and so does a damaged own stretch. A saved round is dropped if it couldn't have been played or is finished, and its stretch or deal opens at the start. A saved deal is dropped unless its par is exact, and at most two over its set stretch's.

### When the browser won't save

- A set or own stretch's round still lasts until the page is closed or reloaded. Once there's room, the next change saves the whole round.
- Once there's room, a tab's next finish, or the next set stretch that it opens, saves all its stars. Each stretch keeps the best that any tab earned, and a deleted stretch's stars don't come back.
- An own stretch that the browser refused can still be played and shared, and its caption says that it won't be kept. The caption leaves out why while the notice shows. The stretch is saved after all if there's room when its round or stars are saved.
- There's one notice for all failed saves, which goes by itself when they succeed. It's shown once for rounds, once for stars and once for the sound setting, and again for each only after a save of it has succeeded. A finish whose stars are saved counts as a saved round, and clearing a round doesn't.
- Random kinks get the notice only if they wouldn't outlast a reload. The last stretch that was opened gets it only if nothing else has failed.

### Small screens

- A tag hangs at its button's lower right, and slides around it if something's in the way. On the smallest screens, the buttons shrink rather than overlap.
- In an upright window up to 832 px wide, the bones are bolder, tags keep off them, and crowded buttons move up to about a button's width from their joints.
- An upright phone of 360 by 640 or more comes closer, keeps every head in view, and draws back when the stretch is finished. Every button and tag stays on the screen, though wing tips and tail tips may run off it. At each set stretch's start, at least 8 px of every bone shows, and each tag plainly belongs to one button. Other poses come as near to that as they can.
- Making works by mouse, keys and finger, on such a phone too, and every joint can be read and pressed in any pose. On an upright or low screen, the maker's card leaves out its small picture.
- On such a phone, with the browser's font at up to 24 px, every button and its words fit the screen's width, on every screen and in every dialog. Labels stay apart, and text is as large as the player asked. Where the phone is under 22.5 font sizes wide, what's side by side goes into rows, and the page may scroll down.

## Its limits

- It has been tried only in Chromium, and never on a real phone.
- Closing a tab loses its draft. So does a reload, with no word, if the browser won't save at all.
- One press of an arrow key while posing clears the kinks for good, even if the bend is then put back.
- Saving a draft ends unfinished random kinks, with no question.
- With a stiff joint, a draft's par can show as "none" when there's a way of more than 14 cracks, and the advice to loosen a joint may not help.
- An own stretch can't be renamed, except by deleting it, which takes its stars. Making it again opens it under its old title, with no word of why.
- A reload can open the stretch that another tab opened last.
- Saved stars whose text is cut short are all lost, with no word.
- If two tabs save stars within a few milliseconds of each other, one change can be lost.
- If a tab is frozen with unsaved stars for an own stretch, while another deletes it and adds it again, those stars come back.
- The notice that the browser won't save can cover buttons until it's dismissed.
- In a small window, a preview may cover a neighboring joint.
- The numbers on a joint go by the size of its button, and don't grow with the font.
- The advice for From the Ashes calls its wrists stiff, though they have their usual limit.

## What's proved

These rules are proved for any creature and any pose, as long as the code runs to its end. All but the last three are about the rules alone. That the page gives them the right puzzle, shows their answers and saves them in the right place is only tested.

The first four groups are about a round that's being played. A draft differs: stiffening a joint can shut off the way that its kinks were made, so its Undo may be refused, and it may have no way back.

Cracks (skeleton.stet, game.stet, round.stet):

- A crack changes the pose exactly as the brief says.
- A crack is refused just when it would take a joint beyond its limit. It then changes nothing, and names exactly those joints. No bend is ever beyond its limit.
- After a crack that was allowed, cracking that joint again is allowed too, and restores the pose and the count. The exception is the crack that ends a round.
- A crack comes off the count just when its joint was the last one counted. A refused crack or a straight joint leaves the count alone, and any other crack adds one. Undoing all the counted cracks leads back to the start.
- A round is solved just when every joint has its pictured bend, and "In place" counts the joints that do.

Par and hints (solver.stet, puzzle.stet, levels.stet, hint.stet):

- Every puzzle has a way from its start to its stretch that stays within the limits. From any pose that a player gets to, there's still a way.
- The search for a way always ends. It finds a shortest one within the limits, and gives up only if every way is longer than it was asked to look for.
- Par is exactly the fewest cracks, so nobody finishes under it. For random kinks, par is what the search finds. For a set stretch it's checked on every build, which fails if the search finds a shorter way.
- There's a hint for every pose but the stretch, and its crack is never refused. From up to 14 cracks off, it's the next crack of a shortest way, and says exactly how far that is. A hint that gives no distance takes back the last crack.

Rounds and stars (round.stet, score.stet, progress.stet):

- After a crack, the marked joints are just those that it would have taken beyond their limits. A hint that's still showing is right for the present pose.
- Only a new round forgets that a hint was used, and nothing changes a round once it's solved.
- A new player has no stars. An unfinished round has none, and a finished one has those that the rule above gives. Recording a round leaves its stretch with the better of its old stars and the round's, and changes no other's.
- Adding a tab's unsaved stars to the saved ones leaves every stretch with the better of the two. Saving the result, and leaving out deleted stretches, is only tested.

Kept rounds and random kinks (round.stet, kept.stet, restless.stet):

- An unfinished round's save reads back with the same pose, the same cracks in order and the same record of a hint. A finished round reads back as a new one.
- However a round's save is damaged, it gives a round of the same puzzle, with no joint beyond its limit and a way to the stretch.
- Saved cracks are accepted just when a player could have made them, had each one counted, and not yet reached the stretch.
- Saved random kinks have their start and par accepted just when the par is exactly the fewest cracks, is at least 1, and is at most two over their set stretch's. Dealing never gives a higher par.

Own stretches (own.stet, stiff.stet, draft.stet, entry.stet, link.stet, levels.stet, progress.stet):

- A picture and a start make a stretch just when the picture can be reached within the limits, and the fewest cracks are from 1 to 14.
- Raising or lowering changes that one bend by 1 and clears the kinks. If that would pass the limit, it changes nothing.
- A draft's cracks move it and mark its joints as a round's do, by the draft's own limits. Its picture and its start are never beyond those limits.
- Stiffening or loosening changes that one limit by 1, just when the new limit is from 1 to the usual one, and has room for the joint's bend in both the picture and the start. Otherwise it changes nothing. It never changes the picture or the kinks, and posing and cracking never change a limit.
- A new draft and every set stretch have the usual limits. Making random kinks for a stretch keeps its limits.
- A draft's par is exactly the fewest cracks back to its picture within its present limits, and is missing only if there's no way of 14 or fewer.
- A draft counts as having work just when its picture, limits, kinks or title differ from a new draft's.
- A draft can be saved just when its par is from 1 to 14 and its title is accepted. The stretch has the draft's limits and picture, and starts at its pose.
- Whatever a draft, a link or a save holds, a stretch that comes from it has its creature's bones, limits from 1 to the usual ones, a way within those limits, and a par that's exactly the fewest cracks. A save is listed only if it holds such a stretch.
- For any stretch that could be made, the code in its link reads back as the same creature, title, limits, picture, start and par.
- A saved stretch never comes back with other limits. That it comes back at all, with its title, picture and start, is only tested.
- No two own stretches share the id that they're saved under, even if they differ only in a limit. Forgetting one stretch's stars changes no other's.

The page itself (app.stet, saved.stet):

- Delete runs only after a yes to a question. That it takes just the chosen stretch, and that nothing else removes one, is only tested.
- A new draft is made only after a yes to a question, or after a check for work has found none. That the check looks at the tab's draft, and what the question says, are only tested.
- Gathering the list of stretches never searches for a par, which would make a long list slow.

## What's only tested

- That the page follows those rules. Generated games are played on the page beside a plain model, with reloads and visits to the help, the list of creatures and another stretch, reading back the bends, tags, marks, counts and stars. Every stretch's picture, limits and opening previews are read back too, and one test plays the whole series at par.
- That a finished round is recorded under its own stretch, and that its stars outlast a reload.
- That a round is saved at each change and under its own stretch, that a deal is written and comes back the same, and what the list shows as under way. So are two tabs, a full storage and damaged stars. The stars share one key, which a browser can't lock, so two tabs that saved them within a few milliseconds of each other could lose one change. Each round has its own key.
- That refused stars are saved once there's room. Generated turns of two tabs finish, open and delete stretches while the storage fills and empties. A tab that's frozen while another deletes an own stretch and adds it again can't tell, so its unsaved stars for that stretch would be kept.
- That the player is told of a failed save, once, and in one notice. Generated changes to a round are compared with a plain model. These tests fake the full storage, and a really full one was tried by hand in Chromium.
- That a new tab opens with the last dealt kinks, after generated turns of two tabs.
- That large text fits. test/large_text.mjs sets Chromium's font, and measures the page, its dialogs and its notices on phones from 360 to 600 px wide, with fonts from 16 to 24 px. It hasn't been tried on a real phone.
- That a title is trimmed, counted and shown as typed, and that a draft outlasts a reload, Cancel and a visit elsewhere.
- That an own stretch is kept, listed in order and deleted under its own id, and leaves other stretches' stars and rounds alone. So are two tabs, a full storage and damaged saves. Each own stretch has its own key, but its stars are with the others.
- That rings, labels, previews and captions go by a stiff joint's limit, and the reason that's given when a limit stays. So are a draft's limits outlasting a reload, saves from before there were stiff joints, and other stretches' limits being left alone on the page. Whether a missing par shows as "over 14" or "none" is compared with a plain model.
- That a bandage shows and hides no bend or tag. test/colors.mjs looks at the dragon at 360 by 640, with two stiff joints and with twelve.
- That a link gets to the clipboard and back from the address, that it holds nothing else, and that every deal fits one. The browser's refusal to copy is faked.
- That every joint is clear in a maker's poses. The geometry is tested for generated pictures, and three of the dragon's most bent are tapped through in Chromium at 360 by 640.
- That 100 own stretches are listed. The times were measured by hand in Chromium, on a picture that was chosen to make the search slow: with 100 of Aurelia's at par 14, the page opened in 0.3 s and the list in 0.1 s. A bad link was refused in 0.6 s, and a draft's crack took up to 0.2 s. With a stiff joint in each of 100 stretches of 14 cracks, on two pictures, the page and the list each opened in under 0.2 s. A phone will be slower.
- That a hold previews and changes nothing, with Chromium's simulated fingers. That it brings up no menu was checked by hand in Chromium's touch emulation. It hasn't been tried on a real phone.
- That the bones show on a phone. Each stretch's start is measured in Chromium at six phone sizes, and so is one game. The geometry is tested for 960 other poses, and test/colors.mjs looks at each creature's bones.
- That a marked joint is red, a hinted one glows, and nothing hides a preview. test/colors.mjs looks at pictures of the page, since a page test can't see a color.
- That no button or tag covers another joint's bend or tag. Each stretch's start is measured in Chromium at six sizes, from 320 by 568 up, and so is one game on a phone. The geometry is tested for generated poses. In a small window, a preview may cover a neighbor while it shows.
- That the caption and its Next button aren't cut off. Each kind of caption is measured in 36 windows.
- That each creature's bones are the ones that are drawn, and the poses, the swing, reduced motion, the keys and the focus after Next.
- That making random kinks succeeds, and that they're never already solved.

The search and the pars are also compared with a plain search that shares no code with the game's rules. The artwork was checked by hand. A test runs the sound's code, but nobody has listened to it.

## The code

It's all in site/src, with its styles in site/styles.

| Files | What they have |
|-|-|
| skeleton, puzzle, game, round, score, progress | The rules, and their claims |
| solver, reached, proofs/, hint, restless | Shortest ways, hints and random kinks |
| creatures/, creature, levels | Each creature's joints and stretches |
| anatomy, outline, frame, point, motion, animation | From bends to shapes, and the swing between poses |
| spots, spread | Where the buttons and tags go |
| own, stiff, draft, link | Which stretches and limits can be made, a draft's rules, and what a link holds |
| kept, entry, saved, shelf, ledger | What the browser keeps |
| play, making, board, hold, screen, sound, notice | The page's state |
| body, heads, limbs, wings, scenery | The drawings |
| app, stage, joints, panel, caption, maker, sharing, gallery, help, stars, words, commands | The rest of the page |

To add a stretch, give its pose and a tangle of cracks that kinks it up. The build fails if the tangle breaks a limit, or if there's a shorter way back. Progress is saved by a stretch's position, so add it at the end of its creature's list. A kept round, an own stretch and a link list their joints by position too, so a creature's joints, bones and usual limits have to stay as they are.

The page uses Stet's look, icons, dialog, shortcuts and toasts. It leaves out these parts where they might have fitted:

- extra/undo keeps earlier versions, but a crack is its own undo, and the list of cracks is what the proofs are about.
- Tooltips would cover the neighboring joints, which are what a preview has to show.
- Toasts tell of links, but not of a refused crack, which should stay until the next move, as its mark does.
- The notice that the browser won't save isn't a toast either. It keeps the place, words and one button of Stet's own notice, which only a slot can raise, and a phone's toasts would cover joints.
