# The Dragon’s Morning Stretch

This is a number puzzle in a web page. Six creatures have woken with kinks in their necks, wings and tails, and you crack their joints until they stand as pictured, in as few cracks as you can. Each creature has four set stretches. You can also be dealt random kinks, or make your own stretch and send it to a friend as a link.

## Running it

The page is written in Stet, whose pages are experimental. It needs Node 22.15 or later, and some tests need Chromium.

    stet run

1. Open http://127.0.0.1:8080. Pip is asleep, with his belly at +2, his neck at −2 and his tail at +2. Each joint's paper tag is the bend that the picture wants, and the notches in its ring are its limit.
2. Point at the neck, which is the joint that shows −2. The preview says that the neck would become +2, and the belly 0.
3. Press it. Pip wakes with three stars, and the page says "Pip is up in 1 crack! It can’t be done in fewer."

Next opens the second stretch. The star button lists the creatures, with "Random kinks" and "Make your own" under each, and the `?` button has the rules and the keys.

    stet test --scripts    # runs the tests, which takes ten minutes or more
    stet prove             # proves the claims
    stet release           # writes the site to site/dist

## What's proved

These are proved for any creature and any pose, as long as the code runs to its end. All but the last group are about the rules alone, and not about what the page shows.

- **Cracks.** In a round, a crack changes the pose as the rules say. It's refused just when it would take a joint beyond its limit, and then changes nothing and marks exactly those joints. A second crack restores the pose and the count, unless the first ended the round. The count follows its rule, and undoing every counted crack leads back to the start. A round is finished just when every joint is as pictured, and "In place" counts those that are.
- **Par and hints.** From any pose in a round, there's a way to the picture within the limits. The search always ends, and finds a shortest way unless every way is longer than it was asked to look for. Par is exactly the fewest cracks, so nobody finishes under it. A set stretch's par is checked on every build. There's a hint for every unfinished pose, which follows its rule, gives the true distance or none, is never refused and never goes stale.
- **Stars.** A new player and an unfinished round have none, and a finished round has those that the rule gives. Only a new round forgets a hint, and nothing changes a finished one. Recording a round, or adding a tab's unsaved stars to the saved ones, leaves each stretch with the better of the two. Recording or forgetting one stretch's stars changes no other's.
- **Saved rounds and deals.** An unfinished round reads back with its pose, cracks and hint, and a finished one reads back as new. Saved cracks are accepted just when a player could have left them, and any damage still gives a round of the same puzzle within its limits. A saved deal's start is accepted just when its par is exact, at least 1, and at most two over its set stretch's. Dealing never gives a higher par.
- **Drafts.** Raising, lowering, stiffening and loosening each change one bend or one limit by 1, just when the rules allow it. Changing the picture clears the kinks, changing a limit keeps them, and posing and cracking never change a limit. A draft's cracks and marks go by its own limits, and its picture and start are never beyond them. Its par is exact, and is missing only if there's no way of 14 or fewer. It counts as work just when it differs from a new draft, and can be saved just when its par is from 1 to 14 and its title is accepted. The stretch then has the draft's limits, picture and start.
- **Own stretches and links.** Any stretch that comes from a draft, a link or a save has its creature's bones, limits from 1 to the usual ones, and an exact par from 1 to 14. A save is listed only if it holds such a stretch, and never comes back with other limits. The code in a link reads back as the same creature, title, limits, picture, start and par. No two own stretches share an id. New drafts and set stretches have the usual limits, and making random kinks for a stretch keeps its limits.
- **The page.** Delete runs only after a yes to a question. A new draft is made only after a yes, or after a check for work has found none. Gathering the list of stretches never searches for a par.

## What's only tested

- Tests check that the page gives those rules the right puzzle, and shows their answers. Generated games are played beside a plain model, with reloads and visits elsewhere, and one test plays the whole series at par. The search is also compared with a plain one that shares no code with it.
- Tests check that stars, rounds, deals, drafts and own stretches are saved in the right place, and that deals, drafts and own stretches come back at all. They cover two tabs, damaged and older saves, and which stretch a page opens with. Generated turns try the notice and a storage that fills, which is faked.
- Tests check that Delete takes just the chosen stretch, that the check for work looks at the tab's draft, and what each question says. They check that a title is trimmed and counted, and that the page's rings, labels, previews and reasons go by a stiff joint's limit.
- Tests check that a link gets to the clipboard and back from the address, that it holds nothing else, and that every deal fits one. They also check that dealing succeeds, and never gives a pose that's already finished.
- Tests in Chromium try the swing, the keys, the focus and simulated fingers. They measure the bones, buttons, tags and captions in many windows, and the geometry is tested for generated poses too. test/colors.mjs looks at pictures of the page for its colors and bandages, and test/large_text.mjs sets fonts from 16 to 24 px.

A few things were only tried by hand, in Chromium: the artwork, a really full storage, that a hold brings up no menu, and the speed. With 100 of Aurelia's stretches at par 14, the page opened in 0.3 s and the list in 0.1 s. A bad link was refused in 0.6 s, and a draft's crack took up to 0.2 s. A phone will be slower. A test runs the sound's code, but nobody has listened to it.

## The rules

### What must always hold

- Bends are whole numbers. A crack flips one, and adds its old amount to each adjoining joint. Cracking the same joint twice restores the exact pose, unless the first crack ended the round.
- No joint is ever beyond its limit, which is the same in both directions. A crack that would take any joint beyond it is refused, and each such joint is marked.
- Every stretch that opens, whether set, dealt, made, saved or sent, can be finished within its limits, and its par is exactly the fewest cracks.
- Leaving a round and coming back never changes its pose, its count or the stars that it can earn. A preview never changes a round.
- Making, receiving, stiffening or deleting one stretch never changes another's limits, or another set or own stretch's stars or round.
- Two tabs never wipe each other's stars, own stretches, or rounds of different stretches.
- A copied link gives a friend the very same puzzle.
- Work in a draft is never replaced by a new draft without a yes.
- A player whose round or stars can't be saved is told, and play goes on.

### Playing

- Every stretch is open from the start. The crack that reaches the picture ends the round, and can't be taken back. Restart plays it again, and forgets any hint.
- Cracking the same joint twice in a row takes the crack off the count, and that's all that Undo does. A refused crack isn't counted, and nor is one on a joint whose bend is 0.
- Par with no hint earns three stars, up to four cracks more earn two, and any finish earns one.
- A hint is the next crack of a shortest way. From more than 14 cracks off, it leads back the way you came.
- Holding a finger on a joint for half a second previews its crack, and lifting it then cracks and marks nothing. A finger that starts on a joint doesn't scroll the page.
- After Next opens a stretch, one Tab reaches its first joint, and a second Enter does nothing.

### Random kinks

- Each tab has its own deal, which outlasts a reload, and which no other tab can end. It ends when the tab deals again or opens a set or own stretch, but not when it begins a draft.
- A new tab opens with the last dealt kinks, unless they were finished or a set or own stretch has been opened since. While they last, playing, restarting or finishing older kinks neither replaces nor ends them. After that, kinks that a tab goes on playing take their place.

### Making a stretch

- First the picture is posed. It begins as the creature's first, and − and + move the chosen joint's bend by 1, never past its limit. The up and down arrows move the joint that has the focus, or else the chosen one. Changing the picture clears the kinks, and keeps the limits.
- Then joints are cracked by the usual rules, and the resulting pose is the start. Par shows after every crack, and coming back to the picture finishes nothing. Restart and Hint do nothing in a draft.
- A draft can be saved when its par is from 1 to 14, and otherwise the page says why not. Saving opens the stretch at its start.
- A title is trimmed, is shown as typed, and is "Untitled" if blank. It has up to 30 characters as a reader sees them, and at most 1,200 bytes, which any 30 emoji fit.
- A draft belongs to its tab, and outlasts a reload. Opening a stretch or a link, or dealing, sets it aside, and the list then offers to go on with it. Cancel drops it without asking, and returns to the round that was open, unchanged.
- "Make your own" asks before it replaces a draft, open or set aside, and names that draft's creature. No, or Escape, changes nothing and leaves the list open. It doesn't ask if the picture, limits, kinks and title are all as a new draft's.

### Stiff joints

- While the picture is posed, Stiffen lowers the chosen joint's limit by 1, but never below 1 or the size of its bend in the picture or the start. Loosen raises it by 1, but never above the usual limit. When a limit stays, the page says why.
- Any number of joints can be stiff. A new draft has none, and nor has a save or a link that gives no limits. A stiff joint's limit works as any limit does, in the draft and in the saved stretch, and outlasts a reload.
- Changing a limit keeps the kinks, and brings par up to date. If the limit shuts off the way that the kinks were made, par is the fewest cracks by another way, and an Undo that would pass the limit is refused, as any crack is. With no way of 14 or fewer, the draft has no par.
- A stiff joint wears a bandage, which never hides a bend or a tag, and a screen reader calls it stiff.

### Own stretches and links

- Own stretches are listed under their creature, oldest first, with their best stars. They play as set stretches do, but Next opens the list, and their stars count neither toward the 72 nor toward getting a creature up. With 100 of Aurelia's at par 14, the page and the list each open within a second.
- The same creature, limits, picture and start make the same own stretch, and other limits make another. Saving it or opening its link again adds nothing, and opens it with the title, stars and round that it has.
- Delete asks first, and takes the stretch's stars and round with it. If it was open, the last-opened set stretch opens instead. Another tab that has it open can play it to its end, but saves nothing of it.
- A link holds the creature, title, limits, picture and start, and needs no server. It gives away no solution, and nothing of the sender's round or stars. Random kinks are sent under their picture's title. If the browser won't copy a link, it's shown.
- Opening a link adds its stretch and opens it. The link leaves the address bar at once, so a reload doesn't bring it back.
- If a link holds a stretch that couldn't have been made, the page says within two seconds that it can't be played, and opens as it would have with no link. That includes a title that's blank, untrimmed, too long or on two lines.

### What the browser saves

- It saves each stretch's best stars, the last stretch that was opened and the sound setting.
- Each set or own stretch saves its unfinished round: the counted cracks in order, and whether a hint was used. Restart or finishing clears it. The list shows a stretch as under way if it has a counted crack or a used hint.
- If two tabs play the same stretch, the last change is the one saved. Opening a stretch, a refused crack and a second hint aren't changes. A tab doesn't follow another's cracks until the stretch is opened again.
- A damaged entry among the stars loses only itself, with no message, and so does a damaged own stretch. A saved round is dropped if it couldn't have been played or is finished, and its stretch or deal opens at the start. A saved deal is dropped unless its par is exact, and at most two over its set stretch's.

### When the browser won't save

- A set or own stretch's round still lasts until the page is closed or reloaded. Once there's room, the next change saves the whole round.
- Once there's room, a tab's next finish, or the next set stretch that it opens, saves all its stars. Each stretch keeps the best that any tab earned, and a deleted stretch's stars don't come back.
- An own stretch that the browser refused can still be played and shared, and its caption says that it won't be kept. The caption leaves out why while the notice shows. The stretch is saved after all if there's room when its round or stars are saved.
- There's one notice for all failed saves, which goes by itself when they succeed. It's shown once for rounds, once for stars and once for the sound setting, and again for each only after a save of it has succeeded. A finish whose stars are saved counts as a saved round, and clearing a round doesn't.
- Random kinks get the notice only if they wouldn't outlast a reload. The last stretch that was opened gets it only if nothing else has failed.

### Small screens

- A tag hangs at its button's lower right, and slides around it if something's in the way. On the smallest screens, the buttons shrink rather than overlap.
- In an upright window up to 832 px wide, the bones are bolder, tags keep off them, and crowded buttons move up to about a button's width from their joints.
- An upright phone of 360 by 640 or more comes closer, keeps every head in view, and draws back when the stretch is finished. Every button and tag stays on the screen, though wing tips and tail tips may run off it. At each set stretch's start, at least 8 px of every bone shows, and each tag plainly belongs to one button. Other poses come as near to that as they can.
- Making works by mouse, keys and finger, on such a phone too, and every joint can be read and pressed in any pose. On an upright or low screen, the maker's card leaves out its small picture.
- On such a phone, with the browser's font at up to 24 px, every button and its words fit the screen's width, on every screen and in every dialog. Labels stay apart, and text is as large as the player asked. Where the phone is under 22.5 font sizes wide, what's side by side goes into rows, and the page may scroll down.

## Its limits

- It has been tried only in Chromium, and never on a real phone.
- Closing a tab loses its draft. So does a reload, with no word, if the browser won't save at all.
- One press of an arrow key while posing clears the kinks for good, even if the bend is then put back.
- Saving a draft ends unfinished random kinks, with no question.
- With a stiff joint, a draft's par can show as "none" when there's a way of more than 14 cracks, and the advice to loosen a joint may not help.
- An own stretch can't be renamed, except by deleting it, which takes its stars. Making it again opens it under its old title, with no word of why.
- A reload can open the stretch that another tab opened last.
- Saved stars whose text is cut short are all lost, with no word.
- If two tabs save stars within a few milliseconds of each other, one change can be lost.
- If a tab is frozen with unsaved stars for an own stretch, while another deletes it and adds it again, those stars come back.
- The notice that the browser won't save can cover buttons until it's dismissed.
- In a small window, a preview may cover a neighboring joint.
- The numbers on a joint go by the size of its button, and don't grow with the font.
- The advice for From the Ashes calls its wrists stiff, though they have their usual limit.

## The code

The code is in site/src, and its styles are in site/styles. A *picture* is the pose to reach, and a *puzzle* adds a start and limits. A *stretch* is a puzzle with a creature and a title, and is set, own or a *deal* of random kinks. A *round* is one try at a stretch, and a *draft* is a stretch that's being made.

| Files | What they have |
|-|-|
| skeleton, puzzle, game, round, score, progress | The rules of cracks, rounds and stars |
| solver, reached, proofs/, hint, dealing | Shortest ways, hints and deals |
| creatures/, creature, stretch, series | Each creature's joints, and the set stretches in order |
| own, stiff, draft, link | What can be made, its id, a draft's rules and what a link holds |
| saving/store | Every key in the browser but the sound's, and the texts that it refused |
| saving/best_stars, rounds, deals, drafts, own_stretches | How each of those is saved and read back |
| saving/last_opened, listing | Which stretch a page opens with, and what the list shows of the saves |
| play, making | The open round, and the draft |
| position, board | What the stage shows of either, and which of them gets a press |
| hold, screen, sound, notice, commands | A held finger, the window's shape, the sound, the notice and the keys |
| anatomy, outline, frame, point, motion, animation | From bends to shapes, and the swing between poses |
| spots, spread | Where the buttons and tags go |
| body, heads, limbs, wings, scenery | The drawings |
| app, stage, joints, panel, caption, maker, star_row, words | The page, and what it says |
| gallery, den, help, sharing, dialog_header | The list of creatures, the help and links that come and go |

A subject's tests are in the .tests file of its name. Previews have preview.tests, and generated games have page_model.tests. The shared helpers are in player.tests and boxes.tests. The plain models, such as model.tests, and the spec functions repeat the rules on purpose, so don't merge them with the code that they check.

To add a set stretch, give its creature a recipe, with a picture and a tangle of cracks that kinks it up. The build fails if the tangle breaks a limit, or if there's a shorter way back. Stars are saved by a stretch's place in its creature's list, so add it at the end. Saves and links list their joints by place too, so a creature's joints, bones and usual limits have to stay as they are.

The page uses Stet's look, icons, dialog, shortcuts and toasts. It leaves out these parts where they might have fitted:

- extra/undo keeps earlier versions, but a crack is its own undo, and the list of cracks is what the proofs are about.
- Tooltips would cover the neighboring joints, which are what a preview has to show.
- Toasts tell of links, but not of a refused crack, which should stay until the next move, as its mark does.
- The notice that the browser won't save isn't a toast either, since a phone's toasts would cover joints. Nor is it Stet's own notice, which only a slot can raise.
