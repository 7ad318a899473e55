# Reviews

The bug below and questions 1, 3, 10 and 13 have since been fixed. The owner has settled the other questions: the page stays as it is.

## 2027-01-09, second review, of 03e7555: one bug

### The bug

**After one failed save, a tab can stop saving stars for good, with no new warning, though the storage has room again.** It's rare, as it takes a full storage and a second tab.

1. Open the page in tab A with nothing saved, and fill the storage from the console:
   `for (let n = 1 << 22, s = ""; n; n >>= 1) try { localStorage.junk = s + "x".repeat(n); s = localStorage.junk } catch {}`
2. Crack Neck to finish Chin Up. The page rightly says that it couldn't save. Press Dismiss.
3. Make room with `localStorage.removeItem("junk")`.
4. Open tab B, choose Rising Wave, and close B.
5. In A, press Next, and crack Neck, Tail, Belly. Little Crescent gets three stars, and the total is 6/72. There's no notice.
6. Reload A.

The right answer is 6/72, as it is if step 4 is left out, or at the least 3/72. Little Crescent's stars were earned when the browser would save, and A did save that round as it was played. README.md says that the browser keeps each stretch's best stars, and that two tabs never wipe each other's.

The page showed 0/72. A wrote no stars after step 4, at a finish, at Next or after a wait of ten seconds. The same happens if the player makes the room by deleting an own stretch that has stars, in tab B.

### What I tried

I looked where the review below didn't. It was all on the built site, in Chromium, and nothing on a real phone.

- All 24 set stretches and 18 deals, with about 3,000 cracks among Undos, reloads, visits elsewhere and cancelled drafts. Bends, marks, counts, par, stars and hints agreed with a separate model, including 13 hints from over 14 cracks off. No hint took over 0.2 s.
- 400 sets of damaged rounds, deals, drafts, own stretches and stars, with no panic. A browser restart, Back to a cached page after play in another tab, and a storage that fills and then has room.
- Double clicks and taps on the list's rows, Delete and Next. 135 holds at 360 by 640. Leaving Aurelia for Pip with the focus on her last joint.
- Copy link over plain HTTP, and links with a query, bad escapes or text after them. Titles edited in the middle, typed by an input method, and of 30 and 31 characters in Hindi, Thai, Korean and flags.
- Playing, making, the list and the help in 16 windows from 320 by 568 to 2560 by 1300, with usual and very large text. A look at dark mode and high contrast.

### For the owner to decide

I saw each of these. They're numbered on from the eight below, and the worst is first.

9. **Stars whose save is cut short are all lost, with no word.** Finish two stretches, take the last three characters off `localStorage.progress`, and reload. The total is 0/72, though both entries are whole. README.md promises only that an invalid entry loses just itself.
10. **A full storage can lose a round with no warning.** Open Wings Wide, fill the storage as above, and crack Nape, Fork and Left wrist. No notice shows, and after a reload Cracks is 0. A failed save of stars does get a notice.
11. **Saving a draft ends unfinished random kinks, with no question.** Deal for Aurelia, crack a joint, and make and save a stretch for Pip. Her deal is gone. While the draft is open, the only way back to her is Cancel, which drops the draft.
12. **A reload can show another tab's stretch.** Play Wings Wide in tab A, open a friend's link in tab B, and reload A. It shows the friend's stretch.
13. **Very large text pushes buttons off a phone's screen.** At 360 by 640, with the browser's font at 24 px, only a sliver of `?` shows, and Save and Copy link are cut off. The page doesn't scroll sideways. At 20 px, Save and Copy link fit.
14. **From the Ashes says "The wrists are stiff", and they aren't.** They have their usual limit and no bandage, and the help now gives "stiff" a meaning of its own.

## 2027-01-09, of 9f80077: no bug found

### What I tried

All of it was on the built site, in Chromium, and nothing on a real phone.

- 48 drafts over the six creatures, with 3,360 random steps of posing, Stiffen, Loosen, cracks, Undo and reloads. Bends, limits, bandages, marks, counts and par agreed with a separate model and search. The 37 that could be saved were sent to a fresh browser and finished at par by hints, and their creature's first set stretch kept its limits.
- 1,200 random presses, keys, links, resizes and reloads in two tabs, with no panic.
- 420 pictures with most joints at their limits, in six windows from 360 by 640 up. No bend or tag was off the screen, or covered at its middle.
- Links that were cut short, had huge or fractional bends, or had limits that were too high, too low or too few. Titles of 30 wide letters or emoji, and with markup, Hebrew or control characters. Of 25 links between random poses of Aurelia's, none took over 0.3 s.
- Double presses on Cancel, Back, Kink it up and Save, keys pressed behind a dialog, a link that comes during Delete's question, Back and Forward after Delete, deleting in one tab while playing in another, and a storage that's full or blocked.

### For the owner to decide

I saw each of these. README.md allows them or leaves them open, but they could hurt a player. The worst is first.

1. **A draft is thrown away with no question.** Make your own for Aurelia, stiffen a joint, kink her up and type a title. Then choose "Make your own" under Pip: her draft is gone for good. Closing the tab loses a draft too, since a new tab doesn't offer it. So does a reload if the browser won't save.
2. **One arrow key clears the kinks for good.** Kink Pip up, go Back, and press the down arrow and then the up arrow. The picture is as it was, but Cracks is 0. The caption does warn that changing the picture clears them.
3. **Finishing one tab's random kinks loses a closed tab's newer ones.** Deal for Pip in tab A. Deal for Aurelia in tab B, and close it. Finish Pip's in A, and open a new tab: it shows Chin Up, and Aurelia's unfinished deal is gone. README.md says that a new tab opens with "the latest", which is true only if that means the last played, and not the last dealt.
4. **Stiffen stops at the start's bend, which the ticket doesn't ask for.** For Pip, keep the first picture, crack Tail, go Back and stiffen Belly three times. Its limit stays at 2, "since your kinks leave it at +2". The ticket's rule gives 1, as the picture has Belly at 0.
5. **In a draft, a joint's second crack can be refused.** Pose Pip at −2, −1, 0, and crack Neck, Belly, Tail. Go Back, stiffen Belly to 2, and go on. Undo, which cracks Tail again, is refused, though SPEC.md says that cracking twice restores the pose. Loosening Belly allows it again.
6. **Par can show "none" when there's a way, with advice that doesn't help.** For Aurelia, keep the first picture, and crack Right wrist, Nape, Left elbow, Right elbow, Left wrist, Lower prong, Upper prong, Hips, Chest, Fork, Tail, Right elbow, Upper prong, Left elbow, Fork, Right wrist. Par is "over 14". Stiffen Lower prong to 2: par is "none", and the page says "Loosen a joint". There's still a way of 16, and loosening can't make it fit to save.
7. **Making a stretch again doesn't mend its title.** Save one as "Tpyo", and make the same one as "Typo". It opens as "Tpyo", with no word of why. The only cure is Delete, which takes its stars.
8. **If the browser won't save, the notice of that covers controls until it's dismissed.** Finish Chin Up with a full storage. "Your changes couldn't be saved on this device" lies over most of Next at 1280 by 800, and over Undo, Restart and Hint at 360 by 640.
