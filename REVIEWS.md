# Reviews

## 2027-01-09, of 9f80077: no bug found

### What I tried

All of it was on the built site, in Chromium, and nothing on a real phone.

- 48 drafts over the six creatures, with 3,360 random steps of posing, Stiffen, Loosen, cracks, Undo and reloads. Bends, limits, bandages, marks, counts and par agreed with a separate model and search. The 37 that could be saved were sent to a fresh browser and finished at par by hints, and their creature's first set stretch kept its limits.
- 1,200 random presses, keys, links, resizes and reloads in two tabs, with no panic.
- 420 pictures with most joints at their limits, in six windows from 360 by 640 up. No bend or tag was off the screen, or covered at its middle.
- Links that were cut short, had huge or fractional bends, or had limits that were too high, too low or too few. Titles of 30 wide letters or emoji, and with markup, Hebrew or control characters. Of 25 links between random poses of Aurelia's, none took over 0.3 s.
- Double presses on Cancel, Back, Kink it up and Save, keys pressed behind a dialog, a link that comes during Delete's question, Back and Forward after Delete, deleting in one tab while playing in another, and a storage that's full or blocked.

### For the owner to decide

I saw each of these. README.md allows them or leaves them open, but they could hurt a player. The worst is first.

1. **A draft is thrown away with no question.** Make your own for Aurelia, stiffen a joint, kink her up and type a title. Then choose "Make your own" under Pip: her draft is gone for good. Closing the tab loses a draft too, since a new tab doesn't offer it. So does a reload if the browser won't save.
2. **One arrow key clears the kinks for good.** Kink Pip up, go Back, and press the down arrow and then the up arrow. The picture is as it was, but Cracks is 0. The caption does warn that changing the picture clears them.
3. **Finishing one tab's random kinks loses a closed tab's newer ones.** Deal for Pip in tab A. Deal for Aurelia in tab B, and close it. Finish Pip's in A, and open a new tab: it shows Chin Up, and Aurelia's unfinished deal is gone. README.md says that a new tab opens with "the latest", which is true only if that means the last played, and not the last dealt.
4. **Stiffen stops at the start's bend, which the ticket doesn't ask for.** For Pip, keep the first picture, crack Tail, go Back and stiffen Belly three times. Its limit stays at 2, "since your kinks leave it at +2". The ticket's rule gives 1, as the picture has Belly at 0.
5. **In a draft, a joint's second crack can be refused.** Pose Pip at −2, −1, 0, and crack Neck, Belly, Tail. Go Back, stiffen Belly to 2, and go on. Undo, which cracks Tail again, is refused, though SPEC.md says that cracking twice restores the pose. Loosening Belly allows it again.
6. **Par can show "none" when there's a way, with advice that doesn't help.** For Aurelia, keep the first picture, and crack Right wrist, Nape, Left elbow, Right elbow, Left wrist, Lower prong, Upper prong, Hips, Chest, Fork, Tail, Right elbow, Upper prong, Left elbow, Fork, Right wrist. Par is "over 14". Stiffen Lower prong to 2: par is "none", and the page says "Loosen a joint". There's still a way of 16, and loosening can't make it fit to save.
7. **Making a stretch again doesn't mend its title.** Save one as "Tpyo", and make the same one as "Typo". It opens as "Tpyo", with no word of why. The only cure is Delete, which takes its stars.
8. **If the browser won't save, the notice of that covers controls until it's dismissed.** Finish Chin Up with a full storage. "Your changes couldn't be saved on this device" lies over most of Next at 1280 by 800, and over Undo, Restart and Hint at 360 by 640.
