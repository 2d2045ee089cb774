# Reviews

## 2027-01-09, after Pause (c67bde4)

I read the rules, the page and their claims, and used the built site in Chromium with a software GPU. Corners below are (column from the leg's middle, row).

- **Pausing:** P with the focus on a dozen kinds of control and in both dialogs, cutting and mending paths, swapping layouts, and holding the tour. In about 1,450 random clicks, keys and strokes, nothing panicked, the totals always added up, and no watt or total moved during a pause.
- **The notebook:** recording twice, reloading at once, two tabs filling it to 20, deleting an entry that the other tab is renaming or deleting, odd names and their CSV lines, and storage that's blocked or cleared while in use.
- **The largest legs:** with all 871 pieces drawn, as vessels or as bypasses, the page kept up 55 frames a second or more, even with Faster, not counting the GPU's drawing. Their tests took about three seconds.
- **Window sizes** from 320 × 568 to 1920 × 1080. I had no real phone, and no other browser.

I found one bug, in the layout. I found none in the heat, the blood, the marks or what's kept.

### Bug: on a phone held sideways, the thermometers for returning blood are covered

- **Input:** open the page in a phone's window of 800 × 360 or 750 × 342, and press Pause.
- **Right answer:** every thermometer and button can be read, as on the same phone held upright. Comparing the blood going down with the blood coming up is the page's lesson, and Pause is there for copying those figures.
- **What it did:** the key ("↓ blood going down" and so on) and "Record this leg" hide the ↑ readings at rows 4 and 8, and part or nearly all of the one at row 12. The color scale lies on top of Redo, so neither's words can be read. "Paused" clips the edge of "Body 41.0°". All but the last happen without a pause too.
- **Also at** 915 × 356, 667 × 331 and an upright 320 × 568, and in part at 844 × 390. Nothing overlapped at 360 × 740 or 390 × 844.

### For the owner to decide

I saw each of these. They follow README.md or could be wanted, but each can cost a student work or mislead them.

1. **A drawing can be lost to the tour.** Draw a leg, press Tour, choose a place, and reload. The tour's leg is kept in place of the student's, and Undo is disabled. Should the student's leg stay kept until they change the vessels themselves?
2. **It can be lost to an idle tab, too.** Pause one tab before its mark comes, and make a new leg in a second. Let the first go on. Seconds later it earns its mark and writes over the newer leg, so reloading the second tab brings up the old one. Should a mark alone replace another tab's vessels?
3. **A toe on an unbroken loop can get "No blood", with advice that can't help.** In "Side by side", join (-1, row) to (0, row) at rows 11 to 15, and the leg earns its mark in chilly water. Join row 10 too, and the foot's share of the blood rounds to nothing. All three toes say "No blood", and the advice is to take the loop out close to each toe, where it already is. The rule is that any flow feeds a toe, however small. Should this flow count, or should the advice blame the joins?
4. **During a pause, a check mark can show beside "No blood".** Let "Side by side" earn its mark on the ice, erase across both vessels at row 8, pause, and Undo. The page shows the mark and "This leg works here.", while every vessel is gray and every toe says "No blood". The marks and advice go by the new vessels, and the figures by the old. Should they wait for the pause to end?
5. **Swapping layouts during a pause shows blood that comes from nowhere.** Pause "Side by side" and choose "Far apart". The foot has blood and arrows between two gray vessels, and the thermometers still read 32° down and 28° up beside them. This belongs with README.md's open question about cut paths.
6. **An eraser that starts off the leg does nothing.** A drag from a little left of the skin, straight across both vessels, erases nothing. The same drag from the edge of the leg cuts both. Should it start erasing when it reaches the leg?

I also saw the two limits on check marks that the owner has already accepted. "Side by side" with the bypass (-1, 14), (-4, 12), (-4, 0) earns the bath's mark from the ice, and pants there after the sand. The leg `slow_to_tip` in world.tests shows the bath's mark, and later pants and loses it.
