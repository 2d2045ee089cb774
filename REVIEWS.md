# Reviews

## 2027-01-09, after Pause (c67bde4)

I read the rules, the page and their claims, and used the built site in Chromium with a software GPU. Corners below are (column from the leg's middle, row).

- **Pausing:** P with the focus on a dozen kinds of control and in both dialogs, cutting and mending paths, swapping layouts, and holding the tour. In about 1,450 random clicks, keys and strokes, nothing panicked, the totals always added up, and no watt or total moved during a pause.
- **The notebook:** recording twice, reloading at once, two tabs filling it to 20, deleting an entry that the other tab is renaming or deleting, odd names and their CSV lines, and storage that's blocked or cleared while in use.
- **The largest legs:** with all 871 pieces drawn, as vessels or as bypasses, the page kept up 55 frames a second or more, even with Faster, not counting the GPU's drawing. Their tests took about three seconds.
- **Window sizes** from 320 × 568 to 1920 × 1080. I had no real phone, and no other browser.

I found one bug, in the layout. I found none in the heat, the blood, the marks or what's kept.

### Bug: on a phone held sideways, the thermometers for returning blood are covered

- **Input:** open the page in a phone's window of 800 × 360 or 750 × 342, and press Pause.
- **Right answer:** every thermometer and button can be read, as on the same phone held upright. Comparing the blood going down with the blood coming up is the page's lesson, and Pause is there for copying those figures.
- **What it did:** the key ("↓ blood going down" and so on) and "Record this leg" hide the ↑ readings at rows 4 and 8, and part or nearly all of the one at row 12. The color scale lies on top of Redo, so neither's words can be read. "Paused" clips the edge of "Body 41.0°". All but the last happen without a pause too.
- **Also at** 915 × 356, 667 × 331 and an upright 320 × 568, and in part at 844 × 390. Nothing overlapped at 360 × 740 or 390 × 844.

### For the owner to decide

I saw each of these. They follow README.md or could be wanted, but each can cost a student work or mislead them.

1. **A drawing can be lost to the tour.** Draw a leg, press Tour, choose a place, and reload. The tour's leg is kept in place of the student's, and Undo is disabled. Should the student's leg stay kept until they change the vessels themselves?
2. **It can be lost to an idle tab, too.** Pause one tab before its mark comes, and make a new leg in a second. Let the first go on. Seconds later it earns its mark and writes over the newer leg, so reloading the second tab brings up the old one. Should a mark alone replace another tab's vessels?
3. **A toe on an unbroken loop can get "No blood", with advice that can't help.** In "Side by side", join (-1, row) to (0, row) at rows 11 to 15, and the leg earns its mark in chilly water. Join row 10 too, and the foot's share of the blood rounds to nothing. All three toes say "No blood", and the advice is to take the loop out close to each toe, where it already is. The rule is that any flow feeds a toe, however small. Should this flow count, or should the advice blame the joins?
4. **During a pause, a check mark can show beside "No blood".** Let "Side by side" earn its mark on the ice, erase across both vessels at row 8, pause, and Undo. The page shows the mark and "This leg works here.", while every vessel is gray and every toe says "No blood". The marks and advice go by the new vessels, and the figures by the old. Should they wait for the pause to end?
5. **Swapping layouts during a pause shows blood that comes from nowhere.** Pause "Side by side" and choose "Far apart". The foot has blood and arrows between two gray vessels, and the thermometers still read 32° down and 28° up beside them. This belongs with README.md's open question about cut paths.
6. **An eraser that starts off the leg does nothing.** A drag from a little left of the skin, straight across both vessels, erases nothing. The same drag from the edge of the leg cuts both. Should it start erasing when it reaches the leg?

I also saw the two limits on check marks that the owner has already accepted. "Side by side" with the bypass (-1, 14), (-4, 12), (-4, 0) earns the bath's mark from the ice, and pants there after the sand. The leg `slow_to_tip` in world.tests shows the bath's mark, and later pants and loses it.

## 2027-01-09, a second look (d030fbf)

I looked where the review above didn't, in the built site and by `stet eval`. It was Chromium again, with a software GPU and emulated touch, and no real phone.

- **Drawing:** 200 shaky loops round the toes, letting go outside the close-up, a right click or a second finger during a stroke, a touch that's cancelled, and mending cuts.
- **Undo and Redo:** 260 random strokes, keys, layouts, places and tours, each checked against a separate list of the legs. All matched.
- **The thermometers and Compare:** hand-drawn legs, all five places, a third tick, deleting a ticked entry, and a name of 30 wide letters on a phone.
- **The tour:** two whole laps, with and without Faster. The figures at the end of each chapter bore out its words, and memory didn't grow from lap to lap.
- **The browser:** losing the GPU, having none, going Back to the page, a frozen tab while another records, a server that's gone, Tab order, Caps Lock and high contrast.

I found one bug, in the thermometers. Nothing panicked, and no work was lost.

### Bug: a vessel that runs level across the leg can throw a thermometer and the graph off by 15 °C

- **Input:** on the ice, choose "Far apart", and erase the vein from (3, 7) up to (3, 0). Draw it again from (3, 8), straight to the left at the height of the middle thermometer's dotted line, and then up column -1 to the middle vein. The level part goes (3, 7), (2, 8), (1, 7), (0, 8), (-1, 7). Let the duck settle.
- **Right answer:** about ↓ 34°, 30° and 28° at rows 4, 8 and 12. The artery is the only vessel that's seen to go down, and it cools steadily. With the level part half a cell higher, the page reads just that, and the body and toes are the same to 0.1 °C.
- **What it did:** ↓ 34°, **17°** and 28°, with no warning. That says that the blood going down loses 17 degrees and then gains 11, on its way to the ice.
- **The same with an artery, and in the notebook.** Take the one vessel (-2, 0), (-3, 0), (-3, 7), (-2, 8), (-1, 7), (0, 8), (1, 7), (1, 13), (-1, 17), round the foot as in "Side by side" to (6, 16), and then (3, 14), (3, 0), (4, 0). On the ice, its blood coming up is 16.4, **30.0** and 14.7 °C at rows 7, 8 and 9, where row 8 should be between the other two. Drawn by mouse, it gave the same spike on the thermometer and in the graph's figures. It happens at row 12 too, and these are the figures that a student writes up.

### For the owner to decide

1. **If the network drops before the first recording, an entry says "Testing" with no reason given.** Open the page, stop the server, and press "Record this leg". The duck runs on, but 90 seconds later the entry has no results. It finishes when the server answers again. Should the page say that it's waiting for the network?
2. **A cut that's mended with the bypass tool gets advice that misleads.** In "Side by side" on the ice, erase (0, 7) to (0, 9), and draw a bypass from (0, 6) to (0, 10). The loop is unbroken, but the advice is "No blood is flowing. Drag from a red artery…". Drawing over that part with Vessel leaves it a bypass, and lays a new vessel beside it. Should the advice say that a shut bypass is in the way?
3. **A straight mend comes out crooked if it overlaps the cut ends.** Make the same cut, and drag a vessel straight down from (0, 5) to (0, 11). The pen swerves into column 1 round each end, leaves two gray stubs, and takes the vein away from the artery there. Should a stroke that runs along a vessel follow it?
4. **On a phone, a swipe on the close-up never scrolls.** At 390 × 844 the close-up fills half the screen, and the notebook is below it. A swipe up the scenery does nothing. One that starts on the foot drew 30 pieces and cleared the marks, which takes an Undo to mend. Should a swipe that starts off the leg scroll? That would clash with question 6 above.
5. **In high contrast (forced colors), the color scale is blank,** and the key's three kinds of spark are all black, though the picture keeps its colors. Should those two keep theirs too?
