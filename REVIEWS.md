# Reviews

## 2027-01-08, at 3548b6c

I found one bug, which is small. Places are in the sheet's units, and each case begins in a fresh browser.

### What I tried

I used the built page in Chromium, by mouse, keys and an emulated phone, and in both themes: odd hex values and odd codes, both exports, two tabs, full storage, damaged links, keys in the middle of a drag, and codes of 40 crossings. The DT codes of all the prime knots up to 7 crossings got the right names.

Through 1,650 random edits, Undos, freehand loops and reloads, I checked the determinant, three-colorability and writhe against sums of my own, along with the list, its dots and the warnings. In tests that I didn't commit, 29,000 random edits never changed the Jones polynomial without a reported cut, and each result came back from its link. All of 4,000 sums of knots and kinks with 12 crossings were drawn. I didn't try TeX, another browser or a screen reader.

### Bug

**1. Ctrl+Z in the box for a code takes back a chosen color, and the old one is saved over it.**

- **Input:** Open Cinquefoil and flip crossing 1. Enter `#7B3294`, `#008837` and `#E66101` in the three fields, each typed just so over the old value, with Enter after it. Click "From a code", which puts the cursor in its empty box. Press Ctrl+Z once, click the page's title, and reload.
- **Right answer:** The colors are still those three, whether or not the flip is undone. README.md and the ticket say that a choice "isn't an edit, so it adds no Undo step", and that it outlasts a reload. Nothing was done in a color's field.
- **What it did:** The focus jumped to the third field, which went back to `#DFA012`, and the click made that take effect. There was no message, and the flip stayed. After the reload the third color is `#DFA012`, in its field, the SVG and the TikZ. Three presses lose all three colors. So does holding the keys down, or pressing them too often to take back a code that was typed. On the paper, Ctrl+Z leaves the colors alone.

### For the owner to decide

These could hurt someone, but may be what you want.

1. **A reload while there's no code forgets the last answer.** On the trefoil, drag (450, 250) to (450, 72), flip crossing 2, reload, and drag the point back. Three-colorable was Yes and is now No, with no message. Without the reload, it warns.
2. **"It's still the same knot" speaks only of the last drag.** On Figure-eight, drag (178, 400) to (440, 480), where there's no code. Flip crossing 1, and drag the point back. The line says "Reidemeister move II. It's still the same knot", though the last name shown was Figure-eight and it's now Unknot.
3. **Two tabs push out the earlier drawings.** With one drawing in each, six drags in each tab, by turns, filled the list with their steps and pushed out the drawing that had been kept before.
4. **Opening the tenth earlier drawing takes it off the list,** if the one that it replaces is kept. After an edit and a reload, it's gone for good. README.md says both that the eleventh pushes out the oldest, and that an earlier drawing stays in the list when it's opened or edited.
5. **While storage is full, a replaced drawing is lost without a word.** Fill it, open Cinquefoil, flip a crossing, open Unknot and reload. Colors that can't be saved do get a message.
6. **A color can hide an arc, or look like another.** In the dark theme, `#211F1C` for the first makes a third of the trefoil vanish. `#F3CB56` for the second looks just like the third, though their fields are far apart. Both are accepted.
7. **By DT code, a square knot and a granny knot match.** `DT[-4, -6, -2, 10, 12, 8]` is the Square knot's own code, and Draw it gives a granny knot. Compare says "Matches" for both, and warns only of mirror images, which they aren't. Draw it does mention the parts of a sum.
8. **The lower strand can touch the upper one on both sides,** where README.md says one. It did at 2 crossings in 136,000 random drawings with a code. One is crossing 2 of `#93~63.276_376.77_231.313_361.24_417.26_118.137_220.56_151.289_166.161~-1_2_3_4_5_-6_7_8_-9_10_11`, where it's just two dots.

## 2027-01-08, at 57bcc83

The code is the same as in the review above, so I looked where that didn't, and I don't repeat its findings. I found three bugs. The first freezes the page, and the other two are small. Places are in the sheet's units, and each case begins in a fresh browser.

### What I tried

I used the released page in Chromium. I tried held keys, edits that change nothing, shortcuts in menus and dialogs, links pasted into an open tab, Back and Forward, huge numbers in links and codes, refused storage, damaged saved colors, a search that's restarted or whose files don't load, two fingers, and seven window sizes.

All 72 freehand tracings of six known curves got the right number of crossings. In 168 drawings, the whole Jones polynomial agreed with a state sum of my own. All of 48 random Gauss codes with 8 to 40 crossings were drawn exactly, and matched their own DT and PD codes. Their SVG files were well formed, and no number was clipped or lay on another or on the arrow. I didn't try TeX, another browser or a screen reader.

### Bugs

**1. Holding I on the trefoil for under three seconds freezes the page for minutes.**

- **Input:** Click the point at (284, 596). Hold I, "Add a point after this one", for 2.5 seconds. I sent that as one press and, after half a second, 59 repeats at 30 a second.
- **Right answer:** The page adds the points or refuses some, and answers within seconds. The trefoil has 3 crossings, and 69 points is under the limit of 80. README.md's Limits warn of slowness only with hundreds of crossings, and nobody drew any here. It also says that "a held key is one edit".
- **What it did:** The page was frozen for 6 minutes 20 seconds, on a four-core machine, and one repeat alone took 69 seconds. Held for 3 seconds, it was still busy after 11 minutes. The points pile up at (169, 397). From the eleventh, the page finds crossings there that are too small to see, and withholds the code. It ended with 321 crossings. Each repeat is a step of its own for Undo.
- **A reload doesn't get the drawing back.** The address and the saved drawing have the pile, and Earlier drawings has nothing from before it. When I opened that address again, deleting just one of the piled points, Point 30, froze the page for 4 minutes 48 seconds.

**2. A good link is called damaged, if a damaged one came before it in that tab.**

- **Input:** Open the page at `#34~250.430_650.230_650.430`, a link that's cut short. Then paste the whole link into the same tab: `#34~250.430_650.230_650.430_250.230~-1`.
- **Right answer:** The link's drawing opens, and the page no longer says that it's the wrong one. Asking for the link again is the natural thing to do after that message.
- **What it did:** The right drawing opened, with the code `U1- O1-`. But the red message "That link is damaged, so this isn't the drawing that was in it" stayed beside it, and was still there 20 seconds later. A collaborator would take the right figure for a wrong one.

**3. After a drag, a Renumber that changes nothing throws away Redo.**

- **Input:** On the trefoil, drag (450, 250) to (450, 230). Flip crossings 1 and 2, and Undo twice. The numbers are in travel order. Choose Edit, "Renumber in travel order".
- **Right answer:** Nothing changes, so Redo still brings back the two flips, and there's no new step to undo. That's what the page does if the drag is left out.
- **What it did:** The code and the address stayed the same, but Redo was disabled and the two flips were lost. The next Undo changed nothing.

### For the owner to decide

1. **The warning can be out of sight.** In a window of 960 by 700, click a crossing of the trefoil. The warning is below the window's edge, and so is "Three-colorable", so the only sign is that the rope turns dark. On a phone of 390 by 664, open Endless knot, scroll to the list, and flip 6 and then 7 there. The warning comes above the screen's top, and the second flip clears it unseen.
2. **A drawing that's open in two tabs may not be kept.** Open Carrick mat and flip crossing 1. Open that address in a second tab, and flip crossing 2 there. In the first tab, open Unknot. Earlier drawings has only the second tab's version, so the one that Unknot replaced is left to Undo, until a reload. README.md keeps only "the saved drawing", but its table says that a drawing that another replaces can be opened again.
3. **With the system's high-contrast colors,** as Chromium emulates them, the list's dots, the disc beside "Yes" and the samples above the three fields all vanish. The rope keeps its colors.
