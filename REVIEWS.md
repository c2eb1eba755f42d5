# Reviews

## 2027-01-08, at 3548b6c

I found one bug, which is small. Places are in the sheet's units, and each case begins in a fresh browser.

### What I tried

I used the built page in Chromium, by mouse, keys and an emulated phone, and in both themes: odd hex values and odd codes, both exports, two tabs, full storage, damaged links, keys in the middle of a drag, and codes of 40 crossings. The DT codes of all the prime knots up to 7 crossings got the right names.

Through 1,650 random edits, Undos, freehand loops and reloads, I checked the determinant, three-colorability and writhe against sums of my own, along with the list, its dots and the warnings. In tests that I didn't commit, 29,000 random edits never changed the Jones polynomial without a reported cut, and each result came back from its link. All of 4,000 sums of knots and kinks with 12 crossings were drawn. I didn't try TeX, another browser or a screen reader.

### Bug

**1. Ctrl+Z in the box for a code takes back a chosen color, and the old one is saved over it.**

- **Input:** Open Cinquefoil and flip crossing 1. Enter `#7B3294`, `#008837` and `#E66101` in the three fields, each typed just so over the old value, with Enter after it. Click "From a code", which puts the cursor in its empty box. Press Ctrl+Z once, click the page's title, and reload.
- **Right answer:** The colors are still those three, whether or not the flip is undone. README.md and the ticket say that a choice "isn't an edit, so it adds no Undo step", and that it outlasts a reload. Nothing was done in a color's field.
- **What it did:** The focus jumped to the third field, which went back to `#DFA012`, and the click made that take effect. There was no message, and the flip stayed. After the reload the third color is `#DFA012`, in its field, the SVG and the TikZ. Three presses lose all three colors. So does holding the keys down, or pressing them too often to take back a code that was typed. On the paper, Ctrl+Z leaves the colors alone.

### For the owner to decide

These could hurt someone, but may be what you want.

1. **A reload while there's no code forgets the last answer.** On the trefoil, drag (450, 250) to (450, 72), flip crossing 2, reload, and drag the point back. Three-colorable was Yes and is now No, with no message. Without the reload, it warns.
2. **"It's still the same knot" speaks only of the last drag.** On Figure-eight, drag (178, 400) to (440, 480), where there's no code. Flip crossing 1, and drag the point back. The line says "Reidemeister move II. It's still the same knot", though the last name shown was Figure-eight and it's now Unknot.
3. **Two tabs push out the earlier drawings.** With one drawing in each, six drags in each tab, by turns, filled the list with their steps and pushed out the drawing that had been kept before.
4. **Opening the tenth earlier drawing takes it off the list,** if the one that it replaces is kept. After an edit and a reload, it's gone for good. README.md says both that the eleventh pushes out the oldest, and that an earlier drawing stays in the list when it's opened or edited.
5. **While storage is full, a replaced drawing is lost without a word.** Fill it, open Cinquefoil, flip a crossing, open Unknot and reload. Colors that can't be saved do get a message.
6. **A color can hide an arc, or look like another.** In the dark theme, `#211F1C` for the first makes a third of the trefoil vanish. `#F3CB56` for the second looks just like the third, though their fields are far apart. Both are accepted.
7. **By DT code, a square knot and a granny knot match.** `DT[-4, -6, -2, 10, 12, 8]` is the Square knot's own code, and Draw it gives a granny knot. Compare says "Matches" for both, and warns only of mirror images, which they aren't. Draw it does mention the parts of a sum.
8. **The lower strand can touch the upper one on both sides,** where README.md says one. It did at 2 crossings in 136,000 random drawings with a code. One is crossing 2 of `#93~63.276_376.77_231.313_361.24_417.26_118.137_220.56_151.289_166.161~-1_2_3_4_5_-6_7_8_-9_10_11`, where it's just two dots.
