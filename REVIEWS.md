# Reviews

## 2027-01-08, after the inner border (7e190db)

One small bug, in a warning's words. I found no wrong size, amount or sewing step, no panic and no lost work.

### What I tried

All of it was on the built page, in Chromium.

- About 3,700 patterns, from random picks and sizes: 5 to 24 squares, both rulers, the switch on and off, and some 2,600 with an inner border. A separate model read back the unit, the plan, both cutting lists, the fabric to buy and the finishing, and followed each sewing order seam by seam. All agreed. Choosing an inner border never changed the offspring, and the warning's button always worked. No step took a second.
- Where the labels and their lines fall on 1,900 more, and the plans in two PDFs of 23 and 24 squares. No label covered another.
- Undo and Redo, Ctrl+Z in a name, double clicks, two tabs, reloads, markup and emoji in a name, seven sets of replaced fabrics at once, putting a favorite back, and old and damaged saves of the sizes.

### Bugs

1. **The warning can say that no size will do, when one does.**
   - Input: on a first visit, turn on "Exact size", choose 36 by 52 in with 108 in fabric, and pick offspring 2 (17 by 26 units). Then choose 76 by 108 in, and a smallest piece of 4 in.
   - It did: the warning says "No size here is large enough. Allow smaller pieces, or pick another layout."
   - Right answer: it shouldn't say that. At 76 by 104 in, with nothing else changed, the warning goes and the quilt can be sewn. README.md says that no smaller size is offered, but not that the page may deny there is one. The quilter gives up her layout or her smallest size for nothing.
   - It's rare. I saw it only near the largest length, with a smallest piece of 4 in or more.

### For the owner to decide

- **The inner border often isn't 1 in wide.** This is README.md's open question, and it's no corner case. With a first visit's smallest piece and fabric, some side had another width on 211 of 608 bred quilts with borders. The cutting list says so, but the Breed tab doesn't.
  - The first quilt at 70 by 74 in is lopsided. Its left is 1⅞ in of inner border, and its right is 1 in of each.
  - At 70 by 90 in with a smallest piece of 2 in, the inner border is 2 in at the sides and 3 in at the top and bottom.
- **An inner border can take the whole border.** On 56 of those 608, none of the border fabric was left on any side.
- **A square can still melt, into the inner border.** In the ticket's own case 1, the Linen square D lies along the Linen inner bottom. Nothing points that out, and Shuffle takes no notice of borders.
- **Some lines still cross things,** though I could follow those that I looked at.
  - Under "Fabric to buy", a small square's line ran across the thin strips on 7 of the 1,900, all with 108 in fabric. Its letter then stands under the strips, as if it named one. The ticket asked for less of this.
  - On the plan, a line ran behind another label, such as a square's cut size, on about one in six.

## 2027-01-08, a second look (41cb905)

One bug, in patterns that are printed in landscape. I found no wrong size, no panic and no lost work. The program hasn't changed, so the bug above is still there.

### What I tried

I looked where the last review didn't, on the built page in Chromium.

- Whole PDFs on A4 and Letter, both ways up, with long fabric names, and with 24 squares and 24 border parts in dark mode. For the ticket's case 1, the plan and the corner measure true to 0.01 mm in the PDF itself.
- 800 picks of 5 to 24 squares. A separate model read back the Circuit tab's bars, sums and voltages, each offspring's "All different", and that no neighbors matched after breeding or a shuffle. On 100 more, painted to match, the offspring kept their fabrics. All agreed.
- The wishes, "Six more", and very tight sizes. The cutting lists, sorted while the sizes and the quilt changed, on about 150 patterns.
- Painting by mouse, Undo and Redo by keyboard, Enter held down on a heart, and phones from 320 to 430 px wide.
- Full or blocked storage, which the page reports, and going Back after another tab has saved. With 300 favorites, the slowest step that I timed took 2½ seconds.

### Bugs

1. **Printed in landscape, a long fabric's warning lands on another fabric, or its diagram is printed over.**
   - Input: on a first visit, set "Longest side, at most" to 108 in. On the Fabrics tab, paint the 15 and the 14 with Madder #1. Print in landscape, at 100% with the default margins.
   - It did, on Letter: Madder #1 says 4⅜ yd, with no warning on its page. "Needs wide fabric, of at least 59 in." is on the next page, right above the name Linen #4.
   - It did, on A4: Madder's diagram is a page after its name, and Linen's is printed over it, hiding A and I. The warning is a page later again, above "Sewing order".
   - Right answer: the warning stays with Madder, and no diagram covers another, as in portrait on both papers. README.md says that a need for wider fabric is pointed out. Going by this printout, the quilter buys 40 in Madder, from which A, B and C can't be cut.
   - The ticket's case 1 shows it too, on Letter in landscape. Midnight's "41⅜ in for squares, and 120¾ in for borders." stands right above Spruce #5.

### For the owner to decide

- **"Hunt for all different" often finds nothing, and doesn't say so.** README.md allows that, but the switch then seems broken. From a first visit I made six random picks, turned it on, and tried ten litters by "Six more" and ten by picking the first offspring. None was all different in 4 runs of 10, in 6 of 10 with "Exact size" on, and in all 10 where the six picks were made with "More".
- **There's no button to start again.** After a reload clears Undo, a quilter who didn't keep the first quilt has to breed her way back to it, or clear the site's data and lose her favorites.
- **On a phone, an inner border pushes the strips' cut sizes out of view.** In the ticket's case 1, IL1's "1½ × 34½ in" shows as "1½ × 3" at 375 px, and loses most of its last fraction at 390 px. The table does scroll sideways. With no inner border, the first quilt's sizes at 70 by 90 in fit at 390 px.
