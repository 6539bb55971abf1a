# Reviews

## 2027-01-08, after the inner border (7e190db)

One small bug, in a warning's words. I found no wrong size, amount or sewing step, no panic and no lost work.

### What I tried

All of it was on the built page, in Chromium.

- About 3,700 patterns, from random picks and sizes: 5 to 24 squares, both rulers, the switch on and off, and some 2,600 with an inner border. A separate model read back the unit, the plan, both cutting lists, the fabric to buy and the finishing, and followed each sewing order seam by seam. All agreed. Choosing an inner border never changed the offspring, and the warning's button always worked. No step took a second.
- Where the labels and their lines fall on 1,900 more, and the plans in two PDFs of 23 and 24 squares. No label covered another.
- Undo and Redo, Ctrl+Z in a name, double clicks, two tabs, reloads, markup and emoji in a name, seven sets of replaced fabrics at once, putting a favorite back, and old and damaged saves of the sizes.

### Bugs

1. **The warning can say that no size will do, when one does.**
   - Input: on a first visit, turn on "Exact size", choose 36 by 52 in with 108 in fabric, and pick offspring 2 (17 by 26 units). Then choose 76 by 108 in, and a smallest piece of 4 in.
   - It did: the warning says "No size here is large enough. Allow smaller pieces, or pick another layout."
   - Right answer: it shouldn't say that. At 76 by 104 in, with nothing else changed, the warning goes and the quilt can be sewn. README.md says that no smaller size is offered, but not that the page may deny there is one. The quilter gives up her layout or her smallest size for nothing.
   - It's rare. I saw it only near the largest length, with a smallest piece of 4 in or more.

### For the owner to decide

- **The inner border often isn't 1 in wide.** This is README.md's open question, and it's no corner case. With a first visit's smallest piece and fabric, some side had another width on 211 of 608 bred quilts with borders. The cutting list says so, but the Breed tab doesn't.
  - The first quilt at 70 by 74 in is lopsided. Its left is 1⅞ in of inner border, and its right is 1 in of each.
  - At 70 by 90 in with a smallest piece of 2 in, the inner border is 2 in at the sides and 3 in at the top and bottom.
- **An inner border can take the whole border.** On 56 of those 608, none of the border fabric was left on any side.
- **A square can still melt, into the inner border.** In the ticket's own case 1, the Linen square D lies along the Linen inner bottom. Nothing points that out, and Shuffle takes no notice of borders.
- **Some lines still cross things,** though I could follow those that I looked at.
  - Under "Fabric to buy", a small square's line ran across the thin strips on 7 of the 1,900, all with 108 in fabric. Its letter then stands under the strips, as if it named one. The ticket asked for less of this.
  - On the plan, a line ran behind another label, such as a square's cut size, on about one in six.
