# Reviews

## 2027-01-08, of f176390

One bug was found. It's in what the page says, and no land, bird or dollar was wrong. A patch is
(column, row), counted from 0 at the top left, and the herd is matched unless it says otherwise.

### Bug: the count says there's no tall grass near a hill that has plenty

**Input.** On the first ranch, light a big burn at (6, 7), run the year, and read Meadowlark Rise's
tab at the count. All 13 of the ranch's birds are there.

**What it did.** It says, "This morning, there's short grass to dance on, but no tall grass near
enough to nest in." That's false. The birds dance at (8, 6), and touching it are (7, 5), (8, 5) and
(9, 6), each of which the map describes as "Tall grass, 30 inches".

**The right answer** is that the tall grass is near enough, but is all beside cedars. Clearing (9, 7)
alone takes the hill's card from 0 nest sites to 4. SPEC.md has the count show whether the three
habitats are close enough together, and this one sends the player to rest grass that's already as
tall as it gets. It isn't rare: in 500 random six-year games on the model, burning three hills a
year, 481 of the 543 hills that met this finding had tall grass within two patches.

**The advice gives the same wrong reason.** Run big burns at (1, 3), (7, 5) and (2, 6), and then at
(2, 7), (7, 7) and (9, 2). In year 3, plan (8, 6), (3, 2) and (2, 5). The advice is that Meadowlark
Rise's hens will have nowhere to nest, so "Spare some grass within two patches of where they'll
dance." The plan already spares (7, 4) and (10, 6), which are 22 and 30 inches tall next spring, and
two patches from the short grass at (8, 6). Both are beside cedars, which it doesn't mention.

### For the owner to decide

1. **Is it all right that a rollback changes saved games for good?** README.md names this gap. Plan
   big burns at (2, 4), (7, 6) and (7, 0), clear (8, 3) and (9, 4), and run the year, for $65,500.
   Serve the page of 17f2804, reload and move the herd's slider. The ranch has $64,500 from then on,
   even once today's page is back, and there's no notice. With a blind in that plan too, the year is
   dropped, with a notice. README.md warns instead of an old tab that was left open. That tab showed
   the same wrong figures, but said that it couldn't save, and left the save alone.
2. **Should a blind be suggested in year 8?** README.md's advice has "A blind would pay", but none is
   suggested after year 7. In the tests' `good_game` without its first blind, year 8's advice passes
   over Bluestem Knob's 19 birds to suggest a stand. A blind there ends the game $2,200 richer.
3. **Should a blind be suggested that the ranch can't pay for?** Plan the three burns of item 1, set
   240 steers by hand, and clear (8, 3), (9, 4), (6, 5), (9, 7) and (0, 8). The advice is to build a
   blind, and doing so gets the plan refused. A stand is never suggested if it would be refused.

### What was tried

All of it was on the built page in Chromium. The program wasn't changed, and the gate wasn't run.

- **The rules, proved ones too.** 40 random games of 316 years in all were played by mouse and keys,
  with Undo, reloads and years taken back. After each move, the money, herd, cards, advice and a
  patch's caption were compared with a model written apart in Python, as was each count. None
  differed.
- **Saves.** Twelve odd or damaged saves, a draft of 4,950 jobs, ten years at the old price, full and
  blocked storage, two tabs, and a notice under a flood of other notices.
- **Doing things twice.** Double clicks on the buttons that run, end or take back a year, a held
  Enter, shortcuts behind dialogs, and a phone in both directions.
- **Seen, but not counted as bugs.** A refused plan shows no warning of debt, but can't be run. A
  year that was edited to pay twice for a blind can come back with a larger herd when it's taken
  back. A blind half hides the nearer of two nests at (1, 5), in year 6 of `good_game`. An open "Give
  up this ranch?" erases a ranch that another tab has begun meanwhile, if it's answered yes.

## 2027-01-08, of 5209400

This review looked where the one above didn't: at whether the advice helps a player who follows it,
and at the browser and the device. It found three bugs. None loses a save or miscounts a bird or a
dollar. The bug above is still there. Patches and herds are given as above.

### Bug 1: a ranch that can't afford another steer is told to "Burn more, and stock it"

**Input.** On the first ranch, run three years with no work, which leaves $24,000. In year 4, light a
big burn at (2, 4). The herd is 110, and the loss is $2,500. A herd of 120 is refused as too costly.

**What it did.** The advice is, "It takes about 150 steers on fresh burns to cover the land payment.
Burn more, and stock it." Doing so deepens the loss, and brings the same advice again:

| Big burn added | The burns feed | Herd | Loss |
|-|-|-|-|
| (7, 0) | 150 | 100 | $5,000 |
| (3, 1) | 200 | 90 | $7,500 |
| (2, 7) | 300 | 90 | $9,000 |

Running that plan leaves $15,000, where the first burn alone would have left $21,500.

**The right answer** is not to ask for more burns when it's cash that limits the herd. No second burn
can be stocked here. All 140 that can be lit were tried, and the best of them loses $4,500. So the
advice takes money from the player who's nearest to losing the ranch. In 1,500 random games on a
separate model, it was given 3,443 times, and in 249 of those cash already limited the herd.

### Bug 2: the land vanishes from the map when the browser's graphics are reset

**Input.** Open the first ranch in Chromium with accelerated canvases, and restart its GPU process,
as a driver's crash would. Here that was `--use-gl=angle --use-angle=swiftshader
--enable-unsafe-swiftshader --ignore-gpu-blocklist --enable-gpu-rasterization --enable-gpu`, and then
the DevTools command `Browser.crashGpuProcess`. No real GPU was tried.

**What it did.** The browser restores the canvas, and the sky, nests, birds and names come back. The
land doesn't: there's no grass, creek, cedar or homestead, and no notice. It was still gone after 30
seconds, a new burn, a change of rain, and a look at Next spring and back. Clicks still plan work on
patches that can't be seen. Reloading, resizing the map or running the year brings it back.

**The right answer** is that the land comes back with the rest of the picture, since a year can't be
planned without it.

### Bug 3: in high contrast, the chosen tool's name can hardly be read, and the legend has no colors

**Input.** Open the page with forced colors, as Windows' contrast themes set. Here that was DevTools'
emulation of `forced-colors: active`, both light and dark.

**What it did.** "Big burn" is white on pale peach (#fce6cf), or black on dark brown (#452a18). The
other three tools are plain to read. The swatches in the legend and on the cards disappear, though
the map keeps its colors, so "Short grass to dance on" is the key to nothing.

**The right answer** is a name that's as readable as the others, and a legend with the map's colors.

### For the owner to decide

1. **Is the "best" dancing ground the one with most chick cover, even if it raises fewer chicks?**
   README.md says that birds dance where the nesting is best, and that this is only tested. Run big
   burns at (1, 3) and (1, 7), and then at (3, 3) and (1, 5). In year 2, Bluestem Knob's 9 hens make
   3 nests round (2, 3), all with cover, and raise 12 chicks. The short grass at (1, 2) has 8 sites,
   2 with cover, which would raise 14. On the model, such a choice was made in 148 of 24,500 springs
   on a hill with hens. A change to it would alter saved games.
2. **Should a refusal on Next spring's map say that it's about this spring?** On the first ranch,
   press N and click (2, 2) with Big burn. The caption is "Medium grass, 12 inches", and the notice
   is "That won't burn. Fire needs medium or tall grass." The refusal follows README.md, but only
   Help explains it.

### What was tried

It was the released page in Chromium, and the program wasn't changed. A model in JavaScript searched
for odd advice and dancing grounds, and each case that's given here was then seen on the page.

- **These held.** The shortcuts from the slider, the checkbox, a card and the map; the order of Tab;
  the caption of all 99 patches at two sizes; dark mode; a tab that's frozen and hidden in mid-year;
  and Back to a cached page whose save has moved on. Of 18,000 years' weather, half had ordinary
  rain, in each wind.
- **Speed and sound.** A move of the slider took about 20 to 50 ms, in years 1 and 9. Running a year
  and taking it back 41 times left no elements or listeners behind. The sound was measured, and not
  heard: it didn't clip, and it stopped with the count.
- **Seen, but not counted as bugs.**
  - At 1024 by 768, tap (9, 1) and then the lower part of Next spring. The buttons jump up 14 pixels
    as the caption shrinks, and the tap is lost. Seven other sizes didn't do that.
  - The top of the yellow arrow is over another patch, so a click there misses the stand.
  - A herd set by hand comes back matched when its year is taken back, if the two were equal.
  - The advice can speak of "the hens" of a hill with one bird, which the count says had no hens.
  - It can say to burn a hill and graze it short when the plan does so, and it's saplings turning to
    trees that take the ground. Run (3, 3), (2, 6) and (8, 5), and then plan (2, 7) and (8, 7).
