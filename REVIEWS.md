# Reviews

## 2027-01-08, of f176390

One bug was found. It's in what the page says, and no land, bird or dollar was wrong. A patch is
(column, row), counted from 0 at the top left, and the herd is matched unless it says otherwise.

### Bug: the count says there's no tall grass near a hill that has plenty

**Input.** On the first ranch, light a big burn at (6, 7), run the year, and read Meadowlark Rise's
tab at the count. All 13 of the ranch's birds are there.

**What it did.** It says, "This morning, there's short grass to dance on, but no tall grass near
enough to nest in." That's false. The birds dance at (8, 6), and touching it are (7, 5), (8, 5) and
(9, 6), each of which the map describes as "Tall grass, 30 inches".

**The right answer** is that the tall grass is near enough, but is all beside cedars. Clearing (9, 7)
alone takes the hill's card from 0 nest sites to 4. SPEC.md has the count show whether the three
habitats are close enough together, and this one sends the player to rest grass that's already as
tall as it gets. It isn't rare: in 500 random six-year games on the model, burning three hills a
year, 481 of the 543 hills that met this finding had tall grass within two patches.

**The advice gives the same wrong reason.** Run big burns at (1, 3), (7, 5) and (2, 6), and then at
(2, 7), (7, 7) and (9, 2). In year 3, plan (8, 6), (3, 2) and (2, 5). The advice is that Meadowlark
Rise's hens will have nowhere to nest, so "Spare some grass within two patches of where they'll
dance." The plan already spares (7, 4) and (10, 6), which are 22 and 30 inches tall next spring, and
two patches from the short grass at (8, 6). Both are beside cedars, which it doesn't mention.

### For the owner to decide

1. **Is it all right that a rollback changes saved games for good?** README.md names this gap. Plan
   big burns at (2, 4), (7, 6) and (7, 0), clear (8, 3) and (9, 4), and run the year, for $65,500.
   Serve the page of 17f2804, reload and move the herd's slider. The ranch has $64,500 from then on,
   even once today's page is back, and there's no notice. With a blind in that plan too, the year is
   dropped, with a notice. README.md warns instead of an old tab that was left open. That tab showed
   the same wrong figures, but said that it couldn't save, and left the save alone.
2. **Should a blind be suggested in year 8?** README.md's advice has "A blind would pay", but none is
   suggested after year 7. In the tests' `good_game` without its first blind, year 8's advice passes
   over Bluestem Knob's 19 birds to suggest a stand. A blind there ends the game $2,200 richer.
3. **Should a blind be suggested that the ranch can't pay for?** Plan the three burns of item 1, set
   240 steers by hand, and clear (8, 3), (9, 4), (6, 5), (9, 7) and (0, 8). The advice is to build a
   blind, and doing so gets the plan refused. A stand is never suggested if it would be refused.

### What was tried

All of it was on the built page in Chromium. The program wasn't changed, and the gate wasn't run.

- **The rules, proved ones too.** 40 random games of 316 years in all were played by mouse and keys,
  with Undo, reloads and years taken back. After each move, the money, herd, cards, advice and a
  patch's caption were compared with a model written apart in Python, as was each count. None
  differed.
- **Saves.** Twelve odd or damaged saves, a draft of 4,950 jobs, ten years at the old price, full and
  blocked storage, two tabs, and a notice under a flood of other notices.
- **Doing things twice.** Double clicks on the buttons that run, end or take back a year, a held
  Enter, shortcuts behind dialogs, and a phone in both directions.
- **Seen, but not counted as bugs.** A refused plan shows no warning of debt, but can't be run. A
  year that was edited to pay twice for a blind can come back with a larger herd when it's taken
  back. A blind half hides the nearer of two nests at (1, 5), in year 6 of `good_game`. An open "Give
  up this ranch?" erases a ranch that another tab has begun meanwhile, if it's answered yes.
