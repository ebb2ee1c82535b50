# Reviews

## 2027-01-08, at 33c4d78

I read the rules, the state and the views, and drove the served page in Chromium by mouse, keyboard and emulated touch, from 320 to 1920 pixels wide. I tried double presses, odd names, damaged and repeated links, renaming and removing in two tabs, blocked storage, damaged saves and a killed browser.

I found no wrong score. Thirty random logs, half with two slugs, scored just as a separate brute-force search did. Two slugs on a chain of 99 strands took about half a second. Logs 1 to 600 all have a lit elder, and can start a draft.

Pores are numbered from 0 at the top left of the lying log, 15 to a row. "Tiny" is a blank draft with that name, food at 64 and a mushroom at 65. "The triangle" is the drag 64, 49, 65, 64.

### Bugs, worst first

**1. A double click on "Make a log" paints the draft, and loses its best try for good.**

- Input: at 1200 by 800, make Tiny, press "Try it", and score 124 with the triangle. Clear the log and reload. Press "Choose a log", and double-click the middle of "Make a log", with the clicks about 130 ms apart.
- Right answer: the draft opens as it was left, with "Finish now, and your best try sets par at 124.", as it does after one click. The player aimed at a button and made no edit, and only an edit forgets the best try.
- What it did: pore 2 became soft wood, the best try was forgotten, and "Finish" was disabled, all without a word. Undo brings the wood back, but "Back to my best" still says "none yet", and the triangle is nowhere in the save.
- It also happens at 1440 by 900 and 1920 by 1000, and with a double tap at 320 by 640, 844 by 390 and 1024 by 768. It didn't at 390 by 800.
- A milder case: a double click on log 7's card pins a thread where the card was, so the next tap grows a thread from there.

**2. One wrong letter in the save can lose every made log, and the page doesn't say so.**

- Input: have a made log. In the browser's storage, change `"made":` to `"mbde":` in "progress", reload, and grow a strand. I made this damage by hand, and know of no way for play to cause it.
- Right answer: README.md says that if the save is damaged, the line above the log says so, and the save is set aside under "progress.unread".
- What it did: First Light opened with its usual advice, and the made log was gone from the page. Nothing was put under "progress.unread", though a key "progress.replaced" appeared. Changing `"points":124` to `"pointz":124` likewise lost that log's best, with no sentence.

**3. Undo stops after 200 steps.**

- Input: in First Light, drag from 0 to 1 and clear the log. Then grow and prune the strand from 64 to 49, 101 times each, and press Undo until it's disabled.
- Right answer: 204 steps, one of which brings back the strand from 0 to 1. README.md says "Undo lasts until you leave the log or reload", and gives no limit.
- What it did: Undo was disabled after 200, and that strand never came back. If the limit is wanted, only README.md is wrong.

### For the owner to decide

README.md names or allows each of these. I saw them all, and each could hurt a player.

- **Links that are opened together lose logs.** README.md says that one of two saves within a few milliseconds may be lost, but opening several links at once is enough. With two or four different links opened at the same moment in new tabs, logs were lost in 10 runs of 10, and up to three of the four. Two links lost one in 4 runs of 5 when 30 ms apart, 2 of 5 at 60 ms, and none at 120 ms. The losing tab shows First Light with no sentence, and its link has already left the address.
- **A save that's cut off loses every made log.** With just its last `}` missing, "Made logs" was empty, though the log was whole in the text. The page says that progress was lost, but a made log may be the only copy.
- **"Start from this log" replaces the draft without asking.** After a reload there's no Undo, so the earlier design is gone, and so is its best try.
- **A killed browser loses a log that was just finished.** Killed at once after "Finish", it came back with no made log.
- **Growth that's refused is easy to miss.** Type 100 and click "Try it": the try starts with the old 30, and no sentence about the limit is left on show.
- **A name can be invisible.** One that's only U+3164 or U+200E is taken, since those aren't spaces.

## 2027-01-08, at dd53013

This is a second look at the same code, so all of the above is still open. I drove the release build in Chromium, by mouse, keyboard and emulated touch, where the first review didn't go. Pores, "Tiny" and "the triangle" are as above, and "the diamond" is the drag 64, 49, 50, 65, 64.

These held up:

- Saves from three earlier versions of the page, and an old version's tab left open beside a new one.
- Back and Forward, a frozen tab, odd addresses, and 600 forged links with sound checksums.
- Shortcuts behind dialogs, double presses on "Release the slug", "Skip" and "Keep growing", odd numbers for growth, and names with a byte order mark, a NUL or half an emoji.
- A save with 300 made logs and 500 wild ones, in which the forest floor took 2.5 seconds to open. Wild logs 601 to 2,000 all have a lit elder.

### Bugs, worst first

**1. After one failed save, a tab can stop saving for good, though there's room again.**

- Input: fill the site's storage, as another page on the same site could. I did it by hand, under another key. Grow a strand, and dismiss "Your changes couldn't be saved on this device." Empty that key. Grow a strand in a second tab, and close it. Back in the first, finish Tiny with the diamond, score 124 with the triangle, and reload.
- Right answer: Tiny opens, with 124 points, as it does if the second tab is left out. README.md says "Tabs share one save", and that a move goes on from the latest that any tab saved. At the least, the page should say that it still isn't saving.
- What it did: it played as usual, with no notice or sentence. After the reload, First Light opened, "Made logs" was empty and the draft was blank. Nothing that the first tab did had been saved or set aside. It happened in 3 runs of 3.

**2. The log disappears when the browser's graphics are reset.**

- Input: open The Narrows in a Chromium that draws canvases on the GPU, and restart its GPU process, as a driver's reset would. I used DevTools' `Browser.crashGpuProcess`, with SwiftShader for the GPU. The browser restores both canvases by itself.
- Right answer: the log is drawn again. It can't be played without seeing its wood and knots.
- What it did: the food, mushrooms and threads came back on a bare background, with no bark, wood, pores or knots. A drag from 64 to 68 stopped at nothing to be seen, and said "Nothing grows through a knot." Moves didn't bring the log back, nor did choosing it again. Resizing the window did.

**3. "Remove" and "Rename" can act on a log that you weren't asked about.**

- Input: open Tiny's link, and rename it "Acorn". Press its button to remove it, and leave "Remove “Acorn”?" on show. In a second tab, remove Acorn, open Tiny's old link, and score 124 with the triangle. Then press "Remove" in the first tab.
- Right answer: Tiny stays, with its 124 points. Acorn is gone already, and README.md says that a link from before a renaming "is now a different log".
- What it did: Tiny and its points were removed in both tabs, though the question still named Acorn.
- With Acorn's "Rename" dialog left open in place of the question, saving "Oak" renamed Tiny to Oak. README.md says that the page should say that the log is gone.

**4. By touch, growth that's typed in the maker counts after the strokes that follow it.**

- Input: at 390 by 800, in the draft Tiny, choose "Soft". Type 46 for growth, with no Enter, tap pore 3, and tap Undo.
- Right answer: pore 3 is firm again, and growth stays 46. The paint was the last edit, and with a mouse it's the first to be undone.
- What it did: growth went back to 30, and pore 3 stayed soft.
- Also, type 47, drag two strokes, and reload. The strokes were kept, but growth was 30, though the field had shown 47 all along.

### For the owner to decide

- **A failed save is told only once.** After "Dismiss", the next move wasn't saved either while the storage stayed full, and nothing said so.
- **The log is too small to play in a small, wide window.** At 320 by 256, which is 1280 by 1024 zoomed to 400%, it's 33 by 58 pixels, and the panel covers part of the legend. At 427 by 240 it's 91 by 160. Phones on their side, from 568 by 320, are fine.
- **A tap on the elder's way can prune your own network.** With "Prune" still chosen, it ends the verdict and cuts whichever strand of yours is hidden there.
- **"Copy link" passes on the address's query.** After arriving by `?fbclid=…`, the copied link has that too.
