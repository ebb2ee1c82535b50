# Reviews

## 2027-01-08, at 33c4d78

I read the rules, the state and the views, and drove the served page in Chromium by mouse, keyboard and emulated touch, from 320 to 1920 pixels wide. I tried double presses, odd names, damaged and repeated links, renaming and removing in two tabs, blocked storage, damaged saves and a killed browser.

I found no wrong score. Thirty random logs, half with two slugs, scored just as a separate brute-force search did. Two slugs on a chain of 99 strands took about half a second. Logs 1 to 600 all have a lit elder, and can start a draft.

Pores are numbered from 0 at the top left of the lying log, 15 to a row. "Tiny" is a blank draft with that name, food at 64 and a mushroom at 65. "The triangle" is the drag 64, 49, 65, 64.

### Bugs, worst first

**1. A double click on "Make a log" paints the draft, and loses its best try for good.**

- Input: at 1200 by 800, make Tiny, press "Try it", and score 124 with the triangle. Clear the log and reload. Press "Choose a log", and double-click the middle of "Make a log", with the clicks about 130 ms apart.
- Right answer: the draft opens as it was left, with "Finish now, and your best try sets par at 124.", as it does after one click. The player aimed at a button and made no edit, and only an edit forgets the best try.
- What it did: pore 2 became soft wood, the best try was forgotten, and "Finish" was disabled, all without a word. Undo brings the wood back, but "Back to my best" still says "none yet", and the triangle is nowhere in the save.
- It also happens at 1440 by 900 and 1920 by 1000, and with a double tap at 320 by 640, 844 by 390 and 1024 by 768. It didn't at 390 by 800.
- A milder case: a double click on log 7's card pins a thread where the card was, so the next tap grows a thread from there.

**2. One wrong letter in the save can lose every made log, and the page doesn't say so.**

- Input: have a made log. In the browser's storage, change `"made":` to `"mbde":` in "progress", reload, and grow a strand. I made this damage by hand, and know of no way for play to cause it.
- Right answer: README.md says that if the save is damaged, the line above the log says so, and the save is set aside under "progress.unread".
- What it did: First Light opened with its usual advice, and the made log was gone from the page. Nothing was put under "progress.unread", though a key "progress.replaced" appeared. Changing `"points":124` to `"pointz":124` likewise lost that log's best, with no sentence.

**3. Undo stops after 200 steps.**

- Input: in First Light, drag from 0 to 1 and clear the log. Then grow and prune the strand from 64 to 49, 101 times each, and press Undo until it's disabled.
- Right answer: 204 steps, one of which brings back the strand from 0 to 1. README.md says "Undo lasts until you leave the log or reload", and gives no limit.
- What it did: Undo was disabled after 200, and that strand never came back. If the limit is wanted, only README.md is wrong.

### For the owner to decide

README.md names or allows each of these. I saw them all, and each could hurt a player.

- **Links that are opened together lose logs.** README.md says that one of two saves within a few milliseconds may be lost, but opening several links at once is enough. With two or four different links opened at the same moment in new tabs, logs were lost in 10 runs of 10, and up to three of the four. Two links lost one in 4 runs of 5 when 30 ms apart, 2 of 5 at 60 ms, and none at 120 ms. The losing tab shows First Light with no sentence, and its link has already left the address.
- **A save that's cut off loses every made log.** With just its last `}` missing, "Made logs" was empty, though the log was whole in the text. The page says that progress was lost, but a made log may be the only copy.
- **"Start from this log" replaces the draft without asking.** After a reload there's no Undo, so the earlier design is gone, and so is its best try.
- **A killed browser loses a log that was just finished.** Killed at once after "Finish", it came back with no made log.
- **Growth that's refused is easy to miss.** Type 100 and click "Try it": the try starts with the old 30, and no sentence about the limit is left on show.
- **A name can be invisible.** One that's only U+3164 or U+200E is taken, since those aren't spaces.
