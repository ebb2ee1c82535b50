# Foxfire and the Slug

This is a puzzle game that runs in a web page. You are a glowing fungus inside a rotten log, and you grow threads that join your mushrooms to food. A slug then bites through the worst possible strand. The aim is to keep every mushroom alight after the bite, with as little growth as you can.

There are twelve handmade logs, half of them with two slugs, and then wild ones that are generated without end. You can also make your own log, and send it to a friend as a link.

## Run it

You need Stet, and Node 22.15 or later. Run this in the project's folder, and open the address that it prints.

    stet run --watch

Stet's pages are experimental, and this one has only been tried in Chromium. It fits a phone either way up, but no window that's smaller than a phone's.

## Play a first game

The page opens on First Light. Below the log it shows that you have 30 of 30 growth left, that 0 of 3 mushrooms are glowing, and that par is 314. This is the middle of the log, where `F` is the food, an acorn, and each `M` is a mushroom. On a narrow screen the log stands upright, with the acorn at the top.

    . . a a a M a . .
     . a . . . . a . .
    . F . . . . . M .
     . b . . . . b . .
    . . b b M b b . .

1. Drag from the acorn through the pores marked `a`, to the mushroom at the far end. That's 8 steps in soft wood, so you have 22 of 30 growth left, and 2 of 3 mushrooms glow.
2. Press "Release the slug". One bite cuts both mushrooms off, and the page says "Chomp! The slug put out 2 lights, which leaves 0 of 3 glowing." You score 0.
3. Press "Keep growing", and drag from that far mushroom through the pores marked `b`, back to the acorn. You have 14 of 30 growth left, and 3 of 3 mushrooms glow.
4. Release the slug again. Each mushroom now has a second way to food, so none goes dark. You score 314, which is "3 lights × 100 + 14 growth saved". That matches par, and earns three stars.

"Next log" goes on from there, and "Choose a log" opens the forest floor, where you can pick any log or make one. If you grow a thread that you don't want, "Prune" or Undo takes it back. Your progress is kept in the browser. Press `?` for help and the keys.

## What's proved, in short

The heart of the game is proved, for every log and every network. A mushroom glows exactly when an unbroken path joins it to food, the slugs take the bites that darken the most, and a strand counts and is paid for only once. So are the score and the stars, the maker's limits on food and mushrooms, that a link's code reads back as the same log, and that a try never lowers your best.

What lies between those rules and you is only tested. That takes in reading your drags, taps and keys, drawing the page, Undo, the browser's storage, other tabs, and finding what's left in a damaged save. Nothing checks that par is the best possible score, or what the sounds are like.

## The exact rules

An item that ends in *Proved* is proved in the files that it names, which are in site/src. One that ends in *Checked* is checked as the page runs. The other rules are only tested. Three limits apply to every proof:

- **The proofs start once the page has read your input, and stop before it draws.** That each button and key calls the right rule, and that the canvas, the figures and the sentences show its answer, is only tested.
- **A rule about progress is proved for one tab's copy of the save.** Writing that to the browser and reading it back is only tested.
- **A rule holds for a step that finishes.** Growing a list of strands, and choosing and scoring the bites, are proved always to finish without an error. For other steps, that's only tested.

A log's *pores* are laid out like a honeycomb. A *strand* is one step between two pores, a *thread* is a line of strands that you draw, and the *network* is all that has grown. A *try* is one release of the slugs, a *hunt* is their visit, and the *verdict* is the result. A log's *progress* is its latest network, its best network, and its points and stars.

### Growing and pruning

- A strand can join two pores exactly when they're neighbors. It's the same whichever way it's drawn, is in the network only once, and is paid for only once. *Proved: rules/lattice.stet, rules/network.stet.*
- A strand costs 1 in soft wood, 2 in firm wood and 4 in heartwood, by the harder of its ends. *Proved: rules/level.stet.*
- Growth that's spent and growth that's left add up to the log's growth, so pruning gives growth back. A new strand is refused exactly when it touches a knot or can't be paid for, and for the right reason. *Proved: rules/network.stet.*
- Strands grow in the order that they were drawn or saved, leaving out any that's refused. Nothing else grows, and nothing that was there is lost. *Proved: rules/network.stet, rules/thread.stet, progress/records.stet.*
- Pruning takes just the chosen strands, or just those at the chosen pore. Clearing takes them all. *Proved: rules/network.stet, rules/change.stet.*
- Growing, pruning and clearing act on the network that's in the log at that moment. *Proved: play.stet.*
- You grow a thread by dragging, or by tapping its two ends. On a keyboard, the arrow keys move over the log and Space taps.
- The shears cut a strand when they pass within a third of a step of its middle. From the keyboard, they cut all the strands at a pore.
- Undo keeps the last 200 steps, in a log or in the maker, until you leave it or reload.

### The slugs and the score

- A mushroom glows exactly when a path of unbitten strands joins it to food. *Proved: rules/glow.stet.*
- No bite leaves fewer lights than the slug's. Two slugs plan together, so no one or two bites leave fewer than theirs, even if neither of theirs would do any harm alone. Each slug bites a different strand of the network, if there are enough, even when that does no harm. *Proved: rules/slug.stet.*
- Among bites that are equally bad, slugs take those that are easiest to see.
- Each light that's left after the bites scores 100, and each unit of growth that wasn't spent scores 1. One more light beats any saving, and a dark log scores nothing. *Proved: rules/score.stet.*
- Par is the score of an elder fungus's network in the same log, so it can be matched. *Proved: puzzles/puzzle.stet.*
- A dark log earns no star. Any light earns one, as many lights as the elder's earn two, and its points earn three. More points never earn fewer stars. *Proved: rules/score.stet.*
- After a try, "Elder's way" shows the elder's network. A press on the log then acts on your own network, and not on the one that you see.
- No part of a hunt changes your network, and nor does looking at the elder's way. A change to the network ends the hunt. *Proved: play.stet.*
- There's a verdict exactly when a hunt has finished. It scores the network on show, yours or the elder's, and gives stars against the open log's par. *Proved: play.stet.*
- Skipping a hunt doesn't change its bites. The bites that are left to draw at the end are those that were scored. *Proved: play.stet, hunt.stet.*

### Your best

- A try never lowers a log's points or stars, and raises them if it did better. It leaves the latest network alone. *Proved: progress/records.stet.*
- A try becomes the best network exactly when it keeps a light, and either beats the log's points or matches them in a log that has no best network. So a tie keeps the earlier network. Any other try, a change to the network or a look at the elder's way leaves the best alone. *Proved: progress/records.stet, play.stet.*
- "Back to my best" puts just that network in the log. It does nothing exactly when there's none, or the log already holds the same strands, in any order. *Proved: play.stet, rules/network.stet.*
- That button shows the best score, and is disabled when it would do nothing. Its key is `B`. It's one Undo, and it's saved like any other change.
- A best network scores exactly its log's points. It's scored afresh each time that it's asked for, and isn't offered if they differ. So a log that was saved with points and no best network, or whose best has lost a strand, keeps its points and has no best network. That a new best passes this check is proved. *Checked.*

### How a drag becomes a thread

The page can't always tell a detour from a shaky hand, so it has one rule, for a mouse or a finger, on a lying or an upright log.

- **If the pointer passes within a third of a step of a pore while the thread goes through it, you meant that pore.** A pore that you only brushed, from further off, is cut from a sharp turn, unless it has food, a mushroom or a thread on it already. So a brushed mushroom stays on the thread, and if you go on to the pore beside it and then to the mushroom, that's going back.
- Once the page has decided that you meant a pore, a step of the thread never cuts that corner, however sharp the turn. Only winding in takes the pore off. *Proved: rules/thread.stet.*
- A thread has no gaps, and never turns straight back on itself. A step back winds in its tip, unless a knot or a lack of growth has stopped it. *Proved: rules/thread.stet.*

The rule goes by distance alone, and that's its limit. A shake that comes within a third of a step grows a detour, and a detour that stays further off is straightened. A quick pointer is taken to move straight between the places where the browser reports it. Food and mushrooms catch a press from 0.6 of a step, so a drag that starts that near one starts from it, or from the nearer of two. A press that slips no more than a fifth of a step is a tap.

Going back along a thread winds it in, whether or not its pores were meant, and from food or a mushroom too. You can come back by the thread's own pores. Coming back within a fifth of a step of the way out is going back too, whichever pores that brushes. The last strand or two may stay until you're within a third of a step of a pore on the thread, or a fifth of a step of where you pressed.

Brushing the pore before a corner, on the inside of the turn, isn't going back. Nor is coming back any other way, or by a new pore that you meant, which makes a loop. A thread leaves the pointer's way where it's stopped, and where it cuts a turn that's sharper than a right angle. Retracing your own way there may leave a loop, and you have to follow the thread to wind it in.

A knot or a lack of growth stops a thread, and the page says which. If you meant the pore that was refused, the sentence and the pores that you meant before it stay until you go back along the thread, even if you go on to close the loop. The thread still follows you wherever it can. So after a square hit on a knot, the sentence stays up while the thread follows the pointer round it.

What a thread shows while you hold it is what grows when you let go, and one drag is one Undo. Other fingers are ignored meanwhile. If the screen is turned so that the log turns too, the drag is dropped.

The second half of a double click or tap that began off the log, as on a button or a card, does nothing to the log. That's a press within half a second of the first, and within 10 pixels of it, or 30 by touch. A press elsewhere on the log counts at once, and so do quick taps that are all on the log.

### Making a log

- "Make a log", in the forest floor, opens the one *draft*. A blank draft is all firm wood, named "My log", with 30 growth and one slug.
- "Start from this log" gives the draft the open log's wood, food, mushrooms, growth and slugs. It doesn't ask first, but it's one Undo. The draft keeps its name and its last network.
- To paint, choose a brush, and tap or drag. On a keyboard, 1 to 7 choose a brush, Space paints, and holding it while you press the arrow keys makes a stroke. One stroke is one Undo, and so is a change of growth or slugs. Undo leaves the name alone.
- A pore holds at most one knot, food or mushroom, and the latest wins. The "Remove" brush takes away whichever is there. A knot leaves firm wood, and other wood stays under food and mushrooms. *Proved: rules/design.stet.*
- The draft never has more than 4 food or 12 mushrooms. Painting a pore is refused exactly when it would make one too many, and that pore is left alone. *Proved: rules/design.stet.*
- A stroke changes only its own pores, and paints them all unless it says that one was refused. What it paints after a refusal isn't proved. *Proved: rules/design.stet.*
- A log has 1 to 99 growth, one or two slugs, and a name of at most 30 characters on one line. The page refuses anything else, and says why, as it does for too much food or too many mushrooms. A name is kept just as it's typed, even if it's invisible. Characters are Unicode code points, so a flag counts as two.
- Typed growth counts at Enter, when you leave the field, or before your next press does, by mouse or by touch. If it's refused, the field goes back. That press then doesn't paint, try or finish, but any other button works as usual.
- The draft is missing something exactly when it has no food, no mushroom, or a name that's empty or only spaces. *Proved: rules/design.stet.*
- The page says what's missing, and once nothing is, "Try it" plays the draft by the usual rules. "Edit" goes back.
- A try is played with just the draft's wood, food, mushrooms, growth, slugs and name. It has no par, stars or elder. *Proved: rules/design.stet, puzzles/puzzle.stet, play.stet.*
- At each "Try it", the last network regrows in order, without strands that touch a knot or can't be paid for by then. What's left is then the last network, and the best try is kept. Nothing changes but the draft. *Proved: progress/draft.stet.*
- An edit forgets the draft's best try, unless only the name changed. It keeps the last network, and changes nothing but the draft. *Proved: progress/draft.stet.*
- Undo doesn't bring the best try back. A stroke that changes nothing, or is refused, isn't an edit.
- "Finish" only works if nothing is missing and the best try keeps a light. The made log is then just that draft, with that try as the elder's way and its score as par. The draft goes blank. *Proved: progress/draft.stet.*
- Finishing reads the new log back from its link's code, as a friend's browser will, and stops with an error if it can't. That it always can is only tested. *Checked.*

### Made logs and their links

A made log's *code* is the text after the `#` in its link.

- Finishing a draft or opening a link adds that log to "Made logs" and opens it. A new one has no network, points or stars. It plays and saves like any other log, and only its name can change.
- A link, or a finished draft, counts as a log that you already have exactly when it matches one under that log's present name. That log keeps its place and its progress, and a new one goes last. *Proved: progress/made_logs.stet, progress.stet.*
- Logs that differ in anything, even the name or the elder's strands, are different logs. The order in which things were placed or grown is no part of a log.
- Finishing, receiving, choosing or removing a log changes no other log's progress, and puts no other wild log on offer. *Proved: progress.stet and its parts.*
- In a made log, "Next log" opens the next one in the order that they arrived, or the forest floor after the last.
- "Copy link" copies and shows a link that holds the whole log under its present name, and its elder's way, but none of your progress. That's all in the code, so no server sees it. A code adds at most 1,000 characters to the page's address, and the longest is about 640. The link keeps the address's query.
- A log's code reads back as the same log, with the same elder's way. *Proved: puzzles/code.stet.*
- If a link or a save opens a made log, it's the one in the code, and is within the maker's limits. Its elder's way can be grown in full and keeps a light, and par is its score. That a sound link always opens is only tested. *Proved: puzzles/puzzle.stet.*
- A code has a checksum, and is only read if it's just what the page would write for its log, so no log has two. A checksum shows damage, but not forgery. A forged log that couldn't have been finished is refused in a link, and in a save it's neither listed nor opened. *Checked.*
- If a link is cut short, has a character changed or is refused, the page opens as usual and adds nothing. It says so until your next move or choice of log.
- A link leaves the address once it's been opened. Of links that are opened at the same moment, some may have to be opened again.

### Renaming a log

- Each card in "Made logs" has "Rename", whether the log was finished here or came by a link. Enter or "Save" takes the name, and Escape, "Cancel" or a click outside changes nothing. If a name can't be used, the page says why, and you can type another.
- A log takes any name of 1 to 30 characters on one line that isn't only spaces, just as it's typed, so logs can share a name. The one exception is a name that would make it the very same as another made log, since one link would then stand for both. A refused or unchanged name changes nothing. *Proved: progress/made_logs.stet.*
- A renamed log plays as it did, and its new code holds the same log under the new name, with the same elder's way and par. *Proved: progress/made_logs.stet, puzzles/puzzle.stet.*
- Renaming changes no log's progress, no other log's name, and not the order of the made logs or which is chosen. It never brings back a removed log. *Proved: progress/made_logs.stet.*
- Renaming isn't a move or a choice of log. It opens and closes nothing, isn't a step for Undo, and doesn't end Undo.
- Another tab stays in the log, and shows the new name. Only a link or a question about removing it that's already on show there keeps the old one. If two tabs rename a log, the later one wins. If it's been removed meanwhile, the page says that it's gone.
- A link keeps the name that it was copied under. So opening one from before a renaming adds that log afresh, beside the renamed one. So does finishing the same draft again.

### Removing a log

- "Remove" only goes ahead after a yes. That it takes the log that you were asked about is only tested. *Proved: app.stet.*
- The log's progress goes with it, and any tab that has it open then opens First Light.
- Removing a log retires its id, by which dialogs and other tabs know it. No link or finished draft is ever given a retired id, and removing, finishing or choosing another log brings none back. *Proved: progress.stet and its parts.*
- So a yes, a name or a move that's meant for a removed log never lands in another, whether or not the tab had heard of the removal. That holds even if its link has been opened again since, which adds a new log. A log that was only renamed meanwhile is still the same log. The save keeps a note of removals for this, so it may not hold for one from before the save was erased or damaged.

### Saving

A *move* is a change to the network, a try, or an edit of the draft. Choosing a tool or a log isn't one.

- The browser keeps each log's progress, the made logs and the draft in one save, and all of these rules cover them all. A browser that's killed may lose the last minute.
- A saved network comes back just as it was. Saving a network or a try changes no other log's progress, and no name. *Proved: progress/records.stet.*
- A reload opens the log that was last chosen in any tab. The draft doesn't count as a choice.
- Tabs share one save. A move goes on from the latest network or draft that any tab saved, and another tab's change to it ends your Undo. A try is measured against the best in any tab. The browser has no lock on the save, so of two that are made within a few milliseconds, one may be lost, even a whole made log.
- Before the game changes its progress, it has always asked the browser for the latest save. That it takes in what it finds is only tested. *Proved: app.stet.*
- A move is saved, or the page says that it wasn't. Each one that can't be saved brings the warning back, even after "Dismiss", and the game goes on. Once there's room, the next move is saved, with all that went before it. But if another tab saves first, what couldn't be saved gives way to that.

### A damaged save

- The page keeps what it can read, and the line above the log says so until your next move. But a garbled field name may lose what it held without a sentence.
- Before a damaged save is written over, it's set aside whole under the key "progress.unread", with a number added if that's taken.
- Each strand in a save joins neighboring pores, and one that doesn't is left out. *Checked.*
- That, or a strand that can't be read, costs only the one strand. Any other damage within a log's record costs at most that record.
- Progress that's rescued changes no other log's. If two records are for one log, it gets the latest strands of both, and at least the points and stars of each. *Proved: salvage.stet.*
- Those strands grow as far as the log's growth goes, and the better points bring their network with them.
- Damage to a made log, or to the draft, costs at most that one. A renamed log whose new name can't be read goes back to the name that it arrived with.
- If the save can't be read at all, as when it's cut off, or garbled outside its records, the page starts afresh. The made logs may be lost too.

### The picture

- The painted light takes a moment to follow the rules.
- The whole picture comes back by itself when the browser's graphics are reset, in the maker too.

## Working on it

    stet test           # runs the tests, which need Chromium, and --scripts adds those in test/
    stet prove          # proves the claims
    stet release        # writes the site to site/dist

### The code

It's all in site/src.

| Part | Where it is |
|-|-|
| The rules | rules/ has the rules of growing, biting, scoring and designing a log. play.stet has a log in play, hunt.stet has the slugs' timing, drafting.stet has the draft's Undo, and history.stet has Undo's limit. |
| The logs | puzzles/ has the handmade and wild logs, and the elder's search. puzzles/code.stet writes a made log as text. |
| What's saved | progress.stet has the save's type, and its parts in progress/ have the records, the made logs and the draft. A made log is always known by the code that it arrived with, and a new name is kept in its record. `Progress.title` gives any log's present name. |
| Keeping it | browser_save.stet keeps the save in the browser, and hears other tabs. salvage.stet reads a damaged save, once garbled.stet has cut it down to what's still JSON. |
| The state | game.stet has the mode, the open log and the moves. hand.stet has the gesture that's under way, editor.stet has the maker's edits and refusals, and commands.stet has what the buttons and keys do. |
| The pointer | drag.stet and track.stet turn a pointer's way into a thread, shears.stet turns it into cuts, and stroke.stet turns it into painted pores. presses.stet keeps a double click off the log. |
| The views | app.stet puts them together. board.stet has the canvases, which picture/ paints. workbench.stet, verdict.stet and maker.stet have the panels, and growth_field.stet takes typed growth. forest.stet, renaming.stet, sharing.stet and help.stet have the dialogs, and sharing.stet also opens links. words.stet has the sentences, and sound.stet has the sounds. |

The page uses Stet's look, icons, dialog, toasts, tooltips, shortcuts and extra/undo. The only toast is the warning of a failed save, since a message about the log belongs in the one line above it, where it covers nothing. It leaves out tabs, since the brushes choose a tool and not a panel. The slug's and the mushroom's icons are drawn here, since the set has neither.

### The tests

A rule's own tests are in the .tests file beside it. The tests that open the page are filed by subject, and share the steps in player.tests and stored.tests. A test about one of the last four subjects goes in that subject's file, whichever feature it uses. If it's about a full storage and another of them, it goes in no_room.tests.

| Subject | Where it's tested |
|-|-|
| The first game above, the help, and random use | app.tests |
| Growing, pruning and Undo | hand.tests |
| Which pores a drag takes, and double presses | tracing.tests, presses.tests |
| The wood's picture, the hunt and the verdict | board.tests, verdict.tests |
| Going from log to log, and the best network | forest.tests, best.tests |
| Editing, trying and finishing the draft | maker.tests, growth_field.tests, trying.tests |
| Playing, sending and renaming a made log | made.tests, sharing.tests, renaming.tests |
| A network that another tab changes | other_tabs.tests |
| Removing a log | removing.tests |
| A full storage | no_room.tests |
| A damaged save | damage.tests |
| Fitting a screen | fit.tests |

Every page test also checks that the network in play is the saved one. Touch is only emulated, with no keyboard on the screen. test/graphics_reset.mjs restarts Chromium's GPU process to reset the graphics.

Reading a handmade log's map, generating the wild logs and the elder's search are only tested. A saved network only comes back if its log is the same, so a test checks that five wild logs still are. Another checks that codes are still written as the links in use have them.
