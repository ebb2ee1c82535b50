# Foxfire and the Slug

A puzzle on a canvas. Inside a rotten log, grow the shortest fungus network that keeps its mushrooms glowing after a slug bites through the worst possible strand. There are twelve handmade logs, half of them with two slugs, and then generated ones without end. You can also make your own, and send it to a friend as a link.

It's written in Stet, whose pages are experimental. It has only been tried in Chromium.

    stet run --watch    # serves it, and needs Node 22.15 or later
    stet test           # the page tests need Chromium, and --scripts adds those in test/
    stet prove
    stet release        # writes the site to site/dist

## How to play

Drag to grow a thread, or tap its two ends. On a keyboard, the arrow keys move over the log and Space taps. A step costs 1 in soft wood, 2 in firm wood and 4 in heartwood, by the harder of its two ends. The shears cut a strand when they pass within a third of a step of its middle, or from the keyboard, all the strands at a pore. Pruning gives the growth back. When you're ready, release the slug.

Each light that survives scores 100, and each unit of growth that you saved scores 1. An elder fungus sets par for each log, and you can see its network after a try. Your networks and best scores are kept in the browser, and "Back to my best", or `B`, brings back the network that earned a log's best score. Press `?` for the rest.

The second half of a double click or tap that began off the log, as on a button or a card, does nothing to the log. That's a press within half a second of the first, and within 10 pixels of it, or 30 by touch. A press elsewhere on the log counts at once, and so do quick taps that are all on the log.

## How a drag becomes a thread

The page can't always tell a detour from a shaky hand, so it has one rule, for a mouse or a finger, on a lying or an upright log:

- **If the pointer passes within a third of a step of a pore while the thread goes through it, you meant that pore.** The thread keeps it, however sharp the turn.
- **A pore that you only brushed, from further off, is cut from a sharp turn,** unless it has food, a mushroom or a thread on it already. So a brushed mushroom stays on the thread, and if you go on to the pore beside it and then to the mushroom, that's going back.

The rule goes by distance alone, and that's its limit. A shake that comes within a third of a step grows a detour, and a detour that stays further off is straightened. A quick pointer is taken to move straight between the places where the browser reports it. Food and mushrooms catch a press from 0.6 of a step, so a drag that starts that near one starts from it, or from the nearer of two. A press that slips no more than a fifth of a step is a tap.

Going back along a thread winds it in, whether or not its pores were meant, and from food or a mushroom too. You can come back by the thread's own pores. Coming back within a fifth of a step of the way out is going back too, whichever pores that brushes. The last strand or two may stay until you're within a third of a step of a pore on the thread, or a fifth of a step of where you pressed.

Brushing the pore before a corner, on the inside of the turn, isn't going back. Nor is coming back any other way, or by a new pore that you meant, which makes a loop. A thread leaves the pointer's way where it's stopped, and where it cuts a turn that's sharper than a right angle, so retracing your own way there may leave a loop, and you have to follow the thread to wind it in.

A knot or a lack of growth stops a thread, and the page says which. If you meant the pore that was refused, the sentence and the pores that you meant before it stay until you go back along the thread, even if you go on to close the loop. The thread still follows you wherever it can. So after a square hit on a knot, the sentence stays up while the thread follows the pointer round it.

What a thread shows while you hold it is what grows when you let go, and one drag is one Undo. Other fingers are ignored meanwhile. If the screen is turned so that the log turns too, the drag is dropped.

## Making a log

"Make a log", in the forest floor, opens the one draft. A blank draft is all firm wood, named "My log", with 30 growth and one slug. "Start from this log", beside it, gives the draft the open log's wood, food, mushrooms, growth and slugs, as one Undo. The draft keeps its name and its last network.

- **Painting.** Choose a brush, and tap or drag. On a keyboard, 1 to 7 choose a brush, Space paints, and holding it while you press the arrow keys makes a stroke. One stroke is one Undo, and so is a change of growth or slugs. Undo leaves the name alone, and lasts until you leave the maker or reload.
- **A pore holds at most one knot, food or mushroom,** and the latest wins. The "Remove" brush takes away whichever is there. A knot leaves firm wood, and other wood stays under food and mushrooms.
- **A log has 1 to 4 food, 1 to 12 mushrooms, 1 to 99 growth, one or two slugs, and a name of 1 to 30 characters.** The page refuses more, and says what's missing. Until nothing is, the draft can't be tried or finished. A name is kept just as it's typed, but one that's only spaces is missing. Characters are Unicode code points, so a flag counts as two.
- **Typed growth counts at Enter, when you leave the field, or before your next press does,** by mouse or by touch. If it's refused, the field goes back and the page says why. That press then doesn't paint, try or finish, but any other button works as usual.
- **"Try it" plays the draft** by the usual rules, without par, stars or an elder, and "Edit" goes back. At each "Try it", the last network regrows in order, without strands that touch a knot or can't be paid for by then. What's left is then the last network.
- **Any edit, except to the name, forgets the draft's best try,** and Undo doesn't bring it back. A stroke that changes nothing, or is refused, isn't an edit.
- **"Finish" needs a try that kept a light.** The best try becomes the elder's way, and its score is par. The log joins "Made logs" in the forest floor and opens with no network, points or stars, and the draft goes blank. If that very log is there already, it opens with its progress.

Only the name of a finished log can change, and it plays and saves like any other. Its "Next log" opens the next made log, in the order that they arrived, or the forest floor after the last. It can be removed, with its progress, after confirming. Any tab that has it open then opens First Light.

A yes, a name or a move that's meant for a removed log never lands in another. That holds even if its link has been opened again since, which adds a new log. A log that was only renamed meanwhile is still the same log. The save keeps a note of removals for this, so it may not hold for one from before the save was erased or damaged.

## Renaming a log

Each card in "Made logs" has "Rename", whether the log was finished here or came by a link. Enter or "Save" takes the name. Escape, "Cancel", a click outside or saving the name that it has changes nothing.

- **A renamed log plays exactly as it did,** with the same elder's way and par. It keeps its network, best, points and stars, and its place in "Made logs".
- **A name follows the maker's rules.** If it can't be used, the page says why, and you can type another.
- **Logs can share a name, unless it's all that tells them apart.** A name that would make a log the very same as another in "Made logs" is refused, since one link would then stand for two logs, each with its own progress.
- **Renaming isn't a move or a choice of log.** It opens and closes nothing, isn't a step for Undo, and doesn't end Undo.
- **Another tab stays in the log,** and shows the new name. Only a link or a question about removing it that's already on show there keeps the old one. If two tabs rename it, the later one wins. If it's been removed meanwhile, saving a name doesn't bring it back, and the page says that it's gone.
- **A link keeps the name that it was copied under.** So one from before the renaming is now a different log, and opening it adds that log afresh, beside the renamed one. So does finishing the same draft again.

## Sending a log

"Copy link" copies and shows a link that holds the whole log under its present name, and its elder's way, but none of your progress. That's all after the `#`, so no server sees it, and it adds at most 1,000 characters to the page's address.

- **Opening it adds the log to "Made logs" and opens it,** with its progress if it's there already. Logs that differ in anything, even the name or the elder's strands, are different logs. The order in which things were placed or grown is no part of a log.
- **A link can't be read** if it's cut short, has a character changed, or holds a log that couldn't have been finished here. The page then opens as usual, adds nothing, and says so until your next move or choice of log.
- **The link leaves the address once it's been opened,** so a reload opens the log that was last chosen. The draft doesn't count as a choice.

## What's saved

Each log keeps its latest network, its best points and stars, and the network that earned them. Undo lasts until you leave the log or reload.

- **A try becomes the log's best when it scores more than every earlier one,** in any tab. A tie keeps the earlier network. A dark log is never a best, and neither is looking at the elder's way.
- **"Back to my best" puts that network in place of the one in the log,** and releasing the slugs on it scores exactly the log's best score. The button shows that score. It's one Undo, and it's saved like any other change. It's disabled if the log has no best network, or already holds just those strands, in any order.
- **A log that was saved with points and no best network** has none until a try scores at least those points.
- **Tabs share one save.** A move goes on from the latest network that any tab saved in that log, and another tab's change to it ends your Undo. A reload opens the log that was last chosen in any tab. The browser has no lock on the save, so of two that are made within a few milliseconds, one may be lost.
- **A move is saved, or the page says that it wasn't.** Each one that can't be saved brings the warning back, even after "Dismiss", and the game goes on. Once there's room, the next move is saved, with all that went before it. But if another tab saves first, what couldn't be saved gives way to that.
- **A browser that's killed may lose the last minute.**
- **Made logs and the draft are in the same save,** and all of these rules cover them. An edit of the draft is a move.

If the save is damaged, the page keeps what it can read. The line above the log says so until your next move, which is a change to the network or a try, and not choosing a tool or a log. Before the damaged save is written over, it's set aside whole under the key "progress.unread", with a number added if that's taken.

- **A strand that can't be read, or doesn't join neighboring pores, costs only that strand.** But a best network that has lost a strand no longer earns the log's points. The log keeps those, and has no best network until a try scores at least as many.
- **Any other damage within a log's record costs at most that record.** If it gives two records the same number, there's no telling which is that log's own. The log then gets the strands of both, as far as its growth goes, the better stars, and the better points with their network.
- **Damage to a made log, or to the draft, costs at most that one.** A renamed log whose new name can't be read goes back to the name that it arrived with.
- **If the save can't be read at all,** as when it's cut off, or garbled outside its records, the page starts afresh.

## Limits

- Undo keeps 200 steps.
- Of links that are opened at the same moment, some may have to be opened again.
- A save that's cut off may lose its made logs. A garbled field name may lose what it held, without a sentence.
- "Start from this log" doesn't ask first.
- A press on the elder's way acts on your own network.
- A name can be invisible.
- A copied link keeps the address's query.
- Windows smaller than a phone's aren't catered for.

## Where the brief was silent

- **Two slugs plan together.** They take the pair of bites that darkens the most, even if neither bite would do any harm alone. The owner has confirmed this.
- **Threads run between pores** that are laid out like a honeycomb. A strand is one step between two of them, so it's never in doubt whether threads meet or overlap.
- **A dark log scores nothing,** however much growth was saved.
- **Among bites that are equally bad,** slugs take those that are easiest to see. They bite even when it does no harm.

## The rules, and what's proved

The rules in these tables are proved for every log and every network. Three limits apply to them all:

- **The proofs start once the page has read your input, and stop before it draws.** That a click or a drag does what you meant, and that the screen shows the answer, is only tested.
- **A rule about progress is proved for one tab's copy of the save.** Writing that to the browser and reading it back is only tested. Two tabs that save together can still lose a change, even a whole made log.
- **A rule holds for a step that finishes.** Growing a list of strands, and choosing and scoring the bites, are proved always to finish without an error. For other steps, that's only tested.

A log's *progress* is its latest network, its best network, and its points and stars. A *hunt* is the slugs' visit, and the *verdict* is the result that follows it. A made log's *code* is the text after the `#` in its link.

| Growing | In site/src |
|-|-|
| A strand can join two pores exactly when they're neighbors. It's the same whichever way it's drawn, is in the network only once, and is paid for only once. | rules/lattice.stet, rules/network.stet |
| A strand costs 1 in soft wood, 2 in firm wood and 4 in heartwood, by the harder of its ends. | rules/level.stet |
| Growth that's spent and growth that's left add up to the log's growth. A new strand is refused exactly when it touches a knot or can't be paid for, and for the right reason. | rules/network.stet |
| Strands grow in the order that they were drawn or saved, leaving out any that's refused. Nothing else grows, and nothing that was there is lost. | rules/network.stet, rules/thread.stet, progress.stet |
| Pruning takes just the chosen strands, or just those at the chosen pore. Clearing takes them all. | rules/network.stet, rules/change.stet |
| Growing, pruning and clearing act on the network that's in the log at that moment. | play.stet |
| A thread has no gaps, and never turns straight back on itself. A step back winds in its tip, unless a knot or a lack of growth has stopped it. | rules/thread.stet |
| Once the page has decided that you meant a pore, a step of the thread never cuts that corner. Only winding in takes the pore off. | rules/thread.stet |

| The slugs and the score | In site/src |
|-|-|
| A mushroom counts as glowing exactly when a path of unbitten strands joins it to food. | rules/glow.stet |
| No bite leaves fewer lights than the slug's, and no one or two bites leave fewer than the two slugs'. Each slug bites a different strand of the network, if there are enough. | rules/slug.stet |
| The score counts the lights that are left after the worst bites, and the growth that wasn't spent. One more light beats any saving. | rules/score.stet |
| A dark log earns no star. Any light earns one, as many lights as the elder's earn two, and its points earn three. More points never earn fewer stars. | rules/score.stet |
| Par is the score of the elder's network in the same log, so it can be matched. | puzzles/puzzle.stet |
| No part of a hunt changes your network, and nor does looking at the elder's way. A change to the network ends the hunt. | play.stet |
| There's a verdict exactly when a hunt has finished. It scores the network on show, yours or the elder's, and gives stars against the open log's par. The draft earns no stars. | play.stet |
| Skipping a hunt doesn't change its bites. The bites that are left to draw at the end are those that were scored. | play.stet, hunt.stet |

| Progress | In site/src |
|-|-|
| A saved network comes back just as it was. Saving a network or a try changes no other log's progress, and no name. | progress.stet |
| A try never lowers a log's points or stars, and raises them if it did better. It leaves the latest network alone. | progress.stet |
| A try becomes the best network exactly when it keeps a light, and either beats the log's points or matches them in a log that has no best network. Any other try, a change to the network or a look at the elder's way leaves the best alone. | progress.stet, play.stet |
| "Back to my best" puts just that network in the log. It does nothing exactly when there's none, or the log already holds the same strands. | play.stet, rules/network.stet |
| Finishing, receiving, choosing or removing a log changes no other log's progress, and puts no other wild log on offer. A new made log goes last, and one that's there already keeps its place and its progress. | progress.stet |
| Progress that's rescued from a damaged save changes no other log's. If two lots are for one log, it gets the latest strands of both, and at least the points and stars of each. | progress.stet |

| Making a log | In site/src |
|-|-|
| The draft never has more than 4 food or 12 mushrooms, or either in a knot. Painting a pore is refused exactly when it would make one too many, and that pore is left alone. | rules/design.stet |
| Of a knot, food and a mushroom on one pore, the latest wins. A knot leaves firm wood, and other wood stays under food and mushrooms. | rules/design.stet |
| A stroke changes only its own pores, and paints them all unless it says that one was refused. What it paints after a refusal isn't proved. | rules/design.stet |
| The draft is missing something exactly when it has no food, no mushroom or a blank name. A try is played with just the draft's wood, food, mushrooms, growth, slugs and name. | rules/design.stet |
| An edit forgets the draft's best try, unless only the name changed, and keeps its last network. "Try it" regrows that network in order, and keeps the best try. Neither changes anything but the draft. | progress.stet |
| The draft is only finished if nothing is missing and its best try keeps a light. The made log is then just that draft, with that try as the elder's way and its score as par. The draft goes blank. | progress.stet |

| Sending, renaming and removing | In site/src |
|-|-|
| A log's code reads back as the same log, with the same elder's way. | puzzles/code.stet |
| If a link or a save opens a made log, it's the one in the code, and is within the maker's limits. Its elder's way can be grown in full and keeps a light, and par is its score. That a sound link always opens is only tested. | puzzles/puzzle.stet |
| A link, or a finished draft, counts as a log that you already have exactly when it matches one under that log's present name. | progress.stet |
| A renamed log plays as it did, and its new code holds the same log under the new name, with the same elder's way and par. | progress.stet, puzzles/puzzle.stet |
| Renaming changes no log's progress, no other log's name, and not the order of the made logs or which is chosen. It never brings back a removed log. | progress.stet |
| A log takes any name of 1 to 30 characters on one line that isn't only spaces, just as it's typed. The one exception is a name that would make it the very same as another made log, which is always refused. A refused or unchanged name changes nothing. | progress.stet |
| Removing a log retires its id, by which dialogs and other tabs know it. No link or finished draft is ever given a retired id, and removing, finishing or choosing another log brings none back. | progress.stet |
| "Remove" only goes ahead after a yes. That it takes the log that you were asked about is only tested. | app.stet |

These rules are checked as the page runs:

- Each strand in a save joins neighboring pores. One that doesn't is left out.
- A best network scores exactly its log's points. It's scored afresh each time that it's asked for, and isn't offered if they differ. That a new best passes this check is proved.
- A code has a checksum, and is only read if it's just what the page would write for its log, so no log has two. A checksum shows damage, but not forgery. A forged log that couldn't have been finished is refused in a link, and in a save it's neither listed nor opened.
- Finishing reads the new log back from its code, as a friend's browser will, and stops with an error if it can't. That it always can is only tested.

These are only tested:

- Turning drags, taps and keys into threads and prunings, including gestures that are interrupted. That takes in telling a tap from a drag, which pores you meant, when you're going back and how far, and that a stopped thread says why.
- That the second half of a double click or tap on a button or a card does nothing to the log.
- That each button and key calls the right rule, and that the canvas, the figures and the sentences show what the rules worked out. The painted light takes a moment to follow.
- That the whole picture comes back by itself when the browser's graphics are reset, in the maker too. test/graphics_reset.mjs restarts Chromium's GPU process for that.
- Which network Undo and Redo bring back, opening another log, writing and reading the browser's storage, a second tab, and fitting a phone. Every page test checks that the network in play is the saved one.
- Turning drags, taps and keys into the maker's strokes, the maker's Undo, "Start from this log", and going between editing, trying and playing.
- That typed growth counts before the next press, and that a refusal stops that press. Touch is only emulated, with no keyboard on the screen.
- That a link which is cut short or has a character changed is refused, that the longest link is within the limit, that the order of strands makes no difference to a code, and that codes are still written as they first were. The longest is about 640 characters.
- Putting a code in a link and taking it out of the address, "Next log", and the order of the made logs once one is removed.
- The dialog that renames a log, that the new name is the one shown and sent, and that the open log, its Undo and other tabs carry on.
- That each move which can't be saved is told, and that saving goes on once there's room.
- That a yes, a name or a move for a removed log changes no other, whether or not the tab had heard of the removal.
- Noticing that a save is damaged, finding what can be read in it, setting it aside, and saying so.
- Reading a handmade log's map, generating the wild logs, and the elder's search. A saved network only comes back if its log is the same, and a test checks that five wild logs still are. Par isn't known to be the best score.

The sounds run in the tests, but nothing checks what they sound like.

## The code

In site/src, rules/ has the rules, puzzles/ has the logs and the elder, and picture/ paints. play.stet has a log in play, progress.stet has what's saved, salvage.stet reads a damaged save, game.stet and hand.stet hold the state, drag.stet and track.stet turn a pointer's way into a thread, shears.stet turns it into cuts, presses.stet keeps a double click off the log, commands.stet has what the buttons and keys do, and app.stet puts the views together. For the maker, rules/design.stet has the brushes and limits, drafting.stet has the draft's Undo, stroke.stet turns a pointer's way into pores, growth_field.stet takes typed growth, and maker.stet has the panel. puzzles/code.stet writes a finished log as text, and sharing.stet opens and copies links. renaming.stet asks for a new name, which is kept in the log's record, while the log goes on being known by the code that it arrived with.

The page uses Stet's look, icons, dialog, toasts, tooltips, shortcuts and extra/undo. The only toast is the warning of a failed save, since a message about the log belongs in the one line above it, where it covers nothing. It leaves out tabs, since the brushes choose a tool and not a panel. The slug's and the mushroom's icons are drawn here, since the set has neither.
