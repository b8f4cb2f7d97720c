# Sweep What Nobody Holds

A puzzle about pointers and garbage collection. Memory is a floor of boxes joined by arrows, anchored by two handles, `p` and `q`. You point one arrow at a time at another nearby box, and after each move a janitor sweeps up every box that no handle can reach. Eighteen levels have you splice chains, remove rings, prune trees and reverse lists in as few moves as you can. Each move is also written out as the assignment that a program would make.

Drag an arrow to a box, or click where it starts and then where it should point. Rest the pointer on a box to see the chain that holds it. With a keyboard, Tab and Enter do the clicking, U undoes, H gives a hint and Shift+R starts over. Each level has its own address, such as `?level=mirror`.

It's written in Stet, whose pages are experimental. It has only been tried in Chromium.

    stet run --watch    # serves it on port 8080, and needs Node 22.15 or later
    stet test           # runs the tests, some of them in Chromium
    stet prove          # proves the claims
    stet release        # writes the site to site/dist

## The rules

These are proved, for any boxes and arrows:

- **The janitor removes exactly the unreachable boxes.** After a move, a box is still there if and only if some chain of arrows leads to it from a handle, so a ring that only points to itself goes. A swept box's arrows go with it, no arrow is left pointing at it, and no other arrow changes but the one that was moved. His search always ends.
- **A level is won exactly when the surviving boxes and arrows are those of the goal.**
- **Undo after a move restores everything as it was,** including every swept box and its arrows, and the earlier moves that can be undone.
- A move that's refused changes nothing.
- Recording a win never loses a best result, or makes one worse. Saving it in the browser is only tested.

These are only tested:

- Which moves are allowed, and what counts as nearby.
- Every level can be won, and its par is the fewest moves that a breadth-first search finds. Following the hints wins every level at par.
- Everything on the screen: clicks, drags, keys, the drawing, the janitor's rounds and words, the stars, and the moves as code.

## What the brief left open

- *Nearby* is a distance on the floor, the same for every arrow, and is shown as a circle while you hold one.
- A handle's arrow moves like any other. That costs a move, and the goal says where the handles have to end up.
- An arrow always points at a box, and never at its own. There's no null, so a chain ends in a box that has no arrow.
- A box leaves the game at once. The janitor only acts that out, so you never wait for him.
- Undo takes its move off the count, hints cost nothing, and no level is locked. A won level takes no more moves until you undo or start over.
- Par earns three stars, up to two moves more earn two, and any other win earns one. Best results are saved in the browser, but a half-played level isn't.

## The code

It's all in site/src, with the tests beside it.

| | |
|-|-|
| rules/ | The game, with no vars or views. Start at reach.stet, then memory.stet, moves.stet and attempt.stet. |
| levels/ | The levels, written in the notation of rules/notation.stet. The tests check a new level's par and spacing. |
| drawing/ | The arrows' curves. |
| play.stet, progress.stet, words.stet | The game in progress, the saved scores, and what the janitor says. |
| app.stet, views/ | The page. |

Of Stet's own parts, it uses the look, icons, dialog, shortcuts and code_view. It leaves these:

- extra/undo hides its steps, and the dustpan and the code listing are read from them.
- Tooltips would cover the arrows that they explain, so a box's chain is named in a caption on the floor.
- Toasts would repeat the janitor, whose words have to stay until the player acts on them.
- extra/zoomable takes drags for itself, and the board always fits the window's width.
- Tabs would hide three of the four chapters, which fit in one dialog.
