# Reviews

## 2027-01-08, of e6b000f

One bug was found. Places are in the floor's units. The *small level* is the one in TICKET.md: p at (100, 150), q at (250, 420), A at (250, 250), B at (430, 150) and C at (430, 350), with p and q at A, A.next at B and B.next at C, and the goal set by pointing A.next at C.

### Bug: a mouse drag that misses a piece adds a box, and the moves and the goal are lost

- **Input.** With nothing saved, open Cart to cat, and choose *Make a level* and *Begin with a copy*. Go on to *Set the goal*, point A.next at T, declare the goal, and go back to the layout. With no piece chosen, press the mouse on the arrow from R to T, at (585, 235), drag to (690, 60), and let go. A near miss does the same: in the small level, press at (474, 350), just beside C, and drag to (620, 250).
- **Right answer.** Nothing changes. README.md says that a *click* on bare floor adds a box, and that a drag moves a piece. This was no click, and the maker was trying to move something, which is never to cost them their moves or goal. The game itself has just taught them to drag arrows. The same stroke by a finger does change nothing.
- **What it did.** It added a box where the mouse was let go, B at (690, 60) in the first case and D at (620, 250) in the second. The moves, the goal and the link were gone at once, from the saved draft too. In the small level, U, Ctrl+Z, removing the new box and reloading brought none of them back. The whole solution has to be played again.

### For the owner to decide

README.md or a ticket allows each of these, but each could hurt a user.

1. **One stray click on bare floor discards the moves and the goal,** with no question and no Undo. A standing warning says that adding a box does so. Should the page ask first, or let the maker take it back?
2. **A move that's no longer in the solution can still hold a piece in place.** On the small level's board, point q at C, q at A and A.next at C, and declare the goal. The solution is just the last move, yet moving q to (150, 420) is refused with "Undo that move first". That means undoing every later move too, and there's no Redo. This is part of README.md's open question.
3. **A replaced draft can't be got back from its link.** Copying the open level gives its start, but not its title, brief, solution or goal. So a teacher who has begun another draft can't move or rename a piece of last week's level without playing it all again.
4. **A second tab overwrites a longer half-played game.** Open From, form in two tabs, and make 3 moves in one. The other still shows 0 moves. Make 1 there, and the first tab has just that 1 after a reload.
5. **A link with one wrong character can open a slightly different level, with no message.** One such change to the small level's link put p at (104, 150), under the same title.
6. **"N moves in the solution" counts the game on the floor, and not the declared solution.** In the small level it says 2 after one more move, and 0 after Start over, while the link still holds the 1-move solution.

### What was tried

It was the page from `stet build`, in headless Chromium, with real mouse, touch and key events. Nothing below went wrong.

- All 18 levels were won at par by their hints, and each was copied as a draft. A ring was swept and brought back by Undo, and a half-played level was reloaded and undone.
- 75 random layouts, many against the walls, were compared with a separate model. Each got random moves, a goal, and then drags, arrow keys, panel moves and renames, about 650 edits in all. The model checked which edits were refused, the goal's picture, the par, a second tab's game, and each Undo after a reload. Each link was opened in a fresh browser, and won by hints after a detour. Three were roomy.
- 3,192 damaged links were opened, some with huge numbers, huge lengths, deep nesting or bad characters. Each gave the message or a level, with no panic and nothing saved.
- Titles and briefs with markup, newlines, emoji, NUL and a byte order mark came through their links exactly. Typing in the middle of a title and by an input method worked, and huge numbers in the panel moved nothing.
- Double clicks on buttons that lie over the floor, a held Enter at "Replace your draft?", and the game's keys inside dialogs and the title lost nothing. Nor did going Back to a draft that another tab had changed.
- Arrow keys kept up at 30 presses a second. On the slowest known level the median press took under 60 ms, and the worst 0.2 s. That level took 4 to 6 s to open and 2 to 4 s for a hint, which is more than README.md measured on its machine.

## 2027-01-08, a second review, of 7dad5b8

One more bug was found. The first review's bug is still there.

### Bug: an arrow runs across another box, so clicking that box as a hint says makes the wrong move

- **Input.** Lay out p at (70, 100), q at (380, 300), A at (260, 40), B at (500, 40), C at (380, 120) and D at (200, 200). Point p at D, q at C, D.next at A and C.next at B. Point A.next and A.prev at B, and B.next and B.prev at A. Set the goal by pointing C.next at D, and open the link. A hint says to point C.next at D. Click the middle of C, and then D.
- **Right answer.** C.next points at D, and the level is won in 1 move. README.md says that the first click on a hinted arrow's box keeps the hint, that those two clicks make exactly the hinted move, and that following a made level's hints wins it.
- **What it did.** It pointed **A.next** at D, counted the move, and didn't win. A.next, which goes from A to B, is drawn across C's face and the top of its letter, in the goal's picture too. It takes the clicks on half of C. A drag from the middle of C to D made the same wrong move, with a mouse and with a finger, and so did the two clicks with no hint. Enter on C and D wins, as does a click on C's bottom edge.
- **Also seen** in an ordinary doubly linked ring of three. Keep those places without D, with p at A, q at C, and A, B and C in a ring by next and back by prev. Set the goal by pointing B.next at A and A.prev at B. In the link's level, a click on the middle of C takes A.next while the chalk is on, and C.next while it's off. A ring like it against the left wall had its middle box covered too.

### For the owner to decide

README.md allows each of these, but each could hurt a user.

1. **In a roomy level, a hint can tell a player to undo a game that's one move from par.** In the level of TICKET.md's case 7, before the rename, point 5.right at 6 and 2.left at 3. The hint says "I only know the maker's way. Undo 2 moves", yet pointing 5.left at 4 wins at par. These are the maker's own moves in another order.
2. **Neither Start over nor Declare the goal asks first or can be undone, and each can lie where *Set the goal* just was.** At 390 × 844, a second tap on the lower part of *Set the goal*, half a second after the first, wiped the maker's moves. At 1280 × 600, a second click there a second later replaced a 2-move goal with the 1 move on the floor. A quick double click did no harm.

### What was tried

It was mostly the page from `stet release`, in headless Chromium, with real mouse, touch and key events. The bug shows in the page from `stet build` too. Nothing below went wrong.

- A level was made, tried and won with the site at a server's top, in a folder with a space in its name, and as index.html. Two links that differ only in their words were opened in one tab, with Back between them.
- With storage blocked or full, play and making went on, and the page said that it couldn't save. With the worker's script missing, the par still came.
- A solution of 40 moves on 10 boxes was declared and won by its hints, and one of 41 was refused. With 400 moves in the maker's game, Undo and the arrow keys each took under 0.1 s. After 101 quick arrow keys on the slowest level, the par came as soon as after none, in about 5 s.
- 3,250 random clicks, drags, keys, Backs, Forwards and reloads, in pairs of tabs that shared a draft, gave no panic. Two tabs that won different levels at once kept both scores.
- Closing a dialog by a click or a tap over the floor added no box. Nor did Escape during a drag, or a drag that left the floor. Caps Lock with R, Ctrl+Shift+Z and Ctrl+Y lost no moves.
- Eight boxes were swept at once, and brought back by Undo. By a calculation of their curves, no arrow in the 18 levels can cross a box.
