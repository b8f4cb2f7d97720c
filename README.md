# Sweep What Nobody Holds

This puzzle teaches programming students about pointers and garbage collection. Memory is a floor of boxes joined by arrows, and two handles, `p` and `q`, anchor them. You move one arrow at a time, and a janitor sweeps up the boxes that you've let go of. Eighteen levels have you splice chains, remove rings, prune trees and reverse lists in as few moves as you can. Anyone can make more, and share them as links.

It's a web page written in Stet, whose pages are experimental. It has only been tried in Chromium.

## Start it and play

You need Stet, and Node 22.15 or later. Run this in the project's folder:

    stet run --watch

1. Once the page is built, open http://127.0.0.1:8080/?level=cat. That's the first level, Cart to cat.
2. Click box A to take its arrow in hand. The boxes that it can reach light up.
3. Click box T. Nobody holds R now, so the janitor sweeps it up.

The page says "Won in 1 move. Nobody can do it in fewer.", gives you three stars, and writes your move as code:

    p.next.next = p.next.next.next
    # swept: R

### Moves

- A move points one arrow at another *nearby* box that's still on the floor. Nearby means within 240 units, and a circle shows that while an arrow is in hand. A move that's refused changes nothing.
- An arrow never points at its own box or at a handle. There's no null, so a chain ends in a box that has no arrow.
- A handle has one arrow. Moving it costs a move like any other, and the goal says where it has to end up. A box has at most two arrows, in different fields.
- A swept box leaves the game at once. The janitor only acts that out, so you never wait for him.
- Undo takes its move off the count, and Start over can't be undone. A won level takes no more moves until you do one of those.

### Controls

- Drag an arrow to a box, or click where it starts and then where it should point. A second click on its box or handle takes the other arrow, or puts an only arrow back. A click or a mouse drag on bare floor puts it back too.
- A tap, Enter and Space count as clicks, and Tab goes from piece to piece. U undoes, H gives a hint and Shift+R starts over. Enter, Space or H that's held down counts once.
- Rest the pointer on a box, or Tab to it, to see the chain that holds it.
- An arrow passes behind any piece in its way, even while it's dragged, and has no tail where it comes out. So a piece keeps its letter, and any click or drag that begins on it.
- A box's tails slide round its edge to keep apart, and to keep off the points of arrows where there's room. A tail lies on top of any other arrow, even a dragged one.
- A click or a drag on a tail takes that tail's arrow, except that a click on the part that lies on a lit box makes the move. A drag from elsewhere on a box takes its arrow that's in hand, or else the one on that side.

### Hints, stars and saving

- A hint costs nothing. It names the first move of a shortest win and that win's length, or else the fewest undos after which there is a win.
- A hint puts its arrow in hand, and marks the box to point it at. Your first click on the arrow's box, handle or tail changes nothing, and a further one on the box or handle ends the hint. Asking again gives you another first click, with no second search.
- *Par* is the fewest moves that win, and earns three stars. Up to two moves more earn two, and any other win earns one.
- No level is locked, and each has its own address.
- The browser keeps your best results. It also keeps a half-played level, with the moves to undo, while a won level starts afresh. If two tabs play the same level, the one that changed it last is kept.

## Make a level and share it

You lay out a start, play from it, and declare the floor to be the goal. The link that you get holds the whole level. To try it:

1. In Cart to cat, press *Make a level*, and then *Begin with a copy*.
2. Leave the layout as it is, and press *Set the goal*.
3. Click R and then A, which sweeps T away. Press *Declare the goal*.
4. Give it a title, and press *Copy link* to share it, or *Try it* to play it. The link opens wherever the page is served, so share one from a site that others can reach.

### The draft

- *Make a level* begins a draft, or returns to it. A draft begins with just p and q, or with a copy of any level's start, and is titled "Untitled". A made level can be copied while it's open.
- The browser keeps one draft, and its tabs follow each other's changes. A tab that has missed another's moves catches up, and drops the move or Undo that would have overwritten them.

### The layout

- A click on bare floor lets go of the chosen piece, or else adds a box. A click on a piece chooses it, and the panel then draws and removes its arrows, and moves, renames or removes it.
- A drag moves a piece on a grid of 10, and an arrow key moves it by 10. A drag that begins on no piece changes nothing. The panel takes exact places, and shows them whole in any window from a phone's width up.
- There are at most 10 boxes, each named by a different capital, digit, ! or ★. Pieces have their middles at least 140 apart. They stand wholly on the floor as they're drawn, so a box's middle is from (31, 31) to (729, 465).
- Arrows keep the rules for [moves](#moves), and a field takes no new arrow until its old one is removed. An edit that would break a rule is refused, with the reason. Edits have no Undo.
- Removing a box removes the arrows from it and to it, but nothing is swept. Boxes that no handle reaches are marked, and you can't go on until every box is held and both handles have arrows.

### The goal

- Your moves are the solution, less any that only led back to an earlier position. Undo takes those back too. A solution has 1 to 40 moves.
- A declared goal stays through later moves. The page gives its solution's length, and your game also counts the moves that would be kept "if you declare now".
- A piece can't go where the solution, or a move that Undo can take back, would no longer reach. It stays where it was, and the page names the move. To put it there anyway, undo that move, or declare a goal that doesn't use it.
- The goal's picture and the link follow each change at once. Par is found afresh, since a piece's new place may open or close a shorter way. A worker finds it while you go on, and the goal's heading says so. If no worker can be loaded, the page searches by itself, and waits.
- A level is *roomy* if play can reach over 25,000 positions that still have all the goal's boxes, without going past the goal. It's then too large to search, so the solution's length is its "maker's par". Its hints give the solution's next move, or else the fewest undos back to a position on it.

### When the page asks

| The page asks before you | If there's | A yes discards |
|-|-|-|
| add or remove a box or an arrow | a move or a goal | the moves and the goal |
| start over in the maker's game | a move | the moves |
| declare the goal | a different solution | that solution |
| begin a draft | a draft | that draft |

The question says what would be lost. No or Escape changes nothing, and a double click or a held key never says yes. The page asks nothing else, so it doesn't ask a player, or about something that it would refuse. If another tab changes the draft meanwhile, a yes to one of the first three brings up the question again, for the draft as it now is.

### The link

- A title has 1 to 40 characters and a brief up to 200, counted in Unicode code points. Words that don't fit stay in the draft, but there's no link until they're mended.
- A link that's cut short, can't be read, breaks a rule or has a solution that returns to an earlier position gets a plain message, and changes nothing that's saved. A link isn't signed, so one that's changed into another sound level opens that level.
- Two made levels share a best result and a half-played game exactly when their places, start and goal are the same. They never touch the 18 levels' results or stars.

## The rules that must always hold

1. The janitor removes exactly the boxes that no chain of arrows reaches from a handle, including rings that only point to each other.
2. A level is won exactly when the surviving boxes and arrows are those of the goal.
3. Undo restores everything as it was, including every swept box and its arrows.
4. Every level that opens, from any link at all, can be won in its par, and following its hints from any position wins it.
5. A link opens exactly the level that was made, with its words, places, start and goal.
6. Moving or renaming a piece never loses the maker's moves or goal, and changes nothing in them but that piece's place or name. Changing the words keeps them too.
7. A maker's moves and declared goal are never discarded or replaced unless they said yes to it, or took a move back by Undo.
8. In every level that opens, clicking the middle of a hinted arrow's box or handle, and then the middle of its target, makes exactly the hinted move.

## What is proved, and what is only tested

`stet prove` proves the claims, and `stet test` runs the tests, some of them in Chromium.

### Proved

These are proved of the game, for any boxes and arrows:

- Rules 1, 2 and 3 hold, and the janitor's search always ends. A swept box's arrows go with it, and no arrow is left pointing at it.
- A move is accepted exactly when it keeps the rules, and the boxes to light are exactly those where it would be. The moved arrow survives the sweep, and every other stays as it was unless its box is swept.
- After any moves and undos, each field has one arrow, both handles keep theirs, and none points at its own box or at a handle. The floor and the dustpan together have each starting box exactly once, and the recorded turns lead from the start to the floor.
- The search finds a shortest win, and gives up only if there's none. The move, the length and the undos in its hints are right.
- The arrows to chalk and the boxes to cross out are exactly the differences from the goal. The boxes that count as lost are exactly the swept ones that the goal needs, and while there are any, no moves can win.
- A level has exactly the arrows that were read from its text, and the floor that it's given. The build refuses one of the 18 exactly when no handle reaches part of its start or goal, a handle hasn't just its one `next` arrow, a field has two, or an arrow points at its own box or at a handle.
- Resuming a level makes exactly the saved moves, up to the first that's refused. Recording a win keeps the better result, and changes no other level's.

These are proved of made levels:

- A level that opens can be won in its par, and in no fewer moves unless it's roomy. If it's roomy, every position that isn't won has a hint, and a hinted move is accepted and either wins or leaves fewer to go. A hint to undo gives the fewest undos.
- A link reads back as what was written, and if it opens, it keeps rule 5. Every box in it is held, and its solution has 1 to 40 moves.
- No edit or link gives a layout that breaks a rule about names, places or arrows. Only removing a box leaves fewer pieces, and it takes just that box and its arrows. The marked boxes, and whether a layout is ready, are exactly right.
- Rule 6 holds for moving and renaming, at every position of the maker's game and solution, and nothing else in the layout changes. The maker's moves stop an edit only when one would no longer reach.
- Rule 7 holds for edits, Start over and Declare the goal, and the maker is asked about those exactly as the table says. An edit in its first row does discard both, and one that's refused or changes nothing leaves the draft as it was. The compiler checks that the page makes these changes only through the function that asks.

The proofs cover site/src/rules and site/src/making, and not the page around them. They say that an answer is right, and not that one always comes. Only the janitor's search is proved never to panic, and a hint would panic on a level that couldn't be won from its start.

### Only tested

- Each of the 18 levels can be won, and its par is the fewest moves. Both the proved search and a separate model that tries every position agree with it.
- Hints do come, and following them wins each of the 18 at par. They're tried at every dead end that has lost nothing, and after a spread of detours and losses.
- Rule 8 is tried on every level, and on made levels in which arrows run through a piece.
- Tails keep apart in every position of the 18 levels, and on generated boxes against the walls. At each start and goal they keep off the arrows' points. Clicks and drags on crowded tails are tried in Chromium.
- An interpreter runs the moves' code on every level, and has to get the arrows on the floor and the boxes that were swept.
- The model checks which levels are roomy, and which of a maker's moves a solution keeps.
- That an edit which keeps the rules is accepted, and that a link which keeps them opens, are only tested. So are adding a box, drawing and removing arrows, the limits on words, links that are cut short, and which levels share results.
- The questions are tested with each way of answering, double clicks, held keys, random presses and two tabs at once. Only tests show that the page passes on just a real yes, and what a move, an Undo, new words or a new draft do to the saved draft.
- Everything else is only tested, including reading a level's text, saving, scoring only a win, choosing the kind of hint, putting a draft into its link, and all that's on the screen. The two examples above are tests, and so is making and winning a level by mouse, by touch and by keys alone.

### Measured

The page waits while it opens a made level or finds a hint. These times are for the slowest level that a search could find, in the page from `stet build`, over 14 runs in headless Chromium on a shared four-core machine.

| | Usually | At worst |
|-|-|-|
| Opening its link | 6.5 s | 7.4 s |
| Its first hint | 2 s | 3.5 s |
| Showing its par in a draft | 3.8 s | 4.2 s |
| An arrow key in that draft | 0.05 s | 0.15 s |

## The code

It's all in site/src, with the tests beside it. `stet release` writes the site to site/dist.

| Where | What it has |
|-|-|
| rules/ | These are the game's rules, with no vars or views. Read reach.stet, memory.stet, moves.stet and game.stet in that order. A `Game` has no goal, and an `Attempt` adds one. winning.stet says what a win is, solver.stet finds one, and footprint.stet has a piece's size. |
| levels/ | The levels are written in the notation of rules/notation.stet. The build checks a new one's form, and the tests check its par and spacing. The page waits for a hint, so a level may have at most 25,000 winnable positions. |
| making/ | These are the rules for made levels, also with no vars or views. A layout and a solution make a design, which a link holds. draft.stet says what each request does, and keeping.stet proves rule 6. |
| drawing/ | This has the arrows' curves, and where their tails sit. |
| address.stet, hand.stet, play.stet | The address chooses the scene, and the hand has the arrow that was picked up. play.stet turns clicks into orders, as order.stet lists them. |
| player.stet, maker.stet | Each obeys those orders for its own kind of game. |
| progress.stet, workshop.stet | These save the scores and half-played games, and the draft. workshop.stet asks all the questions. |
| editing.stet, words.stet | These have what's chosen in the layout, and what the janitor and the questions say. |
| app.stet, views/ | This is the page, with the maker's part in views/maker. Both floors share pieces.stet and gesture.stet. |
| steps.tests, views/maker/maker_steps.tests, making/samples.tests | The tests share these helpers. |

The spec functions, rules/model.tests and rules/interpreter.tests are what the code is compared with, so they mustn't share its logic.

Of Stet's own parts, the page uses the look, icons, dialog, shortcuts and code_view. It leaves these:

- extra/undo hides its steps, and the dustpan and the code listing are read from them.
- Tooltips would cover the arrows that they explain, so a box's chain is named in a caption under the floor.
- Toasts would repeat the janitor, whose words have to stay until the player acts on them.
- extra/zoomable takes drags for itself, and the board always fits the window's width.
- A combobox is for picking by typing, and the browser's own select already does that for a box's one-letter name.
- Tabs would hide three of the four chapters, which fit in one dialog.
