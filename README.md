# Sweep What Nobody Holds

A puzzle about pointers and garbage collection. Memory is a floor of boxes joined by arrows, anchored by two handles, `p` and `q`. You point one arrow at a time at another nearby box, and after each move a janitor sweeps up every box that no handle can reach. Eighteen levels have you splice chains, remove rings, prune trees and reverse lists in as few moves as you can. Each move is also written out as the assignment that a program would make.

Drag an arrow to a box, or click where it starts and then where it should point. Rest the pointer on a box, or Tab to it, to see the chain that holds it. With a keyboard, Tab and Enter do the clicking, U undoes, H gives a hint and Shift+R starts over. Each level has its own address, such as `?level=mirror`. Anyone can also [make a level](#making-a-level), and share it as a link.

It's written in Stet, whose pages are experimental. It has only been tried in Chromium.

    stet run --watch    # serves it on port 8080, and needs Node 22.15 or later
    stet test           # runs the tests, some of them in Chromium
    stet prove          # proves the claims
    stet release        # writes the site to site/dist

## The rules

These are proved, for any boxes and arrows:

- **The janitor removes exactly the unreachable boxes.** After a move, a box is still there if and only if some chain of arrows leads to it from a handle, so a ring that only points to itself goes. A swept box's arrows go with it, no arrow is left pointing at it, and no other arrow changes but the one that was moved. His search always ends.
- **A level is won exactly when the surviving boxes and arrows are those of the goal.**
- **Undo after a move restores everything as it was,** including every swept box and its arrows, and the earlier moves that can be undone.
- **A move is accepted exactly when it points an existing arrow at another nearby box that's still on the floor,** and not at the arrow's own box. Nearby means within 240 units. The moved arrow always survives the sweep, and a move that's refused changes nothing. The boxes to light for an arrow are exactly those that it would be accepted at.
- **Each field has one arrow, both handles always keep theirs, and no arrow points at its own box or at a handle,** after any moves and undos.
- **The floor and the dustpan together hold each starting box exactly once,** and nothing else, after any moves and undos. Each turn records the move that was made and the boxes that it swept, and the turns lead from the level's start to what's on the floor.
- **The search finds a shortest win, and gives up only if there's none.** From any position that isn't won, its hint names the first move of a shortest win and that win's length, or else the fewest undos after which there is a win. A roomy level's hints don't come from this search.
- The boxes that count as lost are exactly the swept ones that the goal needs, and while there are any, no moves can win.
- The arrows to chalk are exactly the goal's that the floor lacks, and the boxes to cross out are exactly those on the floor that the goal lacks.
- A level's start and goal have exactly the arrows that were read from its text, and it keeps the floor that it's given.
- Resuming a level makes exactly the saved moves, up to the first that the rules refuse.
- Recording a win keeps the better result for that level, and doesn't add, change or remove any other level's.

These are proved of [made levels](#making-a-level). A *design* is what a link holds: the words, the places, the start and the maker's solution. A *roomy* level is one with too many positions to search.

- **A level that opens, from any link at all, can be won in its par,** and in no fewer moves unless it's roomy.
- **A link reads back as the design that it was written from.** If it opens, the level has that design's words, places and start, and its goal is where the design's solution ends.
- **In a roomy level, each hinted move is accepted, and either wins or leaves fewer moves to go.** If the player has left the maker's solution, a hint gives the fewest undos back to it. There's a hint for every position that isn't won.
- No edit or link can give a layout that breaks a rule about names, places or arrows. A level that opens also has every box held, and a solution of 1 to 40 moves.
- Removing a box removes just that box and the arrows from it and to it. No other edit leaves fewer pieces.
- The boxes to mark are exactly those that no handle reaches. A layout is ready exactly when there are none, and both handles have arrows.
- **After a piece is moved or renamed, the maker's moves and their solution replay through the same positions,** with the same boxes and arrows but for the new name. So the goal is the same, and so is what each Undo brings back. Nothing else in the layout changes.
- The maker's moves and solution stop an edit only when it would move a piece so far that one of those moves no longer reached.
- Adding or removing a box, or drawing or removing an arrow, discards the moves and the goal. An edit that's refused, or changes nothing, leaves the draft as it was.
- **No edit, Start over or Declare the goal loses a move or a declared solution without a yes to that very draft.** The maker is asked exactly when one of them would, and never about one that's refused. Which moves a new solution keeps is only tested.

The proofs stop here:

- They cover site/src/rules and site/src/making, and not the page around them. It passes on the clicks, chooses which kind of hint a level gets, puts a draft into its link and draws the answers.
- The compiler checks that the page applies those edits and requests only through the function that asks. That it passes on only a real yes is tested, and so is what a move, an Undo or a new draft does to the saved one.
- They don't say that an edit which keeps the rules is accepted, or that a design which keeps them opens. Both are only tested.
- They say that an answer is right, and not that one always comes. Only the janitor's search is proved to end without a panic. A hint would panic on a level that couldn't be won from its start.

The 18 levels are checked as the page is built. The check is proved to refuse a start or a goal exactly when no handle reaches part of it, a handle doesn't have just its one `next` arrow, a field has two arrows, or an arrow points at its own box or at a handle.

These are only tested:

- Each of the 18 levels can be won, and the par that's written in it is the fewest moves. Each par is compared with the proved search, and with a separate model that tries every position of the level.
- Hints do return. They're tried at every dead end that has lost nothing that the goal needs, and after a spread of detours and losses. Following them wins every level at par. The page waits while a hint is found, so none of the 18 may have over 25,000 winnable positions. Light pruning has the most.
- Clicking where a hinted arrow starts, and then where it should point, makes exactly the hinted move. That's tried on every level, from a detour all the way to a win, and on made levels in which arrows run through a piece.
- A piece keeps its letter and its clicks when arrows run through it. That's tried in Chromium, for a box and a handle by each wall.
- No two tails overlap, with the chalk on or off. That's tried in every position that the 18 levels can reach, and on generated boxes against the floor's walls. At the start and the goal of each of the 18, no tail covers the point of an arrow.
- Both tails of a box can be read, and a click or a drag on one takes its arrow. That's tried in Chromium, at some crowded boxes, and with different arrows in hand.
- The moves as code. An interpreter runs the listed assignments from the level's start, and has to get the arrows on the floor and the boxes that each comment calls swept. That's tried on every level, for a shortest win and for generated moves and undos, and on three levels against the arrows that the page draws.
- Reading a level's text, and where its boxes stand.
- A won level takes no more moves. Only a win earns a score, under its own level.
- Saving a half-played level's moves in the browser, and reading them back.
- That a link that's cut short doesn't open, and the limits on a title and a brief.
- Which levels are roomy, and which of a maker's moves are dropped. Both are compared with the model.
- Which made levels share their results, and that the 18 levels keep theirs.
- That adding a box and drawing or removing an arrow do what they say, and that a draft is saved.
- The questions that a maker is asked: their words, each way of answering, double clicks and taps, held keys, and two tabs at once. Random presses with no yes lose nothing but what's undone.
- That a drag which begins on no piece changes nothing, that the panels have room for a place in 40 sizes of window, and that the two lengths agree with the link.
- That a draft still has its link after a piece is moved or renamed, that the goal's picture and the par follow, and that the arrow keys don't wait for the par.
- Making a level and winning it by mouse, by touch at a phone's size, and by keys alone.
- Everything on the screen: clicks, drags, keys, the drawing, the lit boxes and chains, the chalk, the room to scroll by, the janitor's rounds and words, and the stars.

## What the brief left open

- *Nearby* is a distance on the floor, the same for every arrow, and is shown as a circle while you hold one.
- A handle's arrow moves like any other. That costs a move, and the goal says where the handles have to end up.
- An arrow always points at a box, and never at its own. There's no null, so a chain ends in a box that has no arrow.
- A box has at most two arrows. Their tails slide round its edge to keep apart, and to keep off the points of arrows where there's room. Where a tail meets another arrow, even one that's being dragged, the tail is on top.
- An arrow passes behind any piece in its way, even while it's dragged, so it never hides a letter. A click, tap or drag that begins on a box or a handle goes to that piece, whatever arrow passes by.
- A click or a drag that begins on a tail takes that tail's arrow, except that a click on the part that lies on a lit box makes the move. A drag from elsewhere on a box with two arrows takes the one in hand, or else the one on that side.
- A hint puts its arrow in hand and marks the box to point it at. The first click on the arrow's box, handle or tail keeps both, and the advice. A further click on the box or handle takes its other arrow or puts an only arrow back, and the hint goes. Asking again makes the next click a first click, with no second search. A tap, Enter and Space count as clicks, and Enter, Space or H that's held down counts once.
- A box leaves the game at once. The janitor only acts that out, so you never wait for him.
- Undo takes its move off the count, hints cost nothing, and no level is locked. A won level takes no more moves until you undo or start over.
- Par earns three stars, up to two moves more earn two, and any other win earns one. Best results are saved in the browser.
- A half-played level is saved too, and comes back with the moves to undo. If two tabs play the same level, the one that changed it last is kept. A won level starts afresh next time, and Start over can't be undone.

## Making a level

A maker lays out a start, plays from it, declares the floor to be the goal, and gets a link that holds the whole level. These must always hold:

- **Every level that opens, from any link at all, can be won in its par, and following its hints from any position wins it.**
- **A link opens exactly the level that was made:** its words, places, start and goal.
- **Moving or renaming a piece never loses the maker's moves or goal,** and changes nothing in them but that piece's place or name.
- **A maker's moves and declared goal are never discarded or replaced unless they said yes to it, or took a move back by Undo.**
- **In every level that opens, clicking the middle of a hinted arrow's box or handle, and then the middle of its target, makes exactly the hinted move.**

The rules:

- A draft begins with just p and q, or with a copy of any level's start. One draft is kept in the browser, and the page asks before replacing it.
- There are at most 10 boxes, each named by a different capital, digit, ! or ★. Boxes and handles stand wholly on the floor, with their middles at least 140 apart. A handle has at most one arrow, and a box at most two, in different fields. Every arrow points at another nearby box. An edit that would break one of these is refused, with the reason.
- Removing a box removes the arrows from it and to it. Nothing is swept while laying out. Boxes that no handle reaches are marked, and the maker can't go on until every box is held and both handles have arrows.
- A title has 1 to 40 characters, and a brief up to 200.
- The maker's moves are the solution, less any that only led back to an earlier position. It has 1 to 40 moves. Adding or removing a box, or drawing or removing an arrow, discards the moves and the goal.
- Once a goal is declared, the page gives the length of the declared solution. The maker's game also counts the moves that would be kept "if you declare now".
- The page asks first, and says what would be lost: before adding or removing a box, or drawing or removing an arrow, while there are moves or a goal, before Start over while the maker's game has moves, and before Declare the goal replaces a solution with a different one. No or Escape leaves the draft as it was, and a double click or a held key never says yes. Nothing is asked when there's nothing to lose, or when the action would be refused. A player's Start over doesn't ask.
- Moving a piece, renaming a box and changing the words keep the moves and the goal, and the goal's picture and the link follow at once. Par is found afresh, since a piece's new place may open or close a shorter way, and the maker doesn't wait for it.
- A piece can't be moved to where the declared solution, or a move that Undo can take back, would no longer reach. It stays where it was, and the page names the move. To put it there anyway, the maker undoes that move, or declares a goal that doesn't use it.
- A level is *roomy* if play can reach over 25,000 positions that still have all the goal's boxes. If it isn't, par is the fewest moves that win, and hints are the usual ones. If it is, the solution's length is the "maker's par", and a hint gives the solution's next move, or else the fewest undos back to a position on it.
- A link that's cut short, can't be read or breaks a rule gets a plain message, and changes nothing that's saved.
- Two made levels share a best result and a half-played game exactly when their places, start and goal are the same. They never touch the 18 levels' results or stars.

How it's done:

- *Make a level*, in the top bar, begins a draft or returns to it. A made level can be copied while it's open.
- A click on bare floor adds a box, or lets go of the chosen piece if there is one. A click on a piece chooses it, and the panel then draws and removes its arrows, and moves, renames or removes it. A drag moves a piece on a grid of 10, and an arrow key moves it by 10. A drag that begins on no piece changes nothing. The panel also takes exact places, and shows their three digits whole in any window from a phone's width up.
- A field that has an arrow takes no other until that one is removed. Edits to the layout have no Undo.
- A worker finds the draft's par, and the goal's heading says so meanwhile. If no worker can be loaded, the page searches by itself, and waits.

What the ticket left open:

- A new draft is titled "Untitled". A character is a Unicode code point. Words that are too long or too short stay in the draft, but there's no link until they're mended.
- *Wholly on the floor* goes by a piece as it's drawn, so a box's middle is from (31, 31) to (729, 465).
- Play stops at the goal, so positions that lie only beyond it don't count toward being roomy.
- The maker's Undo takes back moves that were dropped from the solution too. A declared goal stays through later moves, until another is declared.
- A link whose solution returns to an earlier position is refused. A link isn't signed, so one that's changed into another sound level opens that level.
- Tabs share the draft, and follow each other's changes. If one changes it while another is asking about it, a yes there brings up the question again, for the draft as it now is. A tab that has missed another's moves catches up with them, and drops the move or Undo that would have overwritten them.

The slowest level that a search could find takes 2 to 3 seconds to open, and under 1 for a hint, in Chromium on a desktop machine. The page waits meanwhile. As a draft, its par takes about as long to show, but an arrow key is answered within a tenth of a second.

## The code

It's all in site/src, with the tests beside it.

| | |
|-|-|
| rules/ | The game, with no vars or views. Start at reach.stet, then memory.stet, moves.stet and attempt.stet. winning.stet says what a win in so many moves is, and solver.stet finds one. model.tests and interpreter.tests are what the tests compare with, so they mustn't share the game's logic. |
| levels/ | The levels, written in the notation of rules/notation.stet. The build checks a new level's form, and the tests check its par and spacing. |
| making/ | The rules for made levels, also with no vars or views. A layout and a solution make a design, which a link holds. draft.stet says when the maker is asked, and keeping.stet what moving and renaming keep. |
| drawing/ | The arrows' curves, and where their tails sit. |
| play.stet, progress.stet, words.stet | The game in progress, the saved scores and moves, and what the janitor says. |
| workshop.stet, editing.stet | The saved draft, and what its maker has chosen. |
| app.stet, views/ | The page, with the maker's part in views/maker. |

Of Stet's own parts, it uses the look, icons, dialog, shortcuts and code_view. It leaves these:

- extra/undo hides its steps, and the dustpan and the code listing are read from them.
- Tooltips would cover the arrows that they explain, so a box's chain is named in a caption under the floor.
- Toasts would repeat the janitor, whose words have to stay until the player acts on them.
- extra/zoomable takes drags for itself, and the board always fits the window's width.
- A combobox is for picking by typing, and the browser's own select already does that for a box's one-letter name.
- Tabs would hide three of the four chapters, which fit in one dialog.
