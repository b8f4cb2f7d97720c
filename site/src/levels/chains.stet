// Linked lists, which spell words so that their order is easy to see.
import ./level { Level, puzzle }

pub const levels: List<Level> = [
  Level {
    id: "cat",
    title: "Cart to cat",
    brief: "The chain spells CART. Point A’s arrow past R at T, and watch what happens to a "
      + "box that nobody holds.",
    lesson: "You never delete a box. You stop pointing at it, and the collector does the rest. "
      + "R still pointed at T, but pointing at a held box saves nobody.",
    par: 1,
    puzzle: puzzle(
      places: "p@100,170 q@100,390 C@240,280 A@420,320 R@530,150 T@640,320",
      start: "p>C>A>R>T q>C",
      goal: "p>C>A>T q>C",
    ),
  },
  Level {
    id: "carpet",
    title: "Cut the carpet",
    brief: "Split CARPET! into CAR! and PET! A handle’s arrow moves like any other. It takes "
      + "two moves, and their order matters.",
    lesson: "Take hold of the far half before you cut the link to it. Many a linked-list bug is "
      + "these two lines in the wrong order.",
    par: 2,
    puzzle: puzzle(
      places: "p@70,80 C@230,90 A@400,70 R@490,205 !@680,190 q@160,290 P@340,340 E@490,430 T@670,400",
      start: "p>C>A>R>P>E>T>! q>C",
      goal: "p>C>A>R>! q>P>E>T>!",
    ),
  },
  Level {
    id: "form",
    title: "From, form",
    brief: "Swap R and O. Borrow the handle q to keep hold of things, and put it back when "
      + "you’re done.",
    lesson: "You used q as a temporary variable. A swap needs somewhere to keep what’s about to "
      + "be overwritten.",
    par: 5,
    puzzle: puzzle(
      places: "p@90,290 F@270,290 R@450,180 O@450,400 M@630,290 q@280,90",
      start: "p>F>R>O>M q>F",
      goal: "p>F>O>R>M q>F",
    ),
  },
  Level {
    id: "friend",
    title: "Unzip a friend",
    brief: "Deal FRIEND! into two chains, FIN! and RED!, without dropping a letter.",
    lesson: "Working from the front, each box was already held by its new chain before the old "
      + "one let go.",
    par: 6,
    puzzle: puzzle(
      places: "p@70,60 q@90,330 F@190,160 I@360,160 N@530,160 R@275,340 E@445,340 D@615,340 !@700,160",
      start: "p>F>R>I>E>N>D>! q>F",
      goal: "p>F>I>N>! q>R>E>D>!",
    ),
  },
  Level {
    id: "salt",
    title: "Pass the salt",
    brief: "This chain is linked both ways, with next in blue and prev in pink. Turn SALT into "
      + "SLAT in both directions. A second click on a box takes its other arrow.",
    lesson: "A doubly linked list is harder to lose, since each box is held from both sides. "
      + "The price is twice the arrows to keep right.",
    par: 6,
    puzzle: puzzle(
      places: "p@70,170 q@690,170 S@210,260 A@380,150 L@380,370 T@550,260",
      start: "p>S>A>L>T q>T~L~A~S",
      goal: "p>S>L>A>T q>T~A~L~S",
    ),
  },
]
