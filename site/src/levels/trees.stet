// Binary search trees, whose boxes have a left arrow and a right one.
import ./level { Level, puzzle }

pub const levels: List<Level> = [
  Level {
    id: "prune",
    title: "Light pruning",
    brief: "Prune this search tree down to the numbers from 3 to 7. A box’s left arrow is "
      + "marked L, and its right arrow R.",
    lesson: "Cutting off a branch takes everything that hangs from it, apart from what you’ve "
      + "caught with another arrow.",
    par: 2,
    puzzle: puzzle(
      places: "p@190,50 q@570,50 5@380,100 2@200,200 8@560,200 1@80,340 4@305,305 3@205,425 6@455,305 7@555,425 9@680,340",
      start: `p>5/2/1 2\4/3 q>5\8\9 8/6\7`,
      goal: `p>5/4/3 q>5\6\7`,
    ),
  },
  Level {
    id: "rotate",
    title: "A quarter turn",
    brief: "Rotate the tree, so that 2 is its root and 4 hangs to the right of it. The 3 has "
      + "to change parents.",
    lesson: "That’s a tree rotation. AVL trees and red-black trees stay balanced by doing just "
      + "this.",
    par: 3,
    puzzle: puzzle(
      places: "p@380,55 q@660,100 4@490,170 2@280,220 1@170,390 3@390,370 5@610,320",
      start: `p>4/2/1 2\3 q>4\5`,
      goal: `p>2/1 2\4/3 q>4\5`,
    ),
  },
  Level {
    id: "trunk",
    title: "Fell the trunk",
    brief: "Remove the root, and the 5 too. Both handles hold the root, and everything else "
      + "hangs from it.",
    lesson: "A box stays until the last chain to it is broken. The root outlived the first "
      + "handle that let go of it.",
    par: 4,
    puzzle: puzzle(
      places: "p@190,60 q@560,60 4@375,90 2@265,230 6@485,230 1@130,360 3@375,370 5@520,425 7@650,340",
      start: `p>4/2/1 2\3 q>4\6/5 6\7`,
      goal: `p>2/1 2\6/3 q>6\7`,
    ),
  },
  Level {
    id: "mirror",
    title: "The job interview",
    brief: "Invert a binary tree, by swapping every left with its right. The janitor will be "
      + "taking notes.",
    lesson: "That was three swaps, each with a temporary. You’re hired.",
    par: 11,
    puzzle: puzzle(
      places: "p@170,130 q@590,130 4@380,80 2@280,245 6@480,245 1@130,340 3@290,430 5@470,430 7@630,340",
      start: `p>4/2/1 2\3 q>4\6/5 6\7`,
      goal: `p>4\2\1 2/3 q>4/6\5 6/7`,
    ),
  },
]
