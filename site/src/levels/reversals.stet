// Chains to reverse. The textbook does it with three variables, and here there are two.
import ./level { Level, puzzle }

pub const levels: List<Level> = [
  Level {
    id: "ten",
    title: "Ten in the net",
    brief: "Reverse the chain. It reads TEN! from p now, and has to read NET! from q.",
    lesson: "No box moved. Reversing a list in place only turns its arrows round.",
    par: 4,
    puzzle: puzzle(
      places: "p@120,250 q@640,250 T@300,170 E@460,170 N@460,330 !@300,330",
      start: "p>T>E>N>! q>N",
      goal: "q>N>E>T>! p>T",
    ),
  },
  Level {
    id: "rats",
    title: "Rats!",
    brief: "Reverse STAR! into RATS! Each handle only reaches its own side of the arch.",
    lesson: "Each handle stepped inward to hold a box while its arrow was turned, and then "
      + "stepped back.",
    par: 8,
    puzzle: puzzle(
      places: "p@110,220 q@650,220 !@380,440 S@270,310 T@290,110 A@470,110 R@490,310",
      start: "p>S>T>A>R>! q>R",
      goal: "q>R>A>T>S>! p>S",
    ),
  },
  Level {
    id: "trams",
    title: "Smart trams",
    brief: "Reverse SMART! into TRAMS! Neither handle can reach the A, so the boxes will have "
      + "to hold it for you.",
    lesson: "Some arrows had to point the wrong way for a while before they could point the "
      + "right way.",
    par: 10,
    puzzle: puzzle(
      places: "p@110,290 q@650,290 !@380,450 S@270,330 M@230,140 A@380,140 R@530,140 T@490,330",
      start: "p>S>M>A>R>T>! q>T",
      goal: "q>T>R>A>M>S>! p>S",
    ),
  },
  Level {
    id: "repaid",
    title: "Repaid in full",
    brief: "Reverse DIAPER! into REPAID! Six letters, two handles, and a far end that neither "
      + "of them can reach.",
    lesson: "The textbook reverses a list with three variables. You did it with two, and a "
      + "janitor at your heels.",
    par: 12,
    puzzle: puzzle(
      places: "p@460,50 q@460,450 !@690,250 D@540,170 I@380,170 A@220,170 P@220,330 E@380,330 R@540,330",
      start: "p>D>I>A>P>E>R>! q>R",
      goal: "q>R>E>P>A>I>D>! p>D",
    ),
  },
]
