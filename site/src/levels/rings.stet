// Cycles, which a collector that only counted arrows would never free.
import ./level { Level, puzzle }

pub const levels: List<Level> = [
  Level {
    id: "ring",
    title: "Holding hands",
    brief: "Point G straight at O. Each box of the ring will still have an arrow pointing at it. "
      + "Will that save them?",
    lesson: "Counting the arrows into each box would keep that ring forever. The janitor starts "
      + "from the handles instead, and never gets there.",
    par: 1,
    puzzle: puzzle(
      places: "p@90,110 q@70,360 G@210,250 O@340,410 A@400,230 B@530,90 C@670,220 D@540,360",
      start: "p>G>A>B>C>D>A D:O q>G",
      goal: "p>G>O q>G",
    ),
  },
  Level {
    id: "gem",
    title: "Save the gem",
    brief: "Throw the ring away, but keep its gem. Leave A and ★ pointing at each other.",
    lesson: "One arrow into a ring keeps all of it alive. That’s how programs with a collector "
      + "still leak: something small holds something large.",
    par: 2,
    puzzle: puzzle(
      places: "p@80,120 q@170,420 A@220,230 B@370,110 C@540,80 D@670,230 E@540,370 ★@370,330",
      start: "p>A>B>C>D>E>★>B q>A",
      goal: "p>A>★>A q>A",
    ),
  },
  Level {
    id: "odd",
    title: "Odd ones in",
    brief: "Drop the even numbers from the ring, and make the odd ones go round the other way.",
    lesson: "Each box left the ring as it would leave a chain, when the last arrow that led to "
      + "it was pointed elsewhere.",
    par: 5,
    puzzle: puzzle(
      places: "p@100,250 q@660,250 1@275,210 2@380,70 3@485,210 4@565,400 5@380,390 6@195,400",
      start: "p>6>1>2>3>4>5>6 q>4",
      goal: "p>1>5>3>1 q>3",
    ),
  },
  Level {
    id: "roundabout",
    title: "Wrong-way roundabout",
    brief: "Make the ring turn the other way. Keep all four boxes, and leave the handles as "
      + "you found them.",
    lesson: "Halfway through, the ring wasn’t a ring at all. A structure may be broken while "
      + "you work on it, as long as you hold every piece.",
    par: 6,
    puzzle: puzzle(
      places: "p@110,250 q@650,250 A@280,150 B@480,150 C@480,350 D@280,350",
      start: "p>A>B>C>D>A q>C",
      goal: "p>A>D>C>B>A q>C",
    ),
  },
  Level {
    id: "wedding",
    title: "Wedding rings",
    brief: "Join the rings into one. Only two arrows are wrong, but neither is safe to move yet.",
    lesson: "With no variable to spare, you kept a box safe in another box’s arrow. Any pointer "
      + "can be a temporary, if you put it back.",
    par: 6,
    puzzle: puzzle(
      places: "p@80,70 q@680,430 A@130,250 B@290,150 C@290,350 D@470,150 E@630,250 F@470,350",
      start: "p>A>B>C>A q>E>F>D>E",
      goal: "p>A>B>D>E>F>C>A q>E",
    ),
  },
]
