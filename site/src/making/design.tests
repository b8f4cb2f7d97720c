import ./samples { designed, roomy_tree, slowest, small_arrows, small_design, small_places }

fn opened(design: Design) -> Level { design.to_level() else panic("the design breaks a rule") }

test "par is the fewest moves, whatever the maker took, unless the level is roomy" {
  set_time_limit(2m)
  (design, par, is_roomy) =
    each((small_design("q>C A>C q>A"), 1, false), (slowest(), 16, false), (roomy_tree(), 3, true))
  made = opened(design)
  expect made.par == par and made.is_roomy() == is_roomy
}

test "a doubly linked list of six is allowed, and is roomy" {
  set_time_limit(2m)
  spots = "p@80,170 q@80,330 A@230,170 B@390,170 C@550,170 D@550,330 E@390,330 F@230,330"
  expect opened(designed(spots, "p>A>B>C>D>E>F q>F~E~D~C~B~A", "A>E")).is_roomy()
}

test "a title has 1 to 40 characters and a brief up to 200, however many bytes they take" {
  letter = each("a", "é", "★", "🧹")
  (title, brief, is_allowed) =
    each((1, 0, true), (40, 200, true), (0, 0, false), (41, 0, false), (1, 201, false))
  design = Design {
    ..small_design("A>C"),
    title: letter.repeat(title),
    brief: letter.repeat(brief),
  }

  expect (design.to_level() is not none) == is_allowed
}

test "a level's id depends on its places, start and goal, and on nothing else" {
  design = small_design("A>C")
  id = opened(design).id
  expect id
    == "made: A@250,250 B@430,150 C@430,350 p@100,150 q@250,420; "
      + "A.next=B B.next=C p.next=A q.next=A; A.next=C p.next=A q.next=A"
  alike = [
    Design { ..design, title: "Quiz", brief: "Drop B." },
    Design { ..design, places: design.places.reversed(), arrows: design.arrows.reversed() },
    small_design("q>C A>C q>A"),
  ]
  unlike = [
    small_design("B>A"),
    designed(small_places.replace("B@430", "B@431"), small_arrows, "A>C"),
    designed(small_places, "p>A>B~C q>A", "A>C"),
  ]
  expect alike.all(other => opened(other).id == id) and unlike.all(other => opened(other).id != id)
}
