// Sweep What Nobody Holds, a puzzle about pointers and garbage collection.
import icons { Icon }
import site
import ./levels/course
import ./views/pieces { Diagram }
import ./words

const config = site.Config { base: "./" }

view Page() {
  level = course.levels[0]

  <div class="page">
    <header>
      <h1><Icon name={icons.brush_cleaning}/>"Sweep What Nobody Holds"</h1>
    </header>
    <main>
      <section class="brief">
        <p class="eyebrow">"Level {course.number(level)} of {course.levels.size}"</p>
        <h2>{level.title}</h2>
        <p>{level.brief}</p>
      </section>
      <section class="play" aria-label="Memory">
        <Diagram floor={level.puzzle.floor} memory={level.puzzle.start}/>
      </section>
      <aside>
        <section class="goal">
          <h3 class="eyebrow">"Goal"</h3>
          <Diagram
            floor={level.puzzle.floor}
            memory={level.puzzle.goal}
            role="img"
            aria-label={words.description(level.puzzle.goal)}
          />
        </section>
      </aside>
    </main>
  </div>
}
