// Sweep What Nobody Holds, a puzzle about pointers and garbage collection.
import site
import ./levels/course
import ./play
import ./views/board { Board }
import ./views/goal { Goal }
import ./views/outcome { Outcome }
import ./views/pieces { Diagram }
import ./views/program { Program }
import ./views/toolbar { Toolbar, press_key }
import ./views/top_bar { TopBar }
import ./words

const config = site.Config { base: "./" }

view Page() {
  level = play.current

  <div class="page" on.keydown={press_key(event)}>
    <TopBar/>
    <main>
      <section class="brief">
        <p class="eyebrow">"Level {course.number(level)} of {course.levels.size}"</p>
        <h2>{level.title}</h2>
        <p>{level.brief}</p>
      </section>
      <section class="play" aria-label="Memory">
        <div class="room">
          <Board key={level.id}/>
          <p class="remark" class.alarm={not play.game.losses().is_empty()} role="status">
            {words.remark(play.game, play.held, play.notice)}
          </p>
        </div>
        <Toolbar/>
      </section>
      <aside>
        if play.is_won { <Outcome/> } else { <Goal/> }
        <Program/>
      </aside>
    </main>
  </div>
}
