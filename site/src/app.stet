// Sweep What Nobody Holds, a puzzle about pointers and garbage collection.
import site
import widgets/dialog
import ./address
import ./levels/course
import ./levels/level { Level }
import ./player
import ./progress
import ./rules/attempt { Attempt }
import ./views/room { Room }
import ./views/stars { Stars }
import ./views/goal { Goal }
import ./views/maker/screens { LayingOut, SettingGoal }
import ./views/outcome { Outcome }
import ./views/program { Program }
import ./views/toolbar { Toolbar, press_key }
import ./views/top_bar { TopBar }
import ./words
import ./workshop
import ./making/draft { Draft }

const config = site.Config { base: "./" }

// No control can edit the layout, start over or declare a goal except by the function that asks.
claim never uses Draft.carry_out except [workshop.grant]
claim never uses Draft.after except [Draft.carry_out]

view Page() {
  <div class="page" on.keydown={press_key(event)}>
    <TopBar/>
    match address.scene {
      :playing(played) => if player.current is some(attempt) {
        <Playing played={played} attempt={attempt}/>
      }
      :laying_out => <LayingOut/>
      :setting_goal => if workshop.rehearsal is some(game) { <SettingGoal game={game}/> }
      :broken_link => <BrokenLink/>
    }
    <dialog.ConfirmDialog/>
  </div>
}

view Playing(played: Level, attempt: Attempt) {
  <main>
    <section class="brief">
      <p class="eyebrow">
        if played.kind is :built_in {
          "Level {course.number(played)} of {course.levels.size}"
        } else {
          "A made level"
          if progress.best(played) is some(best) {
            " · best {best} "<Stars earned={progress.stars(played)}/>
          }
        }
      </p>
      <h2>{played.title}</h2>
      <p>{played.brief}</p>
    </section>
    <section class="play" aria-label="Memory">
      <Room game={attempt.game} report={words.goal_report(attempt)}/>
      <Toolbar played={played} moves={attempt.game.turns.size}/>
    </section>
    <aside>
      if player.is_won {
        <Outcome played={played} moves={attempt.game.turns.size}/>
      } else {
        <Goal attempt={attempt}/>
      }
      <Program turns={attempt.game.turns}/>
    </aside>
  </main>
}

view BrokenLink() {
  <main class="broken-link">
    <h2>"This link doesn’t open a level"</h2>
    <p>
      "It may have been cut short or changed on its way here. Ask whoever sent it for a fresh copy."
    </p>
    <a class="button primary" href="?">"Play the {course.levels.size} levels"</a>
  </main>
}
