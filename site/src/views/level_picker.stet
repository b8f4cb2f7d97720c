// A dialog with a picture of each level. None is locked, so a teacher can send a class to any.
import ../address
import ../levels/course
import ../levels/level { Level }
import ../progress
import ./pieces { Diagram }
import ./stars { Stars }
import ./titled_dialog { TitledDialog }

pub view LevelPicker(on.close) {
  <TitledDialog class="picker" title="Choose a level" on.close={on.close()}>
    for chapter in course.chapters {
      <section>
        <h3 class="eyebrow">{chapter.title}</h3>
        <div class="shelf">
          for choice in chapter.levels { <LevelCard choice={choice} on.choose={on.close()}/> }
        </div>
      </section>
    }
  </TitledDialog>
}

view LevelCard(choice: Level, on.choose) {
  live is_current = choice.id == address.open_level?.id

  <a
    class="level-card"
    href="?level={choice.id}"
    aria-current={if @is_current { "page" }}
    autofocus={@is_current}
    on.click={on.choose()}
  >
    <Diagram floor={choice.puzzle.floor} memory={choice.puzzle.start} aria-hidden="true"/>
    <b>"{course.number(choice)}. {choice.title}"</b>
    <span class="record">
      <Stars earned={progress.stars(choice)}/>
      <small>
        if progress.best(choice) is some(best) { "best {best}, " }
        "par {choice.par}"
      </small>
    </span>
  </a>
}
