// A dialog with a picture of each level. None is locked, so a teacher can send a class to any.
import icons { Icon }
import widgets/dialog
import ../address
import ../levels/course
import ../levels/level { Level }
import ../progress
import ./pieces { Diagram, goal_picture }
import ./stars { Stars }

pub view LevelPicker(on.close) {
  <dialog.Dialog class="picker" aria-label="Choose a level" on.close={on.close()}>
    <header>
      <h2>"Choose a level"</h2>
      <button class="ghost icon" aria-label="Close" on.click={on.close()}>
        <Icon name={icons.x}/>
      </button>
    </header>
    for chapter in course.chapters {
      <section>
        <h3 class="eyebrow">{chapter.title}</h3>
        <div class="shelf">
          for choice in chapter.levels { <LevelCard choice={choice} on.choose={on.close()}/> }
        </div>
      </section>
    }
  </dialog.Dialog>
}

view LevelCard(choice: Level, on.choose) {
  live is_current = choice.id == address.open_level?.id

  <a
    class="level-card"
    href="?level={choice.id}"
    aria-current={if @is_current { "page" }}
    autofocus={@is_current}
    on.click={on.choose()}
  >
    <Diagram
      floor={choice.puzzle.floor}
      memory={choice.puzzle.start}
      picture={goal_picture + course.number(choice)}
      aria-hidden="true"
    />
    <b>"{course.number(choice)}. {choice.title}"</b>
    <span class="record">
      <Stars earned={progress.stars(choice)}/>
      <small>
        if progress.best(choice) is some(best) { "best {best}, " }
        "par {choice.par}"
      </small>
    </span>
  </a>
}
