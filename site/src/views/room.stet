// The board, and what the janitor says about it.
import ../play
import ../words
import ./board { Board }

pub view Room() {
  <div class="room">
    <Board key={play.current?.id else ""}/>
    <p class="remark" class.alarm={play.has_losses} role="status">
      {words.remark(play.game, play.held, play.notice, play.current)}
    </p>
  </div>
}
