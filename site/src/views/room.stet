// The board, and what the janitor says about it.
import ../address
import ../hand
import ../player
import ../rules/game { Game }
import ../words
import ./board { Board }

pub view Room(game: Game, report: Str) {
  <div class="room">
    <Board key={address.open_level?.id else ""} game={game}/>
    <p class="remark" class.alarm={player.has_losses} role="status">
      {words.remark(game, hand.arrow, hand.notice, report)}
    </p>
  </div>
}
