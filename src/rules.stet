// The rules that every change has to follow. The mutations refuse first, in their own words, so
// these are for the day that one of them has a bug. A rule that's followed by `proved require` is
// also proved never to be broken.
import server/saved_state { Tx }
import ./roles { Role }
import ./state { State }

pub fn check_names(before: State, after: State, edit tx: Tx) {
  only_own_name = after.names.all_changes(before.names, (id, _, _) => id == tx.user_id)
  is_staff = tx.role >= Role.staff.rank()
  tx.guard_rule("only staff can set someone else's name", only_own_name or is_staff)
}

pub fn check_games(before: State, after: State, edit tx: Tx) {
  by_host = after.games.all_old_rows(before.games, game => game.host_id == tx.user_id)
    and after.games.all_new_values(before.games, game => game.host_id, id => id == tx.user_id)
  kept_by_host = tx.keeps_rule("only its host can change a game", by_host)
  proved require kept_by_host
}

pub fn check_players(before: State, after: State, edit tx: Tx) {
  by_choice = after.players.all_changes(before.players, ((code, id), _, player) => {
    id == tx.user_id or (player is none and before.games.get(code)?.host_id == tx.user_id)
  })

  kept_by_choice = tx.keeps_rule("people join by choice, and only the host removes them", by_choice)
  proved require kept_by_choice
}
