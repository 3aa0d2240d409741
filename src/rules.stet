// The tests behind `State.rules`, which names each one. They compare the State before and after a
// change that `user_id` made.
import ./state { State }

pub fn only_host_changes_game(before: State, after: State, user_id: Str) -> Bool {
  after.games.all_old_rows(before.games, game => game.host_id == user_id)
    and after.games.all_new_values(before.games, game => game.host_id, id => id == user_id)
}

pub fn players_join_by_choice(before: State, after: State, user_id: Str) -> Bool {
  after.players.all_changes(before.players, ((code, id), _, player) => {
    id == user_id or (player is none and before.games.get(code)?.host_id == user_id)
  })
}

// An icon and its word are only removed along with their game.
pub fn deal_is_fixed(before: State, after: State) -> Bool {
  same_answers = after.answers.all_changes(before.answers, ((code, _), old_answer, _) => {
    old_answer is none or not after.games.has(code)
  })

  same_icons = after.icons.all_changes(before.icons, ((code, _), old_icon, new_icon) => {
    previous = old_icon else return true
    icon = new_icon else return not after.games.has(code)
    icon.artist_id == previous.artist_id and icon.labels == previous.labels
  })

  same_answers and same_icons
}

// A peek is never forgotten, so it bars its player at every later size too.
pub fn judges_are_fair(before: State, after: State) -> Bool {
  peeks_are_kept = after.peeks.all_changes(before.peeks, ((code, _, _), _, peek) => {
    peek is not none or not after.games.has(code)
  })

  peeks_are_kept
    and after.guesses.all_changes(before.guesses, ((code, number, _, judge_id), _, guess) => {
      if guess is none { return true }
      icon = after.icons.get((code, number)) else return false
      icon.artist_id != judge_id and not after.peeks.has((code, number, judge_id))
    })
}

pub fn guesses_are_genuine(before: State, after: State, user_id: Str) -> Bool {
  after.guesses.all_changes(before.guesses, ((code, number, side, judge_id), _, guess) => {
    if guess is none { return not after.games.has(code) }
    icon = after.icons.get((code, number)) else return false
    is_open = after.games.get(code)?.phase == :guessing and icon.status is :in_play
    judge_id == user_id
      and after.players.has((code, judge_id))
      and is_open
      and icon.picture.side == side
  })
}
