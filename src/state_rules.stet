// The tests that `State.rules` makes of each change, in its order. They check the routes and jobs,
// so they state each limit for themselves, and nothing else calls them.
part of state

fn only_sculptor_changes_catalog(before: State, after: State, role: Int) -> Bool {
  is_sculptor = role >= sculptor_role
  after.figures.all_changes(before.figures, (_, _, _) => is_sculptor)
    and after.tabletops.all_changes(before.tabletops, (_, _, _) => is_sculptor)
}

// A row's owner decides who can read it.
fn seats_have_true_owners(before: State, after: State) -> Bool {
  after.seats.all_changes(before.seats, ((player, id), _, seat) => {
    seat is none
      or (seat?.owner == player and after.games.get(id) is some(game) and game.has_player(player))
  })
}

fn seats_change_in_time(before: State, after: State, user_id: Str, now: Moment) -> Bool {
  after.seats.all_changes(before.seats, ((player, id), old_seat, seat) => {
    if old_seat is none or seat is none { return true }

    old_game = before.games.get(id) else return false
    if old_game.is_due(now) {
      after.games.get(id)?.turns_played == old_game.turns_played + 1
    } else {
      player == user_id
    }
  })
}

fn games_start_in_time(before: State, after: State, now: Moment) -> Bool {
  all_edited_games(before, after, (earlier, later) => {
    later.lapses_at == earlier.lapses_at
      and (later.phase is :challenged or not earlier.has_lapsed(now))
  })
}

fn turns_are_on_time(before: State, after: State, now: Moment) -> Bool {
  all_edited_games(before, after, (earlier, later) => {
    later.turns_played == earlier.turns_played
      or (later.turns_played == earlier.turns_played + 1 and earlier.is_due(now))
  })
}

fn replays_stand(before: State, after: State) -> Bool {
  after.replays.all_changes(before.replays, ((player, _, _), old_replay, replay) => {
    replay is none or (old_replay is none and replay?.owner == player)
  })
}

fn results_stand(before: State, after: State) -> Bool {
  after.games.all_changes(before.games, (id, old_game, game) => {
    earlier = old_game else return true
    later = game else return not after.has_seats_at(id, earlier)
    earlier.outcome() is none or later == earlier
  })
}

fn games_in_play_keep_seats(before: State, after: State) -> Bool {
  after.seats.all_changes(
    before.seats,
    ((_, id), _, seat) => seat is not none or after.games.get(id)?.deadline() is none,
  )
}

fn keeps_few_games(after: State, user_id: Str) -> Bool { after.games_joined(user_id) <= 100 }

// It looks only at new games, since earlier releases saved more challenges, and those stay.
fn opens_few_challenges(before: State, after: State, now: Moment) -> Bool {
  after.games.all_changes(before.games, (_, old_game, game) => {
    if old_game is none and game is some(added) {
      after.open_challenges(added.players, now) <= 3
    } else {
      true
    }
  })
}

// Returns whether `rule` is true of each game that was edited, as it was and as it is now.
inline fn all_edited_games(before: State, after: State, rule: fn(Game, Game) -> Bool) -> Bool {
  after.games.all_changes(before.games, (_, old_game, game) => match (old_game, game) {
    (some(earlier), some(later)) => rule(earlier, later)
    else => true
  })
}
