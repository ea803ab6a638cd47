// The report in a played turn's replay.
import server/scenarios { kill, minute, start, wait }
import ../main { with_server }
import ../samples { point }
import ./steps {
  fates_in, sign_up, start_behind_a_screen, start_duel, start_example, start_pairs, take_cover,
  watchers_in,
}

test "a replay's report tells of friends whose paths crossed, and just in that turn"
    with scenarios {
  with_server(() => {
    game = start_pairs(face_away: true)
    crossing = `{"pieces":[{"piece":0,"orders":[{"move":{"x":200,"y":120}}]},`
      + `{"piece":1,"orders":[{"move":{"x":100,"y":120}}]}]}`
    expect game.ann.put("{game.path}/turns/1/orders", crossing).status() == 204
    wait(minute + 5s)
    (south, north) = (game.replay(game.ann, 1), game.replay(game.bo, 1))
    expect fates_in(south) == [[139, 59, 0, 51, 14], [161, 59, 0, 51, 14]]
    expect fates_in(north) == [[100, 580, 0, 0, 0], [200, 580, 0, 0, 0]]
    expect watchers_in(south) == [[], []] and watchers_in(north) == [[], []]

    wait(minute)
    expect fates_in(game.replay(game.ann, 2)) == [[139, 59, 0, 0, 0], [161, 59, 0, 0, 0]]
  })
}

test "a replay's report goes by the last orders that were saved" with scenarios {
  with_server(() => {
    game = start_duel()
    expect game.order(game.ann, 1, `[{"pause":60}]`).status() == 204
    expect game.order(game.ann, 1, take_cover).status() == 204
    wait(minute + 5s)
    expect game.replay(game.ann, 1).json_at("report")
      == `[{"piece":0,"end":{"at":{"x":180,"y":185},"pose":"crouching","watch":0},"hits":0,`
        + `"steps_blocked":0,"steps_undone":0,`
        + `"seen_by":[{"piece":0,"first_step":1,"steps":17,"most_exposed":31}]}]`
    north = game.replay(game.bo, 1)
    expect fates_in(north) == [[180, 520, 1, 0, 0]] and watchers_in(north) == [[(0, 1, 17, 100)]]
  })
}

test "the turn that ends a game has its report, and no report changes afterward" with scenarios {
  with_server(() => {
    game = start_duel()
    expect game.order(game.ann, 1, `[{"pause":20},{"move":{"x":180,"y":185}}]`).status() == 204
    expect game.order(game.bo, 1, `[{"pause":20},{"move":{"x":180,"y":380}}]`).status() == 204
    wait(minute + 5s)
    first = [game.ann, game.bo].map(player => game.replay(player, 1))
    expect first.map(fates_in) == [[[180, 185, 0, 0, 0]], [[180, 380, 2, 0, 0]]]
    expect first.map(watchers_in) == [[[(0, 1, 60, 31)]], [[(0, 1, 60, 100)]]]

    expect game.order(game.ann, 2, `[{"pause":12}]`).status() == 204
    expect game.order(game.bo, 2, `[{"pause":30},{"pose":"crouching"}]`).status() == 204
    wait(minute)
    expect game.ann.get(game.path).text_at("status") == "over"
    last = [game.ann, game.bo].map(player => game.replay(player, 2))
    expect last.map(fates_in) == [[[180, 185, 0, 0, 3]], [[180, 380, 3, 0, 22]]]
    expect last.map(watchers_in) == [[[(0, 1, 9, 24)]], [[(0, 1, 9, 100)]]]
    expect last[1].text_at("report.0.end.pose") == "standing"
    expect game.replay(game.bo, 1).body == first[1].body

    reports = [first[0], last[0]].map(reply => reply.json_at("report"))
    expect [1, 2].map(turn => game.replay(game.ann, turn).json_at("report")) == reports
    kill()
    start([])
    expect [1, 2].map(turn => game.replay(game.ann, turn).json_at("report")) == reports
    expect game.bo.delete("/me").status() == 204
    wait(10s)
    expect [1, 2].map(turn => game.replay(game.ann, turn).json_at("report")) == reports
  })
}

test "a figure that's put out is in that turn's report, and not in the next" with scenarios {
  with_server(() => {
    (south, north) = ([point(20, 80), point(60, 80)], [point(20, 520), point(60, 520)])
    game = start_example(sign_up("ann"), sign_up("bo"), south, north)
    expect game.order(game.ann, 1, `[{"move":{"x":20,"y":230}},{"pause":36}]`).status() == 204
    expect game.order(game.bo, 1, `[{"move":{"x":20,"y":460}}]`).status() == 204
    wait(minute + 5s)
    first = game.replay(game.ann, 1)
    expect fates_in(first) == [[20, 230, 3, 0, 31], [60, 80, 1, 0, 0]]
    expect watchers_in(first)
      == [[(0, 1, 29, 100), (1, 1, 29, 100)], [(0, 1, 30, 100), (1, 1, 60, 100)]]

    wait(minute)
    second = game.replay(game.ann, 2)
    expect second.int_at("report.0.piece") == 1 and fates_in(second) == [[60, 80, 1, 0, 0]]
    expect watchers_in(second) == [[(1, 1, 60, 100)]]
  })
}

test "an unseen enemy gives cover in a rehearsal's report, but not in a replay's" with scenarios {
  with_server(() => {
    game = start_behind_a_screen()
    guesses = `{"enemies":[{"piece":0,"at":{"x":300,"y":590},"watch":170},`
      + `{"piece":1,"at":{"x":300,"y":311},"watch":0}]}`
    rehearsed = game.rehearse(game.ann, 1, guesses)
    wait(minute + 5s)
    played = game.replay(game.ann, 1)
    expect played.json_at("frames") == rehearsed.json_at("frames")
    expect watchers_in(rehearsed) == [[(0, 1, 60, 1)], [(0, 1, 60, 100)]]
    expect watchers_in(played) == [[(0, 1, 60, 100)], [(0, 1, 60, 100)]]
  })
}
