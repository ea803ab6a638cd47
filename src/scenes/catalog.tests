// Entering, finding and withdrawing figures and tabletops.
import json
import server/scenarios { anonymous, minute, wait }
import ../main { with_server }
import ../samples { point, scout }
import ./steps {
  is_refused, log_in, sign_up, south_steps_out, start_match, stock_examples, walled_garden,
}

test "only the sculptor enters figures" with scenarios {
  with_server(() => {
    figure = json.encode(scout())
    expect anonymous().post("/figures", figure).status() == 401
    expect sign_up("ann").post("/figures", figure).status() == 403
    expect log_in("sue").post("/figures", figure).int_at("standing.cylinders.1.radius") == 4
  })
}

test "a figure's eyes can't be above its head" with scenarios {
  with_server(() => {
    (sue, figure) = (log_in("sue"), json.encode(scout()))
    expect sue.post("/figures", figure.replace(`"eye_height":29`, `"eye_height":32`)).status()
      == 201
    expect sue.post("/figures", figure.replace(`"eye_height":29`, `"eye_height":33`)).status()
      == 400
  })
}

test "anyone can look through the catalog, until the sculptor withdraws an entry" with scenarios {
  with_server(() => {
    (sue, ann) = (log_in("sue"), sign_up("ann"))
    for (kind, body) in [("figures", json.encode(scout())), ("tabletops", walled_garden())] {
      expect ann.post("/{kind}", body).status() == 403
      (first, second) = (sue.post("/{kind}", body), sue.post("/{kind}", body))
      path = "/{kind}/{first.text_at("id")}"
      expect anonymous().get(path).body == first.body
      next = anonymous().get("/{kind}?limit=1").text_at("next")
      expect anonymous().get("/{kind}?from={next}").int_at("{kind}.size") == 1

      expect ann.delete(path).status() == 403
      expect sue.delete(path).status() == 204
      expect anonymous().get(path).status() == 404
      expect anonymous().get("/{kind}").text_at("{kind}.0.id") == second.text_at("id")
    }
  })
}

test "a tabletop has to hold its obstacles, and keep the two homes apart" with scenarios {
  with_server(() => {
    sue = log_in("sue")
    for (good, bad, why) in [
      (`"x":300`, `"x":601`, "beyond its edge"),
      (`"x":300`, `"x":0`, "has no length"),
      (`"home_depth":100`, `"home_depth":200`, "home_depth"),
    ] {
      reply = sue.post("/tabletops", walled_garden().replace(good, bad))
      expect reply.status() == 400 and reply.contains(why)
    }
  })
}

test "a home may reach to half a millimetre from the middle" with scenarios {
  with_server(() => {
    tabletop = `{"name":"Odd","width":600,"depth":601,"home_depth":300,"obstacles":[]}`
    expect log_in("sue").post("/tabletops", tabletop).status() == 201
  })
}

test "a game outlasts the catalog's entries" with scenarios {
  with_server(() => {
    (game, sue) = (start_match(), log_in("sue"))
    for kind in ["figures", "tabletops"] {
      expect sue.delete("/{kind}/{sue.get("/{kind}").text_at("{kind}.0.id")}").status() == 204
    }

    expect game.order(game.ann, 1, south_steps_out).status() == 204
    wait(minute + 5s)
    expect game.ann.get(game.path).int_at("friends.0.stance.at.x") == 350
  })
}

test "a challenge keeps its withdrawn tabletop, but can't be accepted with a withdrawn figure"
    with scenarios {
  with_server(() => {
    (catalog, sue, ann, bo) = (stock_examples(), log_in("sue"), sign_up("ann"), sign_up("bo"))
    challenge =
      catalog.challenge("bo", [catalog.place(point(180, 80))], turn_seconds: none, turn_limit: none)
    path = "/games/{ann.post("/games", challenge).text_at("id")}"
    expect sue.delete("/figures/{catalog.figure}").status() == 204
    expect sue.delete("/tabletops/{catalog.tabletop}").status() == 204

    [refused, accepted] = [catalog, stock_examples()].map(entries => {
      bo.post("{path}/accept", entries.acceptance([entries.place(point(180, 520))]))
    }) else panic("there are two")

    expect is_refused(refused, 400, "unknown_figure")
      and refused.text_at("field") == "squad[0].figure"
    expect accepted.status() == 200 and accepted.text_at("status") == "playing"
    expect accepted.text_at("tabletop.name") == "Garden"
    expect accepted.int_at("turn_seconds") == 86_400 and accepted.int_at("turn_limit") == 12
  })
}
