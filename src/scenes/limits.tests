// The limits of 100 games for a player, and three challenges to one opponent.
import tasks
import server/scenarios { TestClient, minute, wait }
import ../main { with_server }
import ../samples { point }
import ./steps { is_refused, sign_up, stock_catalog }

// There are enough for 100 challenges, at three each.
fn sign_up_rivals() -> List<TestClient> { List.filled_by(34, index => sign_up("rival{index}")) }

test "a player keeps at most 100 games, however many challenges they're sent" with scenarios {
  with_server(() => {
    (catalog, ann, bo) = (stock_catalog(), sign_up("ann"), sign_up("bo"))
    rivals = sign_up_rivals()
    for index in 0..100 {
      expect ann.post("/games", catalog.challenge("rival{index / 3}")).status() == 201
      expect rivals[index / 3].post("/games", catalog.challenge("bo")).status() == 201
    }

    // That's the reason given, even for a fourth challenge to one opponent.
    for opponent in ["bo", "rival0"] {
      refused = ann.post("/games", catalog.challenge(opponent))
      expect is_refused(refused, 409, "conflict") and refused.contains("100 games")
    }

    path = "/games/{bo.post("/games", catalog.challenge("ann")).text_at("id")}"
    unaccepted = ann.post("{path}/accept", catalog.acceptance())
    expect is_refused(unaccepted, 409, "conflict")
    expect unaccepted.text_at("message") == "You have 100 games. Delete one first."
  })
}

test "a player who has 100 games is told that first, until she deletes one" with scenarios {
  with_server(() => {
    (catalog, ann, bo, cy) = (stock_catalog(), sign_up("ann"), sign_up("bo"), sign_up("cy"))
    finished = List.filled_by(96, _ => {
      game = catalog.start(ann, cy)
      expect ann.post("{game.path}/resign", "").status() == 204
      game.path
    })

    (to_bo, to_cy) = (catalog.challenge("bo"), catalog.challenge("cy"))
    for _ in 0..3 { expect ann.post("/games", to_bo).status() == 201 }
    expect is_refused(ann.post("/games", to_bo), 409, "too_many_challenges")
    expect ann.post("/games", to_cy).status() == 201
    for challenge in [to_bo, to_cy] {
      refused = ann.post("/games", challenge)
      expect is_refused(refused, 409, "conflict")
      expect refused.text_at("message") == "You have 100 games. Delete one first."
    }

    expect ann.delete(finished[0]).status() == 204
    expect is_refused(ann.post("/games", to_bo), 409, "too_many_challenges")
    expect ann.post("/games", to_cy).status() == 201
    expect bo.get("/games").int_at("games.size") == 3
  })
}

test "a lapsed challenge is gone for both players within a minute, and leaves room for another"
    with scenarios {
  with_server(() => {
    (catalog, ann, _) = (stock_catalog(), sign_up("ann"), sign_up("bo"))
    rivals = sign_up_rivals()
    paths = List.filled_by(100, index => {
      "/games/{ann.post("/games", catalog.challenge("rival{index / 3}")).text_at("id")}"
    })

    expect ann.post("/games", catalog.challenge("bo")).status() == 409

    wait(6 * minute)
    for player in [ann] + rivals { expect player.get("/games").int_at("games.size") == 0 }
    for index in [0, 99] {
      expect ann.get(paths[index]).status() == 404
        and rivals[index / 3].get(paths[index]).status() == 404
    }

    expect ann.post("/games", catalog.challenge("bo")).status() == 201
  })
}

test "a player may have three challenges open to the same opponent" with scenarios {
  ending = each("accept", "decline", "withdraw")
  with_server(() => {
    (catalog, _, bo, cy) = (stock_catalog(), sign_up("ann"), sign_up("bo"), sign_up("cy"))
    to_bo = catalog.challenge("bo")
    paths = List.filled_by(3, _ => "/games/{cy.post("/games", to_bo).text_at("id")}")
    expect is_refused(cy.post("/games", to_bo), 409, "too_many_challenges")
    expect is_refused(cy.post("/games", catalog.challenge("BO")), 409, "too_many_challenges")
    expect is_refused(
      cy.post("/games", catalog.challenge("bo", [catalog.place(point(595, 50))])),
      400,
      "outside_home",
    )
    expect cy.post("/games", catalog.challenge("ann")).status() == 201
    expect bo.post("/games", catalog.challenge("cy")).status() == 201

    match ending {
      "accept" => expect bo.post("{paths[1]}/accept", catalog.acceptance()).status() == 200
      "decline" => expect bo.delete(paths[1]).status() == 204
      else => expect cy.delete(paths[1]).status() == 204
    }

    expect cy.post("/games", to_bo).status() == 201
    expect is_refused(cy.post("/games", to_bo), 409, "too_many_challenges")
  })
}

test "of five challenges at once to one opponent, three count" with scenarios {
  with_server(() => {
    (catalog, ann, bo) = (stock_catalog(), sign_up("ann"), sign_up("bo"))
    statuses = simulate(
      only: [],
      () => tasks.map_index(5, _ => ann.post("/games", catalog.challenge("bo")).status()),
    )
    expect statuses.sorted() == [201, 201, 201, 409, 409]
    expect bo.get("/games").int_at("games.size") == 3
  })
}
