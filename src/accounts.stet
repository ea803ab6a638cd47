// Signing up, logging in and leaving, and who the sculptor is.
import settings
import server/account
import server/http { Anyone, NoLimit, Request, Response, SignedIn }
import server/members { Member, Members }
import server/rules
import server/saved_state { Tx }
import server/verbs { Verbs }
import ./state { database, sculptor_role }

pub fn add_routes(edit router: http.Router<Text>) {
  router.write("POST /logout", log_out)

  // These hash a password, so they get a longer time limit.
  router.with(members.slow, group => {
    group.write("POST /join", join)
    group.write("POST /login", log_in)
    group.write("DELETE /me", leave)
  })
}

// server/members limits these two itself. Give any other route that lets anyone write a rate limit
// (`stet doc http.Limit`).
fn join(_: Anyone<NoLimit>, request: Request) -> Response {
  members.sign_up_by_name(request, database)
}

fn log_in(_: Anyone<NoLimit>, request: Request) -> Response {
  members.log_in_by_name(request, database)
}

fn log_out(caller: SignedIn<Text>, request: Request) -> Response {
  members.log_out(request, caller, database)
}

// Ten minutes after logging in, a member has to send their password to do this.
fn leave(caller: SignedIn<Text>, request: Request) -> Response {
  password = account.password_if_sent(request)
  members.delete_account(request, caller, password, database, password_grace: 600s)
}

// Call this as the server starts. A new sculptor replaces the others in the change that adds her,
// so that a crash can't leave two.
pub fn appoint_sculptor() {
  members.add_admin_from_env_with(
    "SCULPTOR_NAME",
    "SCULPTOR_PASSWORD",
    database,
    sculptor_role,
    (draft, added) => demote_sculptors(edit draft.tx, except: added.id),
  )

  // Data from an earlier release may have other sculptors beside the one who's named.
  name = settings.text("SCULPTOR_NAME") else return
  named = database.members().by_name(name) else return
  if named.role >= sculptor_role and sculptors(database.members()).size > 1 {
    database.change(rules.no_caller(), (_, tx) => demote_sculptors(edit tx, except: named.id))
  }
}

fn sculptors(everyone: Members) -> List<Member> {
  everyone.list().items.filter(member => member.role >= sculptor_role)
}

fn demote_sculptors(edit tx: Tx, except: Str) {
  for sculptor in sculptors(tx.members) {
    if sculptor.id != except {
      members.set_role(edit tx, sculptor.id, 0, members.allowed_by_app(), database)
    }
  }
}
