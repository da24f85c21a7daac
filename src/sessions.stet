// Signing in from a lab host.
import json { Json }
import server/account
import server/http { Anyone, NoLimit, Request, Response }
import server/members
import server/verbs { Verbs }
import ./database { accounts }

pub fn add_routes(edit router: http.Router<Text>) {
  router.with(members.slow, group => group.write("POST /sessions", sign_in))
}

data Login is Json { name: Text, password: account.Password }

// The library slows down wrong passwords, and adds the session's token to the reply.
fn sign_in(_: Anyone<NoLimit>, request: Request, login: Login) -> Response {
  members.log_in(request, members.Login(login.name, login.password), accounts, (_, _) => {
    http.json(201, "\{}")
  })
}
