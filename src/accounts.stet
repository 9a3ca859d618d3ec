// Operators' accounts. An account's name is its email address.
import json { Json }
import server/account
import server/http { Anyone, NoLimit, Request, Response, SignedIn }
import server/members
import server/password_reset
import server/verbs { Verbs }
import ./state { database }

pub fn add_routes(edit router: http.Router<Text>) {
  router.write("POST /logout", log_out)
  router.write("POST /forgot", mail_reset_code)

  // These hash a password, so they get a longer time limit.
  router.with(members.slow, group => {
    group.write("POST /join", join)
    group.write("POST /login", log_in)
    group.write("POST /reset", reset_password)
  })
}

// The library limits how often each of these public routes can be called.
fn join(_: Anyone<NoLimit>, request: Request) -> Response {
  members.sign_up_by_name(request, database)
}

fn log_in(_: Anyone<NoLimit>, request: Request) -> Response {
  members.log_in_by_name(request, database)
}

data Forgot is Json { name: Text }

// The reply is the same whether or not there's such an account.
fn mail_reset_code(_: Anyone<NoLimit>, request: Request, forgot: Forgot) -> Response {
  password_reset.request_code(request, forgot.name, database)
  http.empty(202)
}

data Reset is Json { code: Text, password: account.Password }

fn reset_password(_: Anyone<NoLimit>, request: Request, reset: Reset) -> Response {
  password_reset.finish(request, reset.code, reset.password, database, (_, _) => http.empty(204))
}

fn log_out(caller: SignedIn<Text>, request: Request) -> Response {
  members.log_out(request, caller, database)
}
