// Operators' accounts. An account's name is its email address.
import error
import json { Json }
import unicode
import server/account
import server/email_codes
import server/http { Anyone, NoLimit, Request, Response, SignedIn }
import server/members
import server/password_reset
import server/saved_state { Draft }
import server/verbs { Verbs }
import ./state { database }

pub fn add_routes(edit router: http.Router<Text>) {
  router.write("POST /logout", log_out)
  router.write("POST /join-code", mail_join_code)
  router.write("POST /forgot", mail_reset_code)

  // These hash a password, so they get a longer time limit.
  router.with(members.slow, group => {
    group.write("POST /join", join)
    group.write("POST /login", log_in)
    group.write("POST /reset", reset_password)
  })
}

data CodeWanted is Json { name: Text }

// The library limits how often each of these public routes can be called.
fn mail_join_code(_: Anyone<NoLimit>, request: Request, wanted: CodeWanted) -> Response {
  email_codes.request(request, wanted.name, database)
  http.empty(202)
}

data Join is Json { name: Text, password: account.Password, code: Text }

// Joining needs a mailed code, so that nobody can take an address that isn't theirs, and a mistyped
// one is found now and not on the day that the password is forgotten.
fn join(_: Anyone<NoLimit>, request: Request, form: Join) -> Response {
  // Check this first too, or the sign-up's 409 would tell anyone which addresses have accounts.
  if not email_codes.is_valid(form.name, form.code, database) {
    fail error.forbidden(code: "bad_code")
  }

  login = members.Login(form.name, form.password)
  members.sign_up_and_log_in(request, login, database, (Draft { tx, .. }, member) => {
    email_codes.confirm(edit tx, member.owner(), form.code, database)
    http.json(201, json.object().put("id", member.id).put("name", member.name).finish())
  })
}

fn log_in(_: Anyone<NoLimit>, request: Request) -> Response {
  members.log_in_by_name(request, database)
}

// The reply is the same whether or not there's such an account.
fn mail_reset_code(_: Anyone<NoLimit>, request: Request, wanted: CodeWanted) -> Response {
  password_reset.request_code(request, wanted.name, database)
  http.empty(202)
}

data Reset is Json { code: Text, password: account.Password }

fn reset_password(_: Anyone<NoLimit>, request: Request, reset: Reset) -> Response {
  code = unicode.trim(reset.code)  // It may have been pasted from the mail.
  password_reset.finish(request, code, reset.password, database, (_, _) => http.empty(204))
}

fn log_out(caller: SignedIn<Text>, request: Request) -> Response {
  members.log_out(request, caller, database)
}
