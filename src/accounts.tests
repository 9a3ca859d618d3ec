import tasks
import server/scenarios {
  becomes_true, checkpoint, consistently, count_writes_containing, move_clock, power_loss, set_peer,
  start, wait,
}
import ./samples { hockey }
import ./scenes {
  ask_for_code, code_in, try_joining, mailed_code, open_rink, reset, rink_with_both, sign_up,
  try_password, with_server,
}

with scenarios

test "joining needs the code that was mailed to that address" {
  with_server(() => {
    (anns, bos) = (mailed_code("/join-code", "ann"), mailed_code("/join-code", "bo"))
    expect try_joining("ann", bos).status() == 403
    expect try_joining("ann", anns).status() == 201

    // Only the address's owner can learn that it has an account.
    expect try_joining("ann", bos).status() == 403 and try_joining("ann", anns).status() == 409
  })
}

test "a reset replaces the password and ends old sessions, and the displays keep working" {
  with_server(() => {
    rink = open_rink(hockey)
    display = rink.add_display()
    code = mailed_code("/forgot", "ann")
    expect reset(code, "short").status() == 400
    expect reset(code, "a new long password").status() == 204
    expect reset(code, "a thief's password").status() == 403

    expect try_password("ann", "ann password").status() == 401
    expect try_password("ann", "a new long password").status() == 200
    expect rink.look().status() == 401 and display.get("/board").status() == 200
  })
}

test "logging out ends that session, and no other" {
  with_server(() => {
    (rink, _, _) = rink_with_both()
    second = scenes.log_in("ann")
    expect second.post("/logout", "").status() == 204
    expect second.get("{rink.venue}/board").status() == 401
    expect rink.ann.get("{rink.venue}/board").status() == 200
  })
}

test "an account has 20 sessions at most" {
  with_server(() => {
    first = sign_up("ann")
    wait(1m)
    later = List.filled_by(19, _ => scenes.log_in("ann"))
    one_more = each(true, false)
    if one_more { _ = scenes.log_in("ann") }
    expect first.get("/venues").status() == if one_more { 401 } else { 200 }
    expect later.all(session => session.get("/venues").status() == 200)
  })
}

test "a wrong or expired code resets nothing" {
  with_server(() => {
    _ = sign_up("ann")
    code = mailed_code("/forgot", "ann")
    expect reset(each("", "a".repeat(code.size)), "a new long password").status() == 403
    move_clock(61m)
    expect reset(code, "a new long password").status() == 403
    expect try_password("ann", "ann password").status() == 200
  })
}

test "a pasted code works with spaces, tabs or line ends around it, but not within it" {
  with_server(() => {
    _ = sign_up("ann")
    code = mailed_code("/forgot", "ann")
    middle = code.size / 2
    for bad in ["{code[..middle]} {code[middle..]}", " "] {
      refusal = reset(bad, "a new long password")
      expect refusal.status() == 403 and refusal.text_at("error") == "bad_code"
    }

    pasted = each(" {code}\n", "{code} ", "\t{code}\t\r\n", "\u{a0}{code}\u{a0}")
    expect reset(pasted, "a new long password").status() == 204
    expect try_password("ann", "a new long password").status() == 200
    again = reset(code, "a thief's password")
    expect again.status() == 403 and again.text_at("error") == "bad_code"

    // A join code takes the same.
    expect try_joining("bo", pasted.replace(code, mailed_code("/join-code", "bo"))).status() == 201
  })
}

test "a code goes only to its owner's inbox, and asking doesn't tell who has an account" {
  with_server(() => {
    _ = sign_up("ann")
    since = checkpoint()
    expect ask_for_code("/forgot", "nobody").status() == 202
    code = mailed_code("/forgot", "ann")
    expect consistently(20s, () => since.outgoing_calls("MAIL").size == 1)
    expect reset(code, "a new long password").status() == 204
    expect since.places_reached(code) == [:mail("ann@example.com")]
    expect count_writes_containing(code) == 0
  })
}

test "the mail arrives after the relay has been down and the power has failed" {
  with_server(() => {
    _ = sign_up("ann")
    since = checkpoint()
    set_peer("smtp", :down)
    expect ask_for_code("/forgot", "ann").status() == 202
    power_loss()
    start([])
    set_peer("smtp", :ok)
    expect becomes_true(15m, () => not since.outgoing_calls("MAIL").is_empty())
    expect reset(code_in(since.outgoing_calls("MAIL")), "a new long password").status() == 204
  })
}

test "when one code is used twice at once, only one password is set" {
  with_server(() => {
    _ = sign_up("ann")
    code = mailed_code("/forgot", "ann")
    statuses =
      simulate(only: [], () => tasks.map_index(2, i => reset(code, "long password {i}").status()))
    expect statuses.sorted() == [204, 403]
    for i, status in statuses {
      expect (try_password("ann", "long password {i}").status() == 200) == (status == 204)
    }
  })
}

test "a reset changes only the account whose code it is" {
  with_server(() => {
    people = [("ann", sign_up("ann")), ("bo", sign_up("bo"))]
    codes = people.map(((name, _)) => mailed_code("/forgot", name))
    own = each(0, 1)
    (name, session) = people[own]
    (other_name, other_session) = people[1 - own]

    // Being signed in as someone else doesn't point the code at them.
    body = json.object().put("code", codes[own]).put("password", "a new long password").finish()
    expect other_session.post("/reset", body).status() == 204
    expect try_password(name, "a new long password").status() == 200
    expect session.get("/venues").status() == 401

    expect try_password(other_name, "a new long password").status() == 401
    expect try_password(other_name, "{other_name} password").status() == 200
    expect other_session.get("/venues").status() == 200
    expect reset(codes[1 - own], "another long password").status() == 204
    expect try_password(name, "a new long password").status() == 200
  })
}

fn is_mailed_on_asking(name: Str) -> Bool {
  since = checkpoint()
  expect ask_for_code("/forgot", name).status() == 202
  wait(20s)
  not since.outgoing_calls("MAIL").is_empty()
}

test "no second reset mail is sent within ten minutes of an unused one, even after a restart" {
  with_server(() => {
    for name in ["ann", "bo"] { _ = sign_up(name) }
    first = mailed_code("/forgot", "ann")
    expect not is_mailed_on_asking("ann") and is_mailed_on_asking("bo")
    power_loss()
    start([])
    wait(8m + 40s)
    expect not is_mailed_on_asking("ann")

    // A stranger's asking hasn't ended the first code, but a newer mail does.
    if each(true, false) {
      expect reset(first, "a new long password").status() == 204
      expect is_mailed_on_asking("ann")
    } else {
      wait(40s)
      second = mailed_code("/forgot", "ann")
      expect reset(first, "a new long password").status() == 403
      expect reset(second, "a new long password").status() == 204
    }
  })
}

test "a mailed code lasts an hour, and only does what it was sent for" {
  with_server(() => {
    _ = sign_up("ann")
    (to_reset, to_join) = (mailed_code("/forgot", "ann"), mailed_code("/join-code", "bo"))
    too_late = mailed_code("/join-code", "cy")
    expect reset(to_join, "a new long password").status() == 403
    expect try_joining("bo", to_reset).status() == 403

    move_clock(59m)
    expect reset(to_reset, "a new long password").status() == 204
    expect try_joining("bo", to_join).status() == 201
    move_clock(2m)
    expect try_joining("cy", too_late).status() == 403
  })
}

test "whatever fails during a reset, it's done whole or not at all" {
  with_server(() => {
    ann = sign_up("ann")
    code = mailed_code("/forgot", "ann")
    reply = simulate(() => reset(code, "a new long password"))
    is_done = try_password("ann", "a new long password").status() == 200
    if reply.end is :status(204) { expect is_done }
    expect ann.get("/venues").status() == if is_done { 401 } else { 200 }
    expect try_password("ann", "ann password").status() == if is_done { 401 } else { 200 }
    expect reset(code, "a third long password").status() == if is_done { 403 } else { 204 }
  })
}
