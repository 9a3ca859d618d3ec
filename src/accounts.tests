import tasks
import server/scenarios {
  becomes_true, checkpoint, consistently, count_writes_containing, move_clock, power_loss, set_peer,
  start,
}
import ./samples { hockey }
import ./scenes {
  ask_for_code, code_in, try_joining, mailed_code, open_rink, reset, sign_up, try_password,
  with_server,
}

with scenarios

test "joining needs the code that was mailed to that address" {
  with_server(() => {
    (anns, bos) = (mailed_code("/join-code", "ann"), mailed_code("/join-code", "bo"))
    expect try_joining("ann", bos).status() == 403
    expect try_joining("ann", anns).status() == 201

    // Only the address's owner can learn that it has an account.
    expect try_joining("ann", bos).status() == 403 and try_joining("ann", anns).status() == 409
  })
}

test "a reset replaces the password and ends old sessions, and the displays keep working" {
  with_server(() => {
    rink = open_rink(hockey)
    display = rink.add_display()
    code = mailed_code("/forgot", "ann")
    expect reset(code, "short").status() == 400
    expect reset(code, "a new long password").status() == 204
    expect reset(code, "a thief's password").status() == 403

    expect try_password("ann", "ann password").status() == 401
    expect try_password("ann", "a new long password").status() == 200
    expect rink.look().status() == 401 and display.get("/board").status() == 200
  })
}

test "a wrong or expired code resets nothing" {
  with_server(() => {
    _ = sign_up("ann")
    code = mailed_code("/forgot", "ann")
    expect reset(each("", "a".repeat(code.size)), "a new long password").status() == 403
    move_clock(61m)
    expect reset(code, "a new long password").status() == 403
    expect try_password("ann", "ann password").status() == 200
  })
}

test "a code goes only to its owner's inbox, and asking doesn't tell who has an account" {
  with_server(() => {
    _ = sign_up("ann")
    since = checkpoint()
    expect ask_for_code("/forgot", "nobody").status() == 202
    code = mailed_code("/forgot", "ann")
    expect consistently(20s, () => since.outgoing_calls("MAIL").size == 1)
    expect reset(code, "a new long password").status() == 204
    expect since.places_reached(code) == [:mail("ann@example.com")]
    expect count_writes_containing(code) == 0
  })
}

test "the mail arrives after the relay has been down and the power has failed" {
  with_server(() => {
    _ = sign_up("ann")
    since = checkpoint()
    set_peer("smtp", :down)
    expect ask_for_code("/forgot", "ann").status() == 202
    power_loss()
    start([])
    set_peer("smtp", :ok)
    expect becomes_true(15m, () => not since.outgoing_calls("MAIL").is_empty())
    expect reset(code_in(since.outgoing_calls("MAIL")), "a new long password").status() == 204
  })
}

test "when one code is used twice at once, only one password is set" {
  with_server(() => {
    _ = sign_up("ann")
    code = mailed_code("/forgot", "ann")
    statuses =
      simulate(only: [], () => tasks.map_index(2, i => reset(code, "long password {i}").status()))
    expect statuses.sorted() == [204, 403]
    for i, status in statuses {
      expect (try_password("ann", "long password {i}").status() == 200) == (status == 204)
    }
  })
}
