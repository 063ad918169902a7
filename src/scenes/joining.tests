// Who may get an account, with a join code and without.
import server/scenarios {
  Reply, TestClient, anonymous, checkpoint, count_writes_containing, served_routes, start,
  start_command, stored_rows,
}
import /src/main { with_server, with_settings }
import ./court { post_name, sign_up }

const right_code = "chambers-door-2027"

fn with_code(code: Str) -> TestClient { anonymous().with_header("Join-Code", code) }

fn is_bad_join_code(reply: Reply) -> Bool {
  reply.status() == 403 and reply.text_at("error") == "bad_join_code"
}

// Each of these is nearly right, and goes wrong at this place.
fn near_misses(at: Int) -> List<Text> {
  (head, tail) = (right_code[..at], right_code[at + 1..])
  [head, tail, "{head}{tail}", "{head}?{tail}", "{right_code}{head}x", right_code.upper_ascii()]
}

test "once there's a join code, joining needs it and logging in doesn't" with scenarios {
  with_server(() => {
    _ = sign_up("ann")
    start(["JOIN_CODE={right_code}"])
    expect post_name(anonymous(), "/login", "ann").status() == 200
    expect is_bad_join_code(post_name(anonymous(), "/join", "eve"))
    expect is_bad_join_code(post_name(with_code("chambers-door-2028"), "/join", "eve"))
    expect is_bad_join_code(post_name(anonymous(), "/join", "ann"))

    eve = sign_up("eve", through: with_code(right_code))
    expect eve.get("/cases").status() == 200
  })
}

test "no route gives an account, or tells of a name, without the exact join code" with scenarios {
  at = each(0..right_code.size)
  with_settings(["JOIN_CODE={right_code}"], () => {
    since = checkpoint()
    expect post_name(with_code(right_code), "/join", "ann").status() == 200
    for stranger in [anonymous()] + near_misses(at).map(code => with_code(code)) {
      refused = post_name(stranger, "/join", "eve")
      expect is_bad_join_code(refused) and not refused.contains(right_code)
      expect post_name(stranger, "/join", "ann").body == refused.body
      expect stranger.post("/join", "not JSON").body == refused.body
    }

    for (method, path) in served_routes() {
      _ = anonymous().call(method, path, "name=eve&password=eve+password", :form)
    }

    expect stored_rows("kit_people").size == 1
    expect since.places_reached(right_code).is_empty() and count_writes_containing(right_code) == 0
  })
}

test "any 16 characters will do as a join code" with scenarios {
  code = each("sixteen--letters", "éééééééééééééééé", "with a space & + %20")
  with_settings(["JOIN_CODE={code}"], () => {
    twice = with_code("wrong").with_header("Join-Code", "also wrong")
    expect is_bad_join_code(post_name(twice, "/join", "eve"))
    expect post_name(with_code(code), "/join", "eve").status() == 200
  })
}

test "with no join code, anyone may join, whatever header they send" with scenarios {
  with_server(() => {
    expect post_name(with_code("wrong"), "/join", "eve").status() == 200
  })
}

// test/empty_join_code.stet tries an empty one.
test "a join code of fewer than 16 characters stops the server from starting" with scenarios {
  code = each("short", "fifteen-letters", "ééééééééééééééé")
  with_settings(["PORT=8090", "DATA=data", "JOIN_CODE={code}"], autostart: false, () => {
    server = start_command("")
    expect server.wait_for_exit(10s) == 2
    expect server.stdout() == ""  // It would say "ready" once it listened.
    expect server.stderr().contains("JOIN_CODE") and server.stderr().contains("16 characters")
    expect not server.stderr().contains(code)
  })
}
