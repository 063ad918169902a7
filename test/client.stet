// What the scripts here and in slow/ share: a client of the built server, and the outlines that it
// sends. These types aren't the server's own, so a change to its JSON would be noticed.
import json { Json }
import settings
import web

pub data Witness { id: Text, name: Text = "A witness", minutes: Int }

pub data Topic {
  id: Text,
  text: Text = "A topic",
  witnesses: List<Text>,
  preliminaries: List<Text>,
}

pub data Claim { id: Text, text: Text = "A claim", lines: List<List<Text>> }
pub data Outline is Json { witnesses: List<Witness>, topics: List<Topic>, claims: List<Claim> }

pub fn ids(prefix: Str, from: Int, count: Int) -> List<Text> {
  List.filled_by(count, i => "{prefix}{from + i}")
}

// Each topic needs the ten before it, so every conclusion rests on the first.
pub fn chained_topics(count: Int, witnesses: List<Text>) -> List<Topic> {
  List.filled_by(count, i => {
    Topic { id: "t{i}", witnesses, preliminaries: ids("t", max(i - 10, 0), min(i, 10)) }
  })
}

// Fails unless the reply is a success.
pub fn send(api: web.Client, method: Str, path: Url, body: Str = "") -> List<u8> {
  sent: web.Body = if body.is_empty() { :empty } else { :bytes("application/json", body) }
  api.request(path, web.Request { method, body: sent, max_body: 100 << 20 }).body
}

// Joins the server at URL, and opens a case. Returns a client who is signed in, and the case's id.
pub fn join_and_open_case() -> (web.Client, Text) {
  url = settings.url("URL") else panic("URL isn't set")

  // The largest prompt takes a development build six seconds, which is too near the default of ten.
  var api = web.Client { site: web.site(url), timeout: 30s }
  joined = send(api, "POST", "/join", `{"name":"ann","password":"a long password"}`)
  api.auth = web.bearer_from_secret(json.parse(joined).at("token").text(), url)
  case = json.parse(send(api, "POST", "/cases", `{"title":"Hale v Marsh"}`)).at("id").text()
  (api, case)
}
