// Restores items as a past edition had them. The numbered cases are those of the ticket.

import bytes
import codec
import editions { Catalog }
import json

fn publish_now(edit site: Catalog<Text>, chosen: [Text]) -> ignorable Size {
  release = site.freeze(chosen)
  site.publish(release)
}

// Edition 1 has heron 1, birds 2 and home 3. Edition 2 has the mistake, which is promo 4, birds 5
// and home 6. Edition 3 withdrew the heron, whose draft is now 7.
fn after_a_mistake() -> Catalog<Text> {
  var site = Catalog<Text>.new()
  site.save_draft("heron", "heron.jpg")
  site.save_draft("birds", "Birds", required: ["heron"])
  site.save_draft("home", "Home", optional: ["birds"])
  publish_now(edit site, ["heron", "birds", "home"])
  site.save_draft("promo", "Sale")
  site.save_draft("birds", "Buy birds", required: ["promo"])
  site.save_draft("home", "Shop", optional: ["birds", "promo"])
  publish_now(edit site, ["promo", "birds", "home"])
  _ = site.withdraw(site.plan_withdrawal("heron"))
  site.save_draft("heron", "unfinished")
  site
}

// That catalog, as the package wrote it before it had restores.
const old_json: List<Text> = [
  `{"revisions":[{"item":"heron","revision":{"number":1,"content":"heron.jpg","required":[],"op`,
  `tional":[]}},{"item":"birds","revision":{"number":2,"content":"Birds","required":["heron"],"`,
  `optional":[]}},{"item":"home","revision":{"number":3,"content":"Home","required":[],"optiona`,
  `l":["birds"]}},{"item":"birds","revision":{"number":5,"content":"Buy birds","required":["pro`,
  `mo"],"optional":[]}},{"item":"home","revision":{"number":6,"content":"Shop","required":[],"o`,
  `ptional":["birds","promo"]}},{"item":"promo","revision":{"number":4,"content":"Sale","requir`,
  `ed":[],"optional":[]}},{"item":"heron","revision":{"number":7,"content":"unfinished","requir`,
  `ed":[],"optional":[]}}],"drafts":{"heron":7,"birds":5,"home":6,"promo":4},"last_revision":7,`,
  `"releases":[],"last_release":2,"editions":[{"heron":1,"birds":2,"home":3},{"birds":5,"home":`,
  `6,"promo":4},{"heron":null}]}`,
]

const old_bytes: List<Text> = [
  "hhkqqjb5WGRtBLZJ3mNmRWhlcm9uAUViaXJkcwJEaG9tZQNmRWJpcmRzBURob21lBkVwcm9tbwRiRWhlcm9u4AJoRWhl",
  "cm9uB0ViaXJkcwVEaG9tZQZFcHJvbW8EYAenAt6sjrlFaGVyb26ErAJ8U3ZrPJFgSWhlcm9uLmpwZwFgRWJpcmRzhKwC",
  "fFN2azyRYUVoZXJvbkVCaXJkcwJgRGhvbWWErAJ8U3ZrPJFgREhvbWUDYUViaXJkc0ViaXJkc4SsAnxTdms8kWFFcHJv",
  "bW9JQnV5IGJpcmRzBWBEaG9tZYSsAnxTdms8kWBEU2hvcAZiRWJpcmRzRXByb21vRXByb21vhKwCfFN2azyRYERTYWxl",
  "BGBFaGVyb26ErAJ8U3ZrPJFgSnVuZmluaXNoZWQHYA==",
]

fn from_old_file() -> Catalog<Text> {
  if each(true, false) { return json.decode<Catalog<Text>>(old_json.join("")) }
  file = codec.from_base64(old_bytes.join("")) else panic("it's base64")
  bytes.try_decode<Catalog<Text>>(file) else panic("it was refused")
}

test "case 8: a file from before there were restores opens" {
  expect json.encode(from_old_file()) == json.encode(after_a_mistake())
}

test "a catalog with no restores is written as the same JSON as before" {
  expect json.encode(after_a_mistake()) == old_json.join("")
}
