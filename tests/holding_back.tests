// Holds an item back from a release. The numbered cases are those of the ticket.

import bytes
import codec
import editions { Catalog }
import json

fn publish_now(edit site: Catalog<Text>, chosen: [Text]) -> ignorable Size {
  release = site.freeze(chosen)
  site.publish(release)
}

// Edition 1 has birds 1. Release 2 has birds 4, walks 5 and news 6, and pulled in heron 2 and
// map 3.
fn in_review() -> Catalog<Text> {
  var site = Catalog<Text>.new()
  site.save_draft("birds", "Birds")
  publish_now(edit site, ["birds"])
  site.save_draft("heron", "heron.jpg")
  site.save_draft("map", "map.png")
  site.save_draft("birds", "Herons", required: ["heron"])
  site.save_draft("walks", "Walks", required: ["birds", "map"])
  site.save_draft("news", "News", optional: ["walks"])
  _ = site.freeze(["birds", "walks", "news"])
  site
}

// That catalog, as the package wrote it before an item could be held back.
const old_json: List<Text> = [
  `{"revisions":[{"item":"birds","revision":{"number":1,"content":"Birds","required":[],"option`,
  `al":[]}},{"item":"birds","revision":{"number":4,"content":"Herons","required":["heron"],"opt`,
  `ional":[]}},{"item":"walks","revision":{"number":5,"content":"Walks","required":["birds","ma`,
  `p"],"optional":[]}},{"item":"news","revision":{"number":6,"content":"News","required":[],"op`,
  `tional":["walks"]}},{"item":"heron","revision":{"number":2,"content":"heron.jpg","required":`,
  `[],"optional":[]}},{"item":"map","revision":{"number":3,"content":"map.png","required":[],"o`,
  `ptional":[]}}],"drafts":{"birds":4,"heron":2,"map":3,"walks":5,"news":6},"last_revision":6,"`,
  `releases":[[2,{"chosen":["birds","walks","news"],"revisions":{"birds":4,"walks":5,"news":6,"`,
  `heron":2,"map":3},"based_on":1}]],"last_release":2,"editions":[{"birds":1}]}`,
]

const old_bytes: List<Text> = [
  "hxkqqjb5WGRtNqcEtkneYWJFYmlyZHMBAmpFYmlyZHMERWhlcm9uAkNtYXADRXdhbGtzBURuZXdzBmICgyxLSd7J6mNF",
  "YmlyZHNFd2Fsa3NEbmV3c2pFYmlyZHMERXdhbGtzBURuZXdzBkVoZXJvbgJDbWFwAwFgBqYC3qyOuUViaXJkc4SsAnxT",
  "dms8kWBFQmlyZHMBYEViaXJkc4SsAnxTdms8kWFFaGVyb25GSGVyb25zBGBFd2Fsa3OErAJ8U3ZrPJFiRWJpcmRzQ21h",
  "cEVXYWxrcwVgRG5ld3OErAJ8U3ZrPJFgRE5ld3MGYUV3YWxrc0VoZXJvboSsAnxTdms8kWBJaGVyb24uanBnAmBDbWFw",
  "hKwCfFN2azyRYEdtYXAucG5nA2A=",
]

fn from_old_file() -> Catalog<Text> {
  if each(true, false) { return json.decode<Catalog<Text>>(old_json.join("")) }
  file = codec.from_base64(old_bytes.join("")) else panic("it's base64")
  bytes.try_decode<Catalog<Text>>(file) else panic("it was refused")
}

test "an older file with a pending release opens" {
  expect json.encode(from_old_file()) == json.encode(in_review())
}

test "a release with nothing held back is written as the same JSON as before" {
  expect json.encode(in_review()) == old_json.join("")
}
