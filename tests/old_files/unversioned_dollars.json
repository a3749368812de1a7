{"revisions":[{"item":"tea","revision":{"number":1,"content":{"price":3},"required":[],"optional":[]}},{"item":"tea","revision":{"number":2,"content":{"price":4},"required":[],"optional":[]}},{"item":"tea","revision":{"number":3,"content":{"price":5},"required":[],"optional":[]}}],"drafts":{"tea":3},"last_revision":3,"releases":[[2,{"chosen":["tea"],"revisions":{"tea":2},"based_on":1}]],"last_release":2,"editions":[{"tea":1}]}