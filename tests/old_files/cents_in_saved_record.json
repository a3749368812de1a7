{"catalog":{"revisions":[{"item":"tea","revision":{"number":1,"content":{"stet_version":2,"price":300},"required":[],"optional":[]}}],"drafts":{"tea":1},"last_revision":1,"releases":[],"last_release":1,"editions":[{"tea":1}]}}