{"revisions":[{"item":"a","revision":{"number":1,"content":"A","required":[],"optional":[]}},{"item":"b","revision":{"number":2,"content":"B","required":[],"optional":[]}},{"item":"b","revision":{"number":3,"content":"New","required":[],"optional":[]}}],"drafts":{"a":1,"b":3},"last_revision":3,"releases":[],"last_release":3,"editions":[{"a":1,"b":2},{"a":1,"b":2},{"a":1,"b":3}]}