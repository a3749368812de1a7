{"revisions":[{"item":"birds","revision":{"number":1,"content":"Birds","required":[],"optional":[]}},{"item":"birds","revision":{"number":4,"content":"Herons","required":["heron"],"optional":[]}},{"item":"walks","revision":{"number":5,"content":"Walks","required":["birds","map"],"optional":[]}},{"item":"news","revision":{"number":6,"content":"News","required":[],"optional":["walks"]}},{"item":"heron","revision":{"number":2,"content":"heron.jpg","required":[],"optional":[]}},{"item":"map","revision":{"number":3,"content":"map.png","required":[],"optional":[]}}],"drafts":{"birds":4,"heron":2,"map":3,"walks":5,"news":6},"last_revision":6,"releases":[[2,{"chosen":["birds","walks","news"],"revisions":{"birds":4,"walks":5,"news":6,"heron":2,"map":3},"based_on":1}]],"last_release":2,"editions":[{"birds":1}]}