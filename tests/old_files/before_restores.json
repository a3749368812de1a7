{"revisions":[{"item":"heron","revision":{"number":1,"content":"heron.jpg","required":[],"optional":[]}},{"item":"birds","revision":{"number":2,"content":"Birds","required":["heron"],"optional":[]}},{"item":"home","revision":{"number":3,"content":"Home","required":[],"optional":["birds"]}},{"item":"birds","revision":{"number":5,"content":"Buy birds","required":["promo"],"optional":[]}},{"item":"home","revision":{"number":6,"content":"Shop","required":[],"optional":["birds","promo"]}},{"item":"promo","revision":{"number":4,"content":"Sale","required":[],"optional":[]}},{"item":"heron","revision":{"number":7,"content":"unfinished","required":[],"optional":[]}}],"drafts":{"heron":7,"birds":5,"home":6,"promo":4},"last_revision":7,"releases":[],"last_release":2,"editions":[{"heron":1,"birds":2,"home":3},{"birds":5,"home":6,"promo":4},{"heron":null}]}