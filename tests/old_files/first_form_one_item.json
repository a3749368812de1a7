{"drafts":{"a":{"number":1,"content":1,"required":[],"optional":[]}},"last_revision":1,"releases":[],"last_release":1,"editions":[{"a":{"number":1,"content":1,"required":[],"optional":[]}}]}