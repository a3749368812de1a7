{"drafts":{},"last_revision":0,"releases":[],"last_release":0,"editions":[]}