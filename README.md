# editions
Keeps working and published versions of linked items. It works out what must go live together, and
what a withdrawal would break.
