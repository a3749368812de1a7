# The tests
There are two folders, because Stet runs two kinds of test. `stet test` runs the .tests files in this folder,
where the clock is simulated. With `--scripts` it also builds and runs each program in test/, and those can use
the real clock, so they try large catalogs and time them. One also runs README.md's example in a new project.
Both kinds see only what a user of the package does.

| To find the tests of | Read |
|-|-|
| Saving and discarding drafts | drafts.tests |
| What a release needs, and freezing it | freezing.tests |
| Publishing, releases that have gone stale, and past editions | publishing.tests |
| Holding an item back, and releases that wait for one | holding_back.tests |
| Withdrawals, and their plans going stale | withdrawing.tests |
| Restores, their plans going stale, and the releases that they stop | restoring.tests |
| The words of each refusal | messages.tests |
| Writing a catalog and reading it back | saving.tests |
| That an edition stores only what it changed | unchanged_items.tests |
| Files that are refused | damaged_files.tests, unknown_names.tests |
| Files from earlier versions of the package | old_files.tests |
| Unusual types of content | content.tests |
| Content that gets a new version | versions.tests |
| All the calls together, against a slow model | model.tests |
| The private history, and the checks on a file's editions | history.tests, which is beside history.stet so that it can see inside it |

Look in these before you write a helper:
- shortcuts.stet publishes, withdraws or restores in one call.
- helpers.tests lists items, takes a catalog through a file, and opens the files in old_files/.
- samples.tests has the catalogs that several subjects start from.
