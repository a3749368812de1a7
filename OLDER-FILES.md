# Older files
Read this when you already have catalogs in files, and are about to change your content's type or take a newer
package. A new program needs none of it.

## Giving your content a new version
To change what a field means, give its record a `version` and an `upgrade`, as in `stet doc HOW.migrate`.
A file says which version each revision has, in either format. So every draft, frozen revision and past
edition is upgraded as it's read, once for each later version, however often it's written and read.

Put `is_saved = true` on that record's own line too:

```stet
data ItemV1 { name: Text, price: u32 }  // This is Item as it was, with its price in dollars.
ItemV1 is Bytes

data Item { name: Text, price: Int }

Item is Bytes {
  is_saved = true
  version = 2
  fn upgrade(take old: ItemV1) -> Item { Item { name: old.name, price: Int(old.price) * 100 } }
}
```

If you keep the catalog as bytes and leave that out, the build asks about `Item` as well as `Catalog`, and
`stet accept Catalog:same` records nothing. Adding `is_saved = true` settles the question about `Item`, and your
old catalogs read rightly. The question about `Catalog` is next.

## When the build asks about old catalogs
A catalog is a saved type, as JSON and as bytes. Once `stet accept` has recorded it, **expect the build to stop
with `old-bytes` whenever you change your content's type, or take a package whose reader has changed.** That
can take three minutes, and happens for a safe change too. Stet tries to prove that the checks on a file still
pass every old one, and can't. The package can't avoid that without giving up the checks.

The error offers two answers. `Catalog:same` vouches that old catalogs read as they did. `Catalog:lost` gives
them up, so it's only right if you'll never open one again. Neither converts a file.

| The change | Is it safe to vouch for? |
|-|-|
| A new field that's optional or has a default, such as `tags: List<Text> = []` | Yes |
| A new case, a wider integer or a looser `where` | Yes |
| A field that's renamed with `as`, so that it keeps its stored name | Yes |
| A field that's dropped, and listed in `removed` | Yes, but past editions lose its values too |
| A new `version`, with an `upgrade` | Yes, if the upgrade keeps the meaning of every old value |
| A newer package | Yes, once you've converted any file that needs it, as below |
| A new required field, a tighter `where`, another default, or any other rename or removal | No. Give it a new version |
| A field's unit or meaning | No, and Stet won't notice. Give it a new version |

**Try an old file before you vouch.** No test runs until the question is answered, so:
1. Make a scratch copy of your project, with the change, and put a copy of a real file beside your tests.
2. Run `stet accept Catalog:same` there. If that still names a field or a case of yours, mend it. If it says
   that a record of yours has a new version, add `is_saved = true` to its line, as above. Then run it again.
3. Run a test like this one, on values that you know. That the file opens doesn't show that it means the same.
4. If it passes, run the same `stet accept` in your real project, and commit saved/.

```stet
const old_file: [u8] = embed "old_catalog.json"

test "an old catalog means what it did" {
  site = json.decode_saved<Catalog<Item>>(old_file)  // Or `try bytes.try_decode<Catalog<Item>>(old_file)`.
  expect site.edition(1)?.get("tea")?.content.price == 300
}
```

## Files from an earlier package
Files from before the package had restores, or `hold_back`, still open. So do those whose editions list every
item of their releases, and they shrink when they're next written. Only the first form, which repeated its
revisions, is refused. Don't give a newer file to an older package, which may refuse it, or forget its restores
and what was held back.

**A file from before the package wrote versions is taken as version 1,** as JSON or as bytes. If your content,
or a record in it, was already past version 1 when such a file was written, it would be upgraded again, and
300 cents would read as 30,000. So convert that file once, before your program opens it, and while your
content is still at the version that wrote it:

```stet
// This isn't a saved type, so it reads each Item as the current version.
type Unversioned = distinct Catalog<Item>
Unversioned is Json

fn convert(old_file: Str) -> Text { json.encode(json.decode_saved<Unversioned>(old_file).value) }
```

For bytes, say `Unversioned is Bytes`, and use `bytes.try_decode` and `bytes.encode`. Convert your backups
too, and then delete this code. If you ran `stet accept` while it was there, run `stet accept Unversioned:lost`.
Don't convert a file whose content was at version 1, or one that had the catalog inside a saved record, which
has always had versions.

A program that only kept a catalog as JSON by itself isn't asked about it when it takes the package that writes
versions, since the catalog wasn't a saved type before. Convert its files if they need it, and run `stet accept`.

A record of yours that holds a catalog writes no versions until its line says `is_saved = true`. If you add
that late to a record named `Shop`, treat its earlier files in the same way, with `distinct Shop`.
