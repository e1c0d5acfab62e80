# site-rescue

This command brings back the lost website of a demo group, which is a group that makes real-time computer art. You give it the site's address and the day of a festival, and it writes a folder in which you can browse the site as it stood around that day.

It follows links from the front page through a web archive, whose dated copies are called captures, and takes the closest acceptable capture of each address. It passes over parked pages, error pages, cut-off downloads, and all that was captured while the domain was someone else's. If one of the group's releases is missing, such as a demo in a ZIP, it can look for that on a community mirror. Whatever it can't find becomes a gap, with a label that says why.

## Try it
Run these commands in the project's folder. The second needs Python 3.9 or later, and serves a small made-up archive and mirror on your own machine for one minute.

```
stet build
python3 test/sample.py & sleep 2
tmp/main moth.example --group Moth --date 2003-04-19 --out tmp/rescued \
  --archive http://127.0.0.1:8003 --mirror http://127.0.0.1:8003/pub/ --pause 0s
```

It prints when the domain was lost, the date of each capture that it saves, and the totals:

```
Captures from 2006-01-01 on are a later owner's.
2003-04-10 moth.example/
2003-04-22 moth.example/news.html
3 files saved, and 1 gap.
```

Now open tmp/rescued/index.html. The news is from three days after the festival, because the closest capture was an error page. The third file is dust.zip, which the archive lacks. The mirror's copy was taken because it has the MD5 that the front page gives. The gap is crew.html, which was never captured.

The command never overwrites a folder, so remove tmp/rescued before you run it again.

| In the folder | What it holds |
|-|-|
| index.html | The way into the site, each file's source and date, and what was passed over and why |
| manifest.json | The same for programs, with each file's size and SHA-256 as it was downloaded |
| site/ | The site, with its links rewritten |
| gaps/ | A label for each thing that's missing |

## Rescuing your own site
Give your own address, group and day, and leave out `--archive` and `--pause`. The archive is then the Wayback Machine, though `--archive` may name any with the same protocol. `--mirror` is optional, and may name any tree of folders with ordinary listings. All of those are read at a call a second, so name a small one. `--help` lists every option.

In index.html, a file has a caution if there's a reason for you to look at it yourself. If the result isn't right, one of these options may help:

| If | Add |
|-|-|
| The first line that's printed has the wrong date for the loss of the domain | `--owned-until DAY` |
| It has the wrong date for an earlier owner | `--owned-from DAY` |
| The archive keeps failing on the front page's history | Both of those, which leaves it unread |
| A gap shows a mirror file that couldn't be verified, and you know that it's yours | `--checksums FILE`, with a line as sha256sum prints it, which may have a size before the name. If two releases have that name, give its path on the site |
| Releases that never had a checksum, or links such as `dl.php?file=lamp.zip`, are left as gaps | `--identify`, which is described below |
| Scripts or Flash loaded files that no link names | `--unlinked` |
| A forum or a guestbook takes hours, and you don't want it back | `--skip PATH` for each, such as `--skip /forum/`, which is described below |
| The archive keeps failing on one capture | `--keep-going` |

It exits with 0 once the folder is written, gaps or not. Otherwise, 1 means that there's nothing to rescue, 2 a wrong option, a `--checksums` file that gives no release's checksum or a folder that's already there, 3 that a server kept failing, and 4 that the folder couldn't be written. Closing its output, as `| head` does, can stop it with 141, and output that can't be written gives 101 even if the folder was.

## Releases that never had a checksum
`--identify` needs `--mirror`, and only fills gaps. Where there's no checksum from the group, and no capture that could verify a file, it takes a sound mirror file that has the release's name and one of two signs:
1. It has the exact size that a saved page gives on the link's line, such as "41.203 Bytes". The size must be over 1,024 and no multiple of 256.
2. It's a ZIP that names the group, in the text of a file_id.diz or the file name of an .nfo.

The size comes first. If different files have the best sign, the gap stays and shows each one's sign, so that you can choose with `--checksums`. An identified file has the caution "No checksum confirms it.", and the last line that's printed counts them.

The option also makes a release of a download script's gap, on your site or another, if just one value in its query ends in a release's file name. `dl.php?file=demos/lamp.zip` is looked for as lamp.zip, and saved as dl.php/lamp.zip. In `--checksums`, give that name, or the script's address if another release has it too.

## Leaving parts out
`--skip PATH` leaves out each address of the site whose path from the top of its host, with its query, begins with PATH. Letter case makes no difference, and nor do spellings such as %20 for a space, or a final index.html. So `/forum` covers /forums.html too, and `"/index.php?page=guestbook"` covers all of that guestbook's pages. `--skip /prods/index.html` covers all of /prods/, and not just that page. PATH must begin with `/`, and mustn't cover SITE itself.

A skipped address isn't downloaded or looked for on the mirror, so the links and checksums on it go unread. A link to it leads to a gap with the reason `skipped`, and `--unlinked` doesn't add it. There's one exception: if the front page ever redirected to a skipped page, that page is still read to see whose the domain was then, though it isn't saved.

## Limits
You might not notice these, since most of them come with no caution.

**A wrong or spoiled file can be saved.**
- With no stated size, a cut file is saved if its format's end isn't checked, even against the page's MD5. The binary formats that are checked are ZIP, LHA, RAR, PNG, GIF, JPEG and AVI.
- If a RAR 5's headers are encrypted, its end can't be read. With no stated size, one cut in 16 then goes unnoticed.
- If a server sent its front page for any unknown address, that page is saved at those addresses.
- A checksum can pick the wrong version of a release if it's from a much later page, or is beside a download script's link on the next line or in the next cell.
- With `--identify`, another group's file passes if it happens to have the name and a sign.
- A script or a style sheet that was served as text/html is spoiled, and a download script's .tgz may be saved unpacked.

**Something that survives can be missed.**
- A splash page that links to /index.html can hide the real front page, since the two count as one address.
- Links aren't followed in scripts, conditional comments and some tags, or in a page that isn't recognized as one.
- A sound file can be refused for its words, as with a demo called "Forbidden" in a heading, for its address, as with a page at news.html.it, or for its end, as with an old RAR that has padding.
- A checksum can go unread, such as one for a name with a space or brackets in the site's own list, or one in a list that was served as text/html.
- A page's stated character set is ignored when it's read, so its links or the group's name can be missed if they aren't in UTF-8 or Latin-1.

**The date of the domain's loss can be wrong.**
- A later owner isn't noticed if its front page is only a frame, is cut off or is listed as an error. Its files can then be saved, and those from before the festival may have no caution.
- A later owner's front page passes for the group's if it has the group's name, even as an ordinary word. That owner's files up to then can be saved with no caution.
- A later owner's refresh passes for the group's front page if the address that it leads to has the group's name.
- The group's own front page, or the page that it refreshes to, can date the loss too early if its words don't name the group.

In each case, give the true day with `--owned-until`.

**An earlier owner's pages can be saved.** That owner's years end with the day of its last front page, in UTC, or at the group's own front page if that follows on the same day. Nothing shows whose the captures are from then until the group's first front page, so they're used, with the caution "Taken before the front page was first seen as the group's." To leave them out, give the true day with `--owned-from`.

On a day that the two owners share, the group's own redirect from / is refused if it was captured just before the page that names the group. If / has no other capture, the rescue then needs `--owned-from`.

## What's proved
In short, the decisions are proved, and recognizing what's in a page or a file is only tested. Stet's prover shows that these hold for every input:
- Each address gets the capture closest to the festival of those that weren't refused, and the earlier one wins a tie.
- No capture is saved from outside the years in which the group is taken to have had the domain. Telling the group's front page from someone else's is only tested.
- Nothing is saved that was recognized as a parked page, an error page or a cut-off download. Recognizing them is only tested, and goes by rules of thumb.
- A mirror file is never saved for its name alone. It has to fit a checksum or a cut-off capture, or with `--identify` have a sign. Without a checksum, it has a caution. Reading the checksums, and telling which release each is for, is only tested.
- Every link that's rewritten has a saved file or a gap on record. Finding the links, and writing the paths that replace them, is only tested.
- The manifest gives each saved file's source and date.

The compiler also checks that nothing is written outside the new folder. That an outage or a failing disk never leaves half a folder is only tested.

### In detail
Each part below ends with where its proofs stop. "The group's years" are those in which it's taken to have had the domain, "screening" is the check for parked pages, error pages and cuts, and a "clue" is a checksum or a cut-off start that a mirror file can be compared with.

Two things are only tested throughout. One is reading an address: which spellings are the same, and whether it's the site's or a release's. The other is what a caution says, apart from the one in part 9.

**1. The closest capture**
- A capture is saved, or used as a redirect, only if each one of that address that's closer, or as close and earlier, is from outside the group's years, is listed as an error, or was tried and refused. An address of the site, or a release, is left as a gap only if that's so of all its captures, or it's skipped.
- Bytes that pass screening aren't refused, unless they're found to be a page that only refreshes to another spelling of its address. Such a page is never saved. An outage refuses nothing without `--keep-going`.
- Only tested: finding an address's captures, turning `--date` into noon, telling that the archive's answer is an error or is withheld, damaged or can't be unpacked, which redirects are acceptable, recognizing such a refresh, and that one which closed a loop is tried again before its address is left as a gap.

**2. Other owners**
- No capture from outside the group's years is saved, used as a redirect or taken as a clue.
- Without `--owned-from` or `--owned-until`, those years include no front page that was seen to be parked. If one was parked after the festival, they end there at the latest. They include a stranger's front page only if it's between two that were taken for the group's.
- Without `--owned-until`, an archived file has a caution if it's from after the group's last front page in those years. That's unless no later owner was seen and the file is from the festival or earlier.
- With `--owned-until` alone, the years begin after any other owner's front page that came before the group's first. A parked page from after the festival doesn't count here. If the group was never seen, the years have no start.
- Without `--owned-from`, the years include nothing from an earlier owner's last day, in UTC, that comes before the group's own front page. An archived file from between that owner's years and the group's first front page has a caution.
- It isn't proved that all in those years is the group's. "Limits" says how another owner's files can be saved.
- Only tested: following the front page's redirects, judging each page, choosing among spells of the group's that parked pages divide, turning `--owned-from` and `--owned-until` into times, and reading no further than the latter.

**3. Parked pages, error pages and cuts**
- All that's saved, from the archive or the mirror, passed screening as it was downloaded.
- A capture fails screening if its transfer is marked as broken, the archive warns that it's truncated, or it's shorter than its stated size.
- A file fails if it's recognized as parked or an error. That covers pages, texts other than .js files, and anything that begins like markup and wasn't served as XML.
- A file at a release's address fails if it's recognized as a GIF, PNG or JPEG.
- A ZIP, LHA, RAR, PNG, GIF, JPEG or AVI file fails if its end is found to be missing. Any other file, such as a program or a page, can be saved cut off if the archive gives no size and no warning.
- Only tested: recognizing parked pages, error pages and missing ends, telling a file's kind and whether it begins like markup, noticing a broken transfer, a cut in a compressed one or a page that stops abruptly, and that sound files pass. These are rules of thumb, so the index links to each closer capture that was passed over. Error pages are known by a few common wordings, and other wordings can get through and be saved as ours.

**4. The mirror**
- If any checksums from the group were found for a release, the mirror file that's saved has one of them. A file from the archive is never compared with them.
- If none was found, the mirror file has a checksum that the archive lists, matches a cut-off capture, or was identified, as in part 9. To match, it needs that capture's full size and all its surviving bytes, at least 1,024, and it then has a caution.
- No other file that was verified fits a closer capture, or one that's as close and earlier. Every file of that name that was found on the mirror is asked for, unless the one that's saved fits the group's checksum or the closest capture that gave a clue. It has a caution if that capture would have had one by part 2.
- Only the release's own captures and checksums count. A checksum is its own if it was read as being for its address, in any letter case. One for its bare file name counts if no other release that's a file or a gap has that name.
- If another release of that name was found, the file has a caution unless it fits a checksum or a capture of its exact address.
- A sign is only tried if no checksum from the group was found for the release, and its captures gave no cut-off start to compare and no SHA-1 that's listed as a success's.
- Only tested: finding the mirror's files of a name, all that's gathered for a download script or passed on by its redirect, whether the SHA-1 of a capture with no listed status could verify a file, finding a namesake and naming it in the caution, that the first found wins among equals, reading checksums and deciding which release each line or table cell names, when a line with other folders counts, how much of a disk image is needed to tell it from others, computing and comparing hashes, and that a fitting file is found and saved at all.

**5. Links**
- Each link that's rewritten has a saved file or a gap on record. That's its own address's, or where a redirect on record leads.
- Only tested: finding the links, the paths that replace them, that no two files share a path, and that every page and label is written.

**6. Sources and dates**
- An archived file's bytes are the archive's answer at the URL on record, or were unpacked from it. Its date is the capture's. That answer gave no other date, and has the listed SHA-1, if there's one and the site didn't send it in chunks.
- A mirror file's record has the URL that was fetched for those bytes, and a time that was read from the clock during that release's search.
- The size and SHA-256 on record are those of the download, once it's unpacked. It's written as it came or, for a page or a style sheet, by way of the rewriting of links.
- A run that succeeds has written a manifest, which lists each file and redirect on record with its source and date, and no others.
- Only tested: how a capture's URL is spelled, reading dates, unpacking, the HTTP calls themselves, what the rewriting changes, the manifest's lists of gaps and of captures passed over, and index.html.

**7. Failures**
- The compiler checks that the program writes nothing except by building the new folder.
- Only tested: that an outage, a kill, a failing disk or a second run never leaves half a folder or a wrong one, and that a folder that's there is left alone.

**8. `--identify` only fills gaps**
- Signs and download scripts are only tried with that option, and only after each lost release that has a checksum or a capture to go by has been looked for as usual. Once a file is on record, no change to the record alters its source or date.
- Only tested: that all up to then goes just as it does without the option.

**9. Identified files**
- An identified file has a sign, and the manifest gives it the caution "No checksum confirms it."
- Every file of that name that was found on the mirror was asked for, and searched for a sign if it passed screening. If different files have a sign, one is saved only if it has a stated size and the others just name the group.
- A file has the first sign exactly when its size is one that was found for the release. Such a size is over 1,024 and no multiple of 256.
- Only tested: reading sizes and deciding which release each is for, reading a ZIP and finding the name in it, that nothing in a ZIP stops the run, telling a download script, that the first found wins, the evidence and the count, and that a file with a sign is saved at all.

**10. `--skip`**
- No capture of a skipped address is saved, or downloaded while links are followed. If it's reached, it goes on record as a gap with the reason `skipped` and nothing passed over, and no other address gets that reason.
- Such a gap is never among the releases and scripts that are looked for on the mirror, and a skipped address is never among those that `--unlinked` starts from.
- Nothing is skipped on another site, or if there's no PATH.
- Only tested: reading each PATH and telling which addresses begin with it, refusing a wrong one, redirects to a skipped address, the labels, and that the group's years don't depend on the option.

## How it's tested
`stet prove` proves the claims, and `stet test --scripts` runs the tests. Those of the whole command are in src/rescues/ and src/main.tests, and use fake servers. Whole rescues of generated sites, with redirects, releases, a mirror and other owners, are compared with the plain model in src/model.tests, down to each source, date and link. That's done with and without `--identify` and `--skip`. Generated sites with scripts on other sites are rescued with `--identify` and without, and compared. The scripts in test/ give the built program a large site, a large forum to skip, long and deeply nested tables, a large RAR 5, and ZIPs that unpack to a gigabyte. One runs the example above. The program hasn't been run against the real Wayback Machine or a real mirror.
