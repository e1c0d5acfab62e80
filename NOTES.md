# Notes

## Rules that must always hold
1. Each address uses the acceptable capture closest to the target date, and the earlier one wins a tie.
2. Nothing from years shown to be another owner's is saved as ours, whether or not the front page redirects, and even with `--owned-until`. A file from between an earlier owner's years and our first front page has a caution.
3. No parked page, error page or cut-off download is saved as the real thing. No picture, and no RAR 5 or ZIP without its end, is saved as a release. The exception is a RAR 5 with encrypted headers, which hide its end, so with no stated size a cut in one may go unnoticed.
4. A mirror file is never accepted on its name alone, or on a sign where a checksum or a capture could decide. It has a caution if its checksum may be a namesake's. A checksum never counts for a release just because its cell is beside another release's, though it may if that cell is a download script's.
5. Every rewritten link leads to a saved file or a labeled gap.
6. Every saved file has its true source and date on record.
7. A bad day on the network or the disk never leaves a folder that only looks finished, and nothing of ours is overwritten.
8. `--identify` only fills gaps. Whatever is saved without it is saved with it, from the same source.
9. An identified file always has its caution, and is never a guess between different files.
10. Nothing that's skipped is saved, from the archive or the mirror.

## Other rules
- The archive speaks the Wayback Machine's protocol, and the mirror is a tree of ordinary folder listings.
- The target is noon UTC on the given day. A file is used however far off it is, with a caution beyond a year.
- The domain changed hands at the first capture of the front page, after the last that names the group, that's parked, redirects to another site, or has 20 words without the name. A parked front page after the festival is final, even if the group really did renew the domain. Captures between the last sighting of the group and that date are used, with a caution.
- An earlier owner is found in the same way as a later one. With `--owned-until`, that goes by the front page's captures up to that day, and there's no earlier owner if none of them names the group. The history is left unread only if `--owned-from` is given too.
- An earlier owner's years take in all of the day of its last front page, in UTC, or just the part before the group's own front page if that follows on the same day. The group's part begins with the page that names it, so a redirect to that page that was captured seconds before is refused. A file from then until the group's first front page has the caution "Taken before the front page was first seen as the group's.", or if it's on another site, just the caution about that. Both rules apply with `--owned-until` alone. Neither does with `--owned-from`, or if there's no earlier owner.
- Under `--owned-until`, a parked or nameless front page that follows one of the group's is no loss, and a parked page after the festival is never taken for an earlier owner's. If the group's name only shows after one, the group is taken to have renewed the domain, and an earlier owner is looked for as if that page weren't there.
- While the front page redirects to a page of the site, directly or in steps, that page's captures show whose the domain was as the front page's do, each at its own date. "While" goes by the front page's capture that's nearest in time, the earlier on a tie. A redirect to a release or a picture shows nothing.
- At each further step, the nearest capture says where a visitor went, even one that's an error. Only a redirect to another spelling of the same address is left out. The loss is dated by the capture of the page, so a later owner's redirect that was captured before it is still followed. A page with a `<meta>` refresh counts as a redirect here, if it has under 20 words and doesn't name the group.
- If nothing shows a later owner, a file gets the caution about the last sighting only if it's also from after the festival. With `--owned-until`, none gets it. Redirects get no cautions.
- If no front page names the group, nothing is rescued until `--owned-until` is given.
- http and https, a leading www., a default port and a final index.html make no difference to an address. Another letter case is used only if the exact one has no capture from the group's years, not even an error.
- While the group's years are still being worked out, all captures, or all up to `--owned-until`, decide the letter case of the front page and of the pages that it redirects to. So if SITE is typed in a case that only a later owner's 404 has, the rescue stops and asks for that option.
- The site is all that's in its front page's folder, in any letter case, and at the top of a host, its subdomains too. A link to another site becomes a gap that offers the live address, unless it's to a release, or with `--identify` to a download script, which is rescued.
- A release is known by its extension: an archive, a program, a disk image, music or a video.
- An address of the site, on any of its hosts, is skipped if its path and query begin with a `--skip` PATH, in any letter case and any spelling of the same address. Addresses on other sites never are. A PATH that doesn't begin with `/`, or that would skip SITE, is a wrong option, which is reported before a folder that's there.
- A skipped address has none of its captures downloaded, except for the front page's history, and isn't looked for on the mirror. If it's reached, it's a gap with the reason `skipped` and nothing passed over, and a redirect to it is judged as one to any gap. Its label says "It was left out with --skip.", even in a picture's place. `--unlinked` doesn't add it.
- If the front page redirected to a skipped page, that page's captures are still downloaded to see whose the domain was, for rule 2. None of them is saved, and `--owned-from` with `--owned-until` leaves them unread.
- `--skip /forum/index.html` skips all of /forum/, since a final index.html makes no difference. For the same reason, `/forum/index` doesn't skip /forum/index.html, which is /forum/.
- A final `?` in PATH counts, so `/index.php?` skips that page with any query, and keeps /index.php.
- If a page that only `--unlinked` found links or redirects to a skipped address, that's a gap, as it is for any other page.
- A skipped release is still a namesake, for rule 4. If it was reached, a checksum for the bare name counts for neither. If it was only captured, the other's file has the caution.
- A captured redirect is acceptable if it leads to a saved file, or from a download script to a release. It isn't if it loops, sends a picture to a page or a release to a page, a picture or a text, or sends an inner page to the front page, directly or in steps. The page that the rescued front page leads to counts as the front page too. A subdomain, or index.php with a query of its own, is an inner page. /index.php isn't the front page unless / redirects there, so an inner page's redirect to it is followed. A sound page that a refused redirect led to is still saved at its own address.
- A page is passed over as `dead_redirect` if it has under 20 words, and its first `<meta>` refresh leads to its own address, spelled differently from the captured URL by www., https or a final index.html. That's so even if it names the group, though it then still shows whose the domain was. A page that just reloads itself is saved.
- The redirect that closes a loop, in the order that links are followed, is refused at first. If that leaves its address as a gap, the address takes its closest redirect that's acceptable once the loop is settled, and so does any other gap that leads to it. An address that has another acceptable capture keeps that.
- A redirect in a loop stays refused if another rule refuses it too. So an inner page in a loop with the front page stays a gap, and so does a release in a loop with another that only the mirror has. A download script in a loop does lead to its lost release.
- Besides the usual messages, such as "Not Found", these mark an error page, in any letter case. A whole part of a title, an `<h1>` or an `<h2>` is "Error" or "HTTP", or both, with 403, 404, 500, 502 or 503, in any order. Or the page has 60 words or fewer, and such a part is "404" alone, or a line begins "Warning:" and ends "on line" and a number.
- A GIF, PNG or JPEG at a release's address is passed over as `error_page`, whatever its content type, and even if it was sent as gzip for a .gz or .tgz file. Like any capture, it's `cut_off` if it's known to be short. On the mirror, it's refused even if it has the group's checksum.
- A ZIP, even one that begins with the marker `PK00`, or a RAR 5 is `cut_off` if it stops before the end of its own closing record, comment included. Junk after that is allowed. A marked ZIP's offsets may count the marker or not. A RAR 5 with encrypted headers is whole if the encrypted part is two or more whole blocks of 16 bytes.
- Any file that begins with `<`, and wasn't served as XML, is also read as a page to see whether it's parked or an error.
- A capture that doesn't have its listed SHA-1 is refused, unless the site sent it in chunks, which crawlers hashed in different ways.
- A capture that was sent as gzip or deflate is unpacked, unless that's a .gz or .tgz file's own compression. One that can't be unpacked, as with Brotli, is passed over.
- A transfer that breaks off is an outage, unless what came has the listed SHA-1. `--keep-going` covers only the captures being chosen, and not the lists, the front page's history or the mirror.
- A path with %00, %C0 or a hidden `..` can't be asked for, and its capture is shown as withheld. A mirror's folder or file is skipped if it's forbidden, wants a password or redirects out of the `--mirror` folder.
- A mirror file is the right one if it has an MD5, SHA-1 or SHA-256 from the group, or the SHA-1 that the archive lists for a capture that it can't send, or the full size and all the surviving bytes of a cut-off capture. Those must be 1,024 or more, counted from the directory in an .adf, .d64 or .iso, and such a file gets a caution. If the group gave a checksum, only that counts.
- Of several right ones, the one that fits the capture closest to the target is saved, the earlier on a tie, and it gets the cautions that this capture would have had. Among those that fit the same capture, or the group's checksums, the first that's found wins.
- A published checksum is for the one release named on its line, or the line above, even if its own line names a file that isn't a release. A bare file name counts only if no other release that was reached has it, in any letter case. A checksum for an address also counts for one that differs only in letter case.
- Where two cells of a table's row link to different releases, each cell of that row is read alone for checksums, as if it were a page. So a checksum inside one is only for a release that's linked or named there, and one outside isn't for a release inside just by being next to it. A cell takes in the tables inside it, whose rows are judged in the same way. Addresses that differ only in letter case are different releases here. A download script's cell doesn't make a row of this kind for a release that isn't a script, by rule 8. Other rows, and all rows for sizes, are read as lines that run on from cell to cell.
- If no checksum that a mirror file has was given for its exact address, letter case included, and another release has its file name in any letter case, it has a caution that names one such release. That one was reached, or has a capture from the group's years that isn't listed as an error.
- The SHA-1 that the archive lists for a capture of that very address counts as given for it. A file that's verified by the address's own cut-off capture gets no caution about a namesake either, though that doesn't clear one that's verified by a checksum. A line that spells an address in two letter cases is exact for neither.
- In a `--checksums` line as sha256sum prints it, the name is all that follows the checksum and its two spaces, or its space and star. A path that's a release's own on the site names that release. For a release that no line names in that way, the folders are ignored, and the rule for a bare file name applies. `SUM  dust.zip (final)` is a name and a remark. Folders are never ignored in checksums that the site itself published.
- If that name begins with digits and then spaces, as in `SUM  4120 dust.zip`, they're a size, which isn't checked, and what follows is the name. That's unless a release was reached that has the whole as its file name, or as its path if it has folders, in any letter case.
- With `--identify`, a lost release that has no checksum from the group, and no capture that could verify a file, may be filled by a sound mirror file of its name that has one of two signs: its size, or the group's name inside it. A capture of a redirect or an error couldn't verify a file, even if the archive lists its SHA-1.
- A size is digits, perhaps in threes parted by commas or dots, then perhaps a space, then "bytes" in any letter case, on a saved page. It's for the releases that are linked on its own line, if they all have one file name in any letter case. It must be over 1,024 and no multiple of 256. One that doesn't match rules nothing out.
- A file that begins as a ZIP, without the marker `PK00`, names the group if the name is there in whole words, in the text of a file_id.diz or before the extension of an .nfo's file name, in any folder and letter case. Text and names that aren't valid UTF-8 are code page 437. A file_id.diz shows nothing if it's encrypted, damaged, over 65,536 bytes unpacked, or neither stored nor deflated. Nothing inside a ZIP stops the run.
- "moth.example" in a file_id.diz names Moth, though it doesn't on the front page, where any owner may show it. A name of several words may also run over a line's end in a file_id.diz.
- Files with the size come before those that only name the group. If the best all have the same bytes, the first found is saved. If they differ, the gap stays, and its label and the manifest give each file's sign, which is the size if it has both.
- An identified file's evidence gives the size and the page that states it, or else the file inside the ZIP. It has the caution "No checksum confirms it.", and then the one about a namesake if there's one. The last line that's printed counts these files, even if there are none.
- With `--identify`, a gap that isn't a release is a download script, and a lost release, if exactly one value in its query ends in a release's file name. `dl.php?file=demos/lamp.zip` is looked for as lamp.zip, and saved as dl.php/lamp.zip. Checksums, its own captures and the signs count as for any release. Releases that aren't scripts keep their checksums, and don't count it as a namesake.
- A value is what follows a `=`, so `dl.php?lamp.zip` isn't a download script. Nor is the host in `out.php?to=http://scene.com` a file name.
- A script on another site has its captures tried as a release's are, so a sound one is saved from the archive, a page is refused, and a redirect is followed. If it stays a gap, its label speaks of its captures, and not of another site.
- If a script redirects to a lost release, a checksum and a size beside the script's link count for that release, unless it has a checksum of its own or a capture that could verify a file.
- When lines are read and namesakes are counted, a script that isn't a gap is a release too, unless it led to a page, a picture or a text.
- A mirror file's date is that of its download. The mirror's own date is recorded too, if it gives one.
- Pages keep their bytes, apart from their links, an emptied `<base>`, and a `<meta>` for a charset that the HTTP header gave. Scripts are kept and still run. An applet's code, and addresses inside scripts, Flash, SVG files and UTF-16 pages, aren't followed or rewritten.
- File names are reduced to safe ASCII, with the query in them, and pages end in .html or .htm. Clashes get ~2, ~3 and so on.
