# Notes

## Rules that must always hold
1. Each address uses the acceptable capture closest to the target date, and the earlier one wins a tie.
2. Nothing from years shown to be another owner's is saved as ours, whether or not the front page redirects, and even with `--owned-until`. A file from between an earlier owner's years and our first front page has a caution.
3. No parked page, error page or cut-off download is saved as the real thing. No picture, and no RAR 5 or ZIP without its end, is saved as a release. The exception is a RAR 5 with encrypted headers, which hide its end, so with no stated size a cut in one may go unnoticed.
4. A mirror file is never accepted on its name alone, or on a sign where a checksum or a capture could decide. It has a caution if its checksum may be a namesake's. A checksum never counts for a release just because its cell is beside another release's, though it may if the other cell is a download script's.
5. Every rewritten link leads to a saved file or a labeled gap.
6. Every saved file has its true source and date on record.
7. A bad day on the network or the disk never leaves a folder that only looks finished, and nothing of ours is overwritten.
8. `--identify` only fills gaps. Whatever is saved without it is saved with it, from the same source.
9. An identified file always has its caution, and is never a guess between different files.
10. Nothing that's skipped is saved, from the archive or the mirror.

## Other rules
These are the ones that neither SPEC.md nor README.md gives.

### Addresses
- http and https, a leading www., a default port and a final index.html make no difference to an address. Another letter case is used only if the exact one has no capture from the group's years, not even an error. While those years are being worked out, all captures count, or all up to `--owned-until`. So if SITE is typed in a case that only a later owner's 404 has, the rescue stops and asks for that option.
- The site is all that's in its front page's folder, in any letter case, and at the top of a host, its subdomains too. A link to another site becomes a gap that offers the live address, unless it's to a release, which is rescued.
- A release is known by its extension: an archive, a program, a disk image, music or a video.

### The group's years
- The domain changed hands at the first capture of the front page, after the last that names the group, that's parked, redirects to another site, or has 20 words without the name. A parked front page after the festival is final, even if the group really did renew the domain. An earlier owner is found in the same way. If no front page names the group, nothing is rescued until `--owned-until` is given.
- With `--owned-until`, a parked or nameless front page that follows one of the group's is no loss, and an earlier owner is found from the captures up to that day. If the group's name only shows after a parked page from after the festival, the group is taken to have renewed the domain, and that page is ignored.
- With `--owned-until`, no file has the caution about the group's last front page. With `--owned-from`, none has the one about its first, and the whole of that day is the group's.
- While the front page redirects to a page of the site, directly or in steps, that page's captures show whose the domain was as the front page's do, each at its own date. So a later owner's redirect that was captured before its page is still followed. At each step, the capture that's nearest in time says where a visitor went, the earlier on a tie, even if it's an error. Only a redirect to another spelling of the same address is left out.
- In that history, a `<meta>` refresh counts as a redirect if its page has under 20 words and doesn't name the group. A redirect to a release or a picture shows nothing.

### Captures
- The target is noon UTC on the given day. A file is used however far off it is, with a caution beyond a year. A file from another site has a caution about that, in place of any about the group's years. Redirects get no cautions.
- Besides the usual messages, such as "Not Found", these mark an error page, in any letter case. A whole part of a title, an `<h1>` or an `<h2>` is "Error" or "HTTP", or both, with 403, 404, 500, 502 or 503, in any order. Or the page has 60 words or fewer, and such a part is "404" alone, or a line begins "Warning:" and ends "on line" and a number.
- A picture at a release's address is passed over as `error_page`, or as `cut_off` if it's known to be short. That's so whatever its content type, even if it was sent as gzip for a .gz or .tgz file, and on the mirror even if it has the group's checksum.
- A ZIP or a RAR 5 is `cut_off` if it stops before the end of its own closing record, comment included. Junk after that is allowed. A ZIP may begin with the marker `PK00`, which its offsets may count or not. A RAR 5 with encrypted headers is whole just if the encrypted part is two or more whole blocks of 16 bytes, so junk after one can get it refused.
- A capture that was sent as gzip or deflate is unpacked, unless that's a .gz or .tgz file's own compression. One that can't be unpacked, as with Brotli, is passed over.
- A transfer that breaks off is an outage, unless what came has the listed SHA-1. `--keep-going` covers only the captures being chosen, and not the lists, the front page's history or the mirror.
- A path with %00, %C0 or a hidden `..` can't be asked for, and its capture is shown as withheld.

### Redirects
- A captured redirect is acceptable if it leads to a saved file, or from a download script to a release. It isn't if it loops, sends a picture to a page or a release to a page, a picture or a text, or sends an inner page to the front page, directly or in steps. A sound page that a refused redirect led to is still saved at its own address.
- The page that the rescued front page leads to counts as the front page too. A subdomain, or index.php with a query of its own, is an inner page. /index.php isn't the front page unless / redirects there, so an inner page's redirect to it is followed.
- The redirect that closes a loop, in the order that links are followed, is refused at first. If that leaves its address as a gap, the address takes its closest redirect that's acceptable once the loop is settled, and so does any other gap that leads to it. So a download script in a loop leads to its lost release, but an inner page in a loop with the front page stays a gap, and so does a release in a loop with another that only the mirror has.
- A page is passed over as `dead_redirect` if it has under 20 words, and its first `<meta>` refresh leads to its own address, spelled differently from the captured URL by www., https or a final index.html. If it names the group, it still shows whose the domain was. A page that just reloads itself is saved.

### The mirror
- A mirror's folder or file is left out if it's forbidden, wants a password or redirects out of the `--mirror` folder.
- The group's checksum may be an MD5, a SHA-1 or a SHA-256. The archive's listed SHA-1 counts for a capture that it can't send. In an .adf, .d64 or .iso, the 1,024 bytes that a cut-off capture needs are counted from the disk's directory.
- Among files that fit the same capture, or the group's checksums, or that have the best sign and the same bytes, the first that's found is saved. Its date is that of its download, and the mirror's own date is recorded too, if it gives one.
- A published checksum is for the one release named on its line, or the line above, even if its own line names a file that isn't a release.
- Where two cells of a table's row link to different releases, even ones that differ only in letter case, each cell of that row is read alone for checksums, as if it were a page. A cell takes in the tables inside it, whose rows are judged in the same way. Other rows, and all rows for sizes, are read as lines that run on from cell to cell.
- A namesake is another release with the same file name in any letter case, even a skipped one. If it was reached, a checksum for the bare name counts for neither. If it was reached, or has a capture from the group's years that isn't listed as an error, a mirror file has a caution that names one such release.
- That caution is dropped if the file has a checksum that was given for its exact address, letter case included, or is listed for a capture of it. A line that spells an address in two letter cases is exact for neither. The address's own cut-off capture drops it too, but not for a file that was verified by a checksum.
- In a `--checksums` line as sha256sum prints it, the name is all that follows the checksum and its two spaces, or its space and star. `SUM  dust.zip (final)` is a name and a remark. Digits and spaces at its start are a size, which isn't checked, unless a release was reached that has the whole as its file name, or as its path if it has folders, in any letter case.
- A path in `--checksums` that's a release's own on the site names that release. For a release that no line names in that way, the folders are ignored, and it's a bare name. Folders are never ignored in the site's own checksums. If both give the same checksum for a bare name, the evidence names the `--checksums` file.

### `--identify`
- A capture of a redirect or an error couldn't verify a file, even if the archive lists its SHA-1, so it doesn't keep a sign from counting.
- A size is digits, perhaps in threes parted by commas or dots, then perhaps a space, then "bytes" in any letter case. It's for the releases that are linked on its own line, if they all have one file name in any letter case. One that doesn't match rules nothing out.
- A ZIP names the group if the name is there in whole words, in a file_id.diz or before the extension of an .nfo's name, in any folder and letter case. It may run over a line's end, and "moth.example" names Moth there, though it doesn't on the front page, where any owner may show it. Text and names that aren't valid UTF-8 are code page 437.
- A ZIP that begins with `PK00` isn't looked into. A file_id.diz shows nothing if it's encrypted, damaged, over 65,536 bytes unpacked, or neither stored nor deflated.
- An identified file's evidence gives the size and the page that states it, or else the file inside the ZIP. A gap's label and the manifest give each rival's sign in the same way. The caution about a namesake comes second, and the count is printed even if it's 0.
- A value in a download script's query is what follows a `=`, so `dl.php?lamp.zip` isn't a download script. Nor is the host in `out.php?to=http://scene.com` a file name.
- Checksums, its own captures and the signs count for a script as for any release, even on another site, where a captured page is refused and a gap's label speaks of its captures. If it redirects to a lost release, a checksum and a size beside its link count for that release, unless that has a checksum of its own or a capture that could verify a file.
- When lines are read and namesakes are counted, a script is a release unless it led to a page, a picture or a text. But by rule 8, a release that isn't a script has the checksums that it would without the option, even in a row with a script's cell, and doesn't count a script as a namesake.

### `--skip`
- It applies on any of the site's hosts. Since a final index.html makes no difference, `/forum/index` doesn't skip /forum/index.html, which is /forum/. A final `?` counts, so `/index.php?` skips that page with any query, and keeps /index.php.
- A redirect to a skipped address is judged as one to any gap. The gap's label says "It was left out with --skip.", even in a picture's place.

### The command and its folder
- A wrong option is reported before a folder that's there. The order is SITE, `--skip`, `--archive`, `--mirror` and `--checksums`, after any that's wrong in itself, such as an impossible day.
- Pages keep their bytes, apart from their links, an emptied `<base>`, and a `<meta>` for a charset that the HTTP header gave. Scripts are kept and still run. An applet's code, and addresses inside Flash, SVG files and UTF-16 pages, aren't followed or rewritten.
- File names are reduced to safe ASCII, with the query in them, and pages that are recognized as such end in .html or .htm. Clashes get ~2, ~3 and so on.
