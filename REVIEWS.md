# Reviews
Bugs 1 and 2 of the first review, and 1 to 3 of the second, have since been fixed. The other findings stand.

## 2027-01-08, of 5766bdc
I ran the built program against a local archive and mirror. These went as they should: `--skip` with other spellings, subdomains, redirects, scripts and the mirror; a tie; dates from year 1 to 9999; odd file names; 12,000 files of random markup and broken formats; 6,000 captures of a front page; a broken transfer; a kill and a rerun; and two runs at once.

Below, the command is `moth.example --group Moth --date 2003-04-19`, with `--mirror` if there's one. Unless the case says otherwise, the front page is of 2003-04-10, names Moth and has the links, and releases weren't captured. Each of the bugs' runs exited with 0.

### Bugs, worst first
1. **An earlier owner's page is saved as ours, with no caution.**
   - Input: / is also Acme Plumbing's, with 70 words, at 2003-03-01 10:00:00. /contact.html is Acme's five seconds later, as a crawler would take it, and Moth's on 2003-07-01.
   - Right: Moth's /contact.html, by rule 2. The program itself prints "Captures up to 2003-03-01 are an earlier owner's."
   - Got: Acme's page of 2003-03-01, also with `--owned-until`. `--owned-from 2003-03-02` gets the right page but prints the very same line, so nothing tells a user to give it.
2. **Releases side by side in a table get each other's checksums.**
   - Input: one table row has three cells such as `<td><a href=dust.zip>dust.zip</a><br>MD5: SUM</td>`, for dust.zip, lamp.zip and ash.zip. The mirror has all three.
   - Right: all are saved. On the page, each checksum is on the line below its release, as NOTES.md asks.
   - Got: only ash.zip. With two cells, `--identify`, and a second dust.zip whose file_id.diz names Moth, that wrong file is saved as identified, though the mirror also has the one with the published MD5. Rule 4 forbids that.
3. **The site's own checksum list is misread if a name has a space or brackets, or the line has a .com address.**
   - Input: /md5.txt has `SUM  star dust.zip`, `SUM  lamp(final).zip` or `dust.zip (by ed@hotmail.com) MD5 SUM`. The release is linked, and the mirror has it.
   - Right: it's saved, since each line names one release.
   - Got: a gap each time. The first line also counts against a separate dust.zip, which stays a gap though its cut-off capture verifies it. With `--identify`, the first and third lines let a wrong version in, as in 2.
4. **A sound page is refused because of one demo's title.**
   - Input: /prods.html has the title "Moth prods", 140 words, `<h2>Dust</h2>` with a link to a captured dust.zip, and `<h2>Forbidden (64k intro)</h2>`.
   - Right: the page and dust.zip are saved. It's plainly no error page.
   - Got: a gap, with its capture passed over as `error_page`. dust.zip isn't mentioned at all. No option brings the page back.
5. **A SITE whose folder has a dot, typed without its final slash, takes the host for a later owner.**
   - Input: SITE is `uni.example/~j.doe`, which redirected to Moth's `/~j.doe/` on 2003-04-10. That links to news.html, of 2003-04-19. The university's own / was captured on 2003-04-12.
   - Right: both pages, as with the slash. The redirect shows that it's a folder.
   - Got: "Captures from 2003-04-12 on are a later owner's.", and news.html is a gap.
6. **A few links from a mirror's folder to itself cost hours.**
   - Input: the folder has dust.zip, whose MD5 is published, and three or four symbolic links to itself.
   - Right: a few calls, for one folder with one file.
   - Got: 276 calls with three links, and 7,370 with four, which is two hours at the usual pause.
7. **Some links that worked become gaps.**
   - Input: `href=http:rel.html`, `href=http:/abs.html`, and a redirect whose Location has /pä.html in raw Latin-1. All three pages have sound captures.
   - Right: each leads to its page, as in a browser. The redirect does when it's spelled /p%E4.html.
   - Got: "The link was already broken on the original site." for the first two, and `dead_redirect` for the third.
8. **A UTF-16 page gets no extension.**
   - Input: /u16/ is a UTF-16 page with a byte-order mark, served as text/html.
   - Right: u16/index.html. NOTES.md says that pages end in .html or .htm, and a browser goes by that.
   - Got: u16/index.

### Known gaps, for the owner to decide
I saw each of these. They follow from what README.md or NOTES.md says, but could hurt. The first four save a wrong file **with no caution**.
- **One word hides a later owner.** / is Moth's only on 2002-06-01, Acme Pest Control's on 2003-06-01, and Acme's with the words "moth traps" in 2010. It prints "Nothing shows that the domain had a later owner.", and saves Acme's 2003 front page, which it had judged a stranger's. A later owner whose title is "Moth - pest control tips" passes too.
- **An unnoticed owner from before the festival.** / is Moth's only in 2002, and a frame around a casino on 2003-04-01. The frame is saved. If / was a 403 then, the new owner's /news.html is saved. README.md promised a caution here, and NOTES.md doesn't.
- **A cut with no stated size.** The first 4,000 of dust.exe's 9,004 bytes are saved, though the page gives its MD5, and both an older capture and the mirror have the whole file. Should the group's checksums judge the archive's captures too? A page that's cut at a line's end also beats a whole older one.
- **Other error pages.** A page of only a line break, and one of 70 words titled "Moth » 404 Not Found", each beat a sound older capture. `<center>Sorry, that file is gone</center>` is saved as a .txt file.
- **Two links to one release.** A line links to /dust.zip and ftp://scene.example/dust.zip, and gives one MD5. It counts for neither, so both stay gaps. With `--identify`, both get a version that doesn't have that MD5, with cautions.
- **Another site's captures go by our years.** scene.example/dust.zip of 2005 is refused as "taken after the domain changed hands", because moth.example was parked in 2004.
- **`--skip /prods/index.html`** also leaves out /prods/dust.html, so a folder's own page can't be skipped alone.
- **If / only ever redirected to a skipped page,** the run ends with 1 and "has no acceptable capture", which doesn't mention `--skip`.

## 2027-01-08, of 061840d, a second look
The code is unchanged, so the bugs above stand. I looked elsewhere: files of an unexpected kind, character sets, refreshes, slow servers and repeated content. These went as they should: a 15 MB download that takes 150 seconds, from the archive or the mirror; a reset connection; a 429 with Retry-After; a repeat with no listed status; a redirect and a page in the same second; links from folders with odd names; mirror names with `#`, `?`, `%` and `:`; and an `--out` folder that appears during the run.

The command and the defaults are as above, and the servers were again local ones. Each of the bugs' runs exited with 0 unless it says otherwise.

### Bugs, worst first
1. **A picture is saved as a release, with no caution.**
   - Input: /dust.zip is a sound ZIP on 2003-04-01. On 2003-04-19 it's a GIF, served as image/gif with status 200, as by a host that forbids hotlinking.
   - Right: the ZIP, by rule 3. NOTES.md refuses even a redirect from a release to a picture.
   - Got: dust.zip is the 42-byte GIF, and "2 files saved, and 0 gaps."
2. **A refresh to www. loses the whole site, with no caution.**
   - Input: www.moth.example/ is Moth's on 2003-04-10, and links to a captured news.html. moth.example/ of 2003-04-18 has only `<meta http-equiv=refresh content="0;url=http://www.moth.example/">`.
   - Right: Moth's front page and news.html, as when that capture is a 302.
   - Got: "1 file saved, and 0 gaps." It's a blank page that refreshes to itself. `--unlinked` finds news.html, but not the front page.
3. **A cut-off RAR 5, or a ZIP that begins with `PK00`, beats a whole one.**
   - Input: /a.rar is a whole RAR 5 of about 9,000 bytes on 2003-04-01, and its first 4,000 on 2003-04-19, with no stated size. /b.zip is cut in the same way, and has PKZIP's marker `PK00` before its first member.
   - Right: the whole files, by rule 3. README.md names RAR and ZIP among the formats whose cuts are caught.
   - Got: both have 4,000 bytes, and no caution.
4. **A script or a style sheet that PHP served as text/html is spoiled.**
   - Input: `<script src=menu.php>` loads `document.write("<a href=\"news.html\">News</a>");`, served as `text/html; charset=iso-8859-1`. `<link rel=stylesheet href=style.php>` loads `body { background: url(/bg.gif) }`, served as text/html. bg.gif was captured.
   - Right: the script is unchanged, since NOTES.md says "Scripts are kept and still run." bg.gif is saved and its link rewritten.
   - Got: the script is `<meta charset="iso-8859-1">document.write("<a href=../../gaps/3.html>News</a>");`, which is a syntax error, and the gap is for /%22news.html/%22. The sheet is style.php.html with its link as it was, and bg.gif is neither a file nor a gap.
5. **A page's stated character set is ignored, so the group is taken for a stranger.**
   - Input: `--group Šum`. The front page has `<h1>Šum</h1>`, 70 words and a link to news.html of that day. It's in windows-1252, and its Content-Type says so. In 2009 it's the same in UTF-8.
   - Right: both pages of 2003, whose front page names the group.
   - Got: "Captures up to 2003-04-10 are an earlier owner's.", the front page of 2009, and a gap. Without the 2009 capture, it exits with 1. Ćma in ISO-8859-2 and Моль in windows-1251 go the same way.
   - Links suffer too. In windows-1251, `href=демо.html` is "never captured", though it was captured in UTF-8, as a browser asks for it. `n.html#новости` is rewritten to the escapes for `#íîâîñòè`.
6. **Two ordinary words on the group's front page throw away its earlier years.**
   - Input: / is Moth's on 2002-06-01 and 2003-06-01, and links to news.html of 2002-06-01. On 2003-04-10 it says `<h1>Moth</h1>Come to our party! Cars can be parked free of charge.`
   - Right: that front page and news.html. The domain was never parked.
   - Got: "Captures up to 2003-04-10 are an earlier owner's.", and news.html is a gap. Giving both `--owned-` days brings that back, but the front page is still passed over as `parked`.
   - Likewise, a short readme.txt with "If you see 'Fatal error: no GUS', run setup.exe." and a short style sheet with `/* error 404 page */` become gaps, as `error_page`.
7. **Some pages are saved with their links unread.**
   - Input: three .html pages link to a captured /n.html. One is `<center>` and a title between two bytes 04, which are DOS's diamonds. One begins with `<base href=http://moth.example/><html>` and ends in a zero byte. Both are text/html. The third begins with `<script>x=1</script><html>`, and has no Content-Type.
   - Right: n.html is saved, the links lead to it, and the `<base>` is emptied.
   - Got: "0 gaps", and the pages as they came. n.html isn't mentioned. Its links lead to the top of the disk, or by that `<base>` to the live domain.
8. **A sound page is refused for its address's ending.**
   - Input: /news.html.it, which is Apache's name for an Italian page, /cgi-bin/board.exe?p=1, /links/friend.com and /view.php/dust.nfo are ordinary pages of 70 words.
   - Right: they're saved. At least the first is plainly no release.
   - Got: four gaps, each with its capture passed over as `error_page`.
9. **A checksum or a size that's plain to a visitor goes unread.**
   - Input: /MD5SUMS has a line each for dust.zip and lamp.zip as md5sum prints them, and is served as text/html. Or the page has `<a href=dust.zip>dust</a><code>SUM</code>`, or with `--identify`, `<a href=lamp.zip>Lamp 2</a><span>5114 bytes</span>`. The mirror has the files.
   - Right: they're saved, as they are if MD5SUMS is text/plain.
   - Got: gaps each time.
10. **`--owned-from` doesn't keep an earlier owner from dating the loss.**
    - Input: / sells "Moth traps" on 2002-12-01, is parked on 2003-01-01, and is the group's on 2003-12-01. Give `--owned-from 2003-02-01`.
    - Right: the group's page. A domain can't be lost before it was gained.
    - Got: "Captures from 2003-01-01 on are a later owner's. Captures up to 2003-01-31 are an earlier owner's.", and exit 1 with "has no acceptable capture".
11. **A checksum that's on every page is slow.**
    - Input: 2,000 pages have dust.zip's link and MD5 in a sidebar. The mirror has a different dust.zip, of 20 MB.
    - Right: a few seconds with `--pause 0s`, for one checksum and one file. With one page it takes 0.1.
    - Got: 64 seconds. It grows with pages times bytes: 300 pages and 64 MB take 30.

### Known gaps, for the owner to decide
I saw each of these. They follow from README.md or NOTES.md, or look deliberate, but could hurt. The first five give a wrong result **with no caution**.
- **A splash page at / that links to /index.html.** The two count as one address. If the splash is closer, the real front page and all behind it are lost, with "1 file saved, and 0 gaps."
- **A server that answers every unknown address with its front page,** and status 200. That copy beats sound older captures of /old.html, /a.pdf, a tune /t.ahx and a picture /thumb.php?id=1. A redirect to the front page would be refused.
- **A checksum from a much later page.** A page of 2009 gives the MD5 of a remade dust.zip. The remake is saved, though the mirror also has the version that fits a cut-off capture from the festival's day. The page gets two cautions, and the file none.
- **The next line's checksum.** `<a href=dust.zip>party version</a><br><a href=dl.php?id=2>final version</a> MD5 SUM` saves the final version as the party's, against its own cut-off capture.
- **The name in a refresh's address.** / is Moth's in 2002, and on 2003-04-01 only refreshes to `http://casino.example/?ref=moth`. That passes for the group's front page, and is saved.
- **One impossible date in the capture list,** such as 20000800241623, ends the run with 3 as an outage. That's so even with `--keep-going`, and with its address skipped.
- **Session ids.** A link to `news.php?PHPSESSID=…` is a gap that says "The archive lists no capture of it.", though news.php was captured with another id, and with none.
- **A release that moved.** /dust.zip redirected to a lost ftp://scene.example/dust.zip. They count as namesakes, so the site's `SUM  dust.zip` is for neither, and both stay gaps. With `--identify`, both get a version without that MD5, with cautions.
- **Whole files taken for cut ones.** A GIF that lacks only its last byte, the trailer, and an old RAR padded with bytes 1A, as XMODEM left it, are `cut_off`. The mirror's copy of the RAR is refused too, though it has the published MD5.
- **A cut-off capture that could verify nothing still blocks `--identify`.** I saw it with half of an error page, and with half of a transfer in gzip.
- **Links that aren't found.** Those in `<!--[if IE]>` comments, `<param name=url>` and `<applet archive>` are neither followed nor labeled.
