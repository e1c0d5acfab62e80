# Reviews

## 2027-01-08, of 5766bdc
I ran the built program against a local archive and mirror. These went as they should: `--skip` with other spellings, subdomains, redirects, scripts and the mirror; a tie; dates from year 1 to 9999; odd file names; 12,000 files of random markup and broken formats; 6,000 captures of a front page; a broken transfer; a kill and a rerun; and two runs at once.

Below, the command is `moth.example --group Moth --date 2003-04-19`, with `--mirror` if there's one. Unless the case says otherwise, the front page is of 2003-04-10, names Moth and has the links, and releases weren't captured. Each of the bugs' runs exited with 0.

### Bugs, worst first
1. **An earlier owner's page is saved as ours, with no caution.**
   - Input: / is also Acme Plumbing's, with 70 words, at 2003-03-01 10:00:00. /contact.html is Acme's five seconds later, as a crawler would take it, and Moth's on 2003-07-01.
   - Right: Moth's /contact.html, by rule 2. The program itself prints "Captures up to 2003-03-01 are an earlier owner's."
   - Got: Acme's page of 2003-03-01, also with `--owned-until`. `--owned-from 2003-03-02` gets the right page but prints the very same line, so nothing tells a user to give it.
2. **Releases side by side in a table get each other's checksums.**
   - Input: one table row has three cells such as `<td><a href=dust.zip>dust.zip</a><br>MD5: SUM</td>`, for dust.zip, lamp.zip and ash.zip. The mirror has all three.
   - Right: all are saved. On the page, each checksum is on the line below its release, as NOTES.md asks.
   - Got: only ash.zip. With two cells, `--identify`, and a second dust.zip whose file_id.diz names Moth, that wrong file is saved as identified, though the mirror also has the one with the published MD5. Rule 4 forbids that.
3. **The site's own checksum list is misread if a name has a space or brackets, or the line has a .com address.**
   - Input: /md5.txt has `SUM  star dust.zip`, `SUM  lamp(final).zip` or `dust.zip (by ed@hotmail.com) MD5 SUM`. The release is linked, and the mirror has it.
   - Right: it's saved, since each line names one release.
   - Got: a gap each time. The first line also counts against a separate dust.zip, which stays a gap though its cut-off capture verifies it. With `--identify`, the first and third lines let a wrong version in, as in 2.
4. **A sound page is refused because of one demo's title.**
   - Input: /prods.html has the title "Moth prods", 140 words, `<h2>Dust</h2>` with a link to a captured dust.zip, and `<h2>Forbidden (64k intro)</h2>`.
   - Right: the page and dust.zip are saved. It's plainly no error page.
   - Got: a gap, with its capture passed over as `error_page`. dust.zip isn't mentioned at all. No option brings the page back.
5. **A SITE whose folder has a dot, typed without its final slash, takes the host for a later owner.**
   - Input: SITE is `uni.example/~j.doe`, which redirected to Moth's `/~j.doe/` on 2003-04-10. That links to news.html, of 2003-04-19. The university's own / was captured on 2003-04-12.
   - Right: both pages, as with the slash. The redirect shows that it's a folder.
   - Got: "Captures from 2003-04-12 on are a later owner's.", and news.html is a gap.
6. **A few links from a mirror's folder to itself cost hours.**
   - Input: the folder has dust.zip, whose MD5 is published, and three or four symbolic links to itself.
   - Right: a few calls, for one folder with one file.
   - Got: 276 calls with three links, and 7,370 with four, which is two hours at the usual pause.
7. **Some links that worked become gaps.**
   - Input: `href=http:rel.html`, `href=http:/abs.html`, and a redirect whose Location has /pä.html in raw Latin-1. All three pages have sound captures.
   - Right: each leads to its page, as in a browser. The redirect does when it's spelled /p%E4.html.
   - Got: "The link was already broken on the original site." for the first two, and `dead_redirect` for the third.
8. **A UTF-16 page gets no extension.**
   - Input: /u16/ is a UTF-16 page with a byte-order mark, served as text/html.
   - Right: u16/index.html. NOTES.md says that pages end in .html or .htm, and a browser goes by that.
   - Got: u16/index.

### Known gaps, for the owner to decide
I saw each of these. They follow from what README.md or NOTES.md says, but could hurt. The first four save a wrong file **with no caution**.
- **One word hides a later owner.** / is Moth's only on 2002-06-01, Acme Pest Control's on 2003-06-01, and Acme's with the words "moth traps" in 2010. It prints "Nothing shows that the domain had a later owner.", and saves Acme's 2003 front page, which it had judged a stranger's. A later owner whose title is "Moth - pest control tips" passes too.
- **An unnoticed owner from before the festival.** / is Moth's only in 2002, and a frame around a casino on 2003-04-01. The frame is saved. If / was a 403 then, the new owner's /news.html is saved. README.md promised a caution here, and NOTES.md doesn't.
- **A cut with no stated size.** The first 4,000 of dust.exe's 9,004 bytes are saved, though the page gives its MD5, and both an older capture and the mirror have the whole file. Should the group's checksums judge the archive's captures too? A page that's cut at a line's end also beats a whole older one.
- **Other error pages.** A page of only a line break, and one of 70 words titled "Moth » 404 Not Found", each beat a sound older capture. `<center>Sorry, that file is gone</center>` is saved as a .txt file.
- **Two links to one release.** A line links to /dust.zip and ftp://scene.example/dust.zip, and gives one MD5. It counts for neither, so both stay gaps. With `--identify`, both get a version that doesn't have that MD5, with cautions.
- **Another site's captures go by our years.** scene.example/dust.zip of 2005 is refused as "taken after the domain changed hands", because moth.example was parked in 2004.
- **`--skip /prods/index.html`** also leaves out /prods/dust.html, so a folder's own page can't be skipped alone.
- **If / only ever redirected to a skipped page,** the run ends with 1 and "has no acceptable capture", which doesn't mention `--skip`.
