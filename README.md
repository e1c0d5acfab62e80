# site-rescue

Rebuilds a vanished demo group's website from a web archive, as it stood around one festival. It follows links from the front page, takes each address's closest acceptable capture, and looks for missing releases on a mirror. It passes over parked pages, error pages saved as successes, cut-off downloads, and all that was captured after the domain changed hands.

## Running it
`stet build` writes the program to tmp/main. Put in your own site and mirror:

    tmp/main moth.example --group Moth --date 2003-04-19 --out rescued \
      --mirror https://mirror.example/parties/2003/

Then open rescued/index.html.

| In the folder | |
|-|-|
| index.html | The way into the site, each file's source and date, and what was passed over and why |
| manifest.json | The same for programs, with each file's size and SHA-256 as it was downloaded |
| site/ | The site, with its links rewritten |
| gaps/ | A label for each thing that's missing |

The archive is the Wayback Machine, unless `--archive` names one with the same protocol. The mirror is any folder with ordinary listings. All of it is read at a call a second, so name a small one. `--help` lists every option.

| If | Add |
|-|-|
| The first line that's printed has the wrong date for the loss of the domain | `--owned-until DAY`, and perhaps `--owned-from DAY` |
| A gap shows a mirror file that couldn't be verified, and you know that it's yours | `--checksums FILE`, with a line as sha256sum prints it. If two releases have that name, give its path on the site |
| Scripts or Flash loaded files that no link names | `--unlinked` |
| The archive keeps failing on one capture | `--keep-going` |

It exits with 0 once the folder is written, gaps or not. Otherwise, 1 means that there's nothing to rescue, 2 a wrong option, a `--checksums` file that gives no release's checksum or a folder that's already there, 3 that a server kept failing, and 4 that the folder couldn't be written.

## What's proved
- Of an address's captures in which no flaw has been found, the one picked is the closest to the target date, and the earlier wins a tie. One is always picked, unless all have a flaw. Finding the captures, and saving the one picked, are only tested.
- A capture from outside the group's years, or one listed as an error, is never picked.
- When those years are worked out, they include no front page that was seen to be parked, and nothing after the first one that follows the festival. Following the front page's redirects, and judging each page, are only tested.
- A download that's marked as cut, or is shorter than its stated size, fails screening. Reading those signs from the archive is only tested.
- The mirror search saves only bytes that fit a clue about the lost file: a checksum, or else its size and at least its first 1,024 bytes. Gathering the clues, and computing and comparing hashes, are only tested.
- When the pages are written, every link that was recorded for them has a saved file or a gap on record. That each link being rewritten is on that record is checked on every call. Finding the links, and the paths that replace them, are only tested.

## What's only tested
- Recognizing parked pages, error pages and files that lack their end. These are rules of thumb, so the index links to each closer capture that was passed over. Error pages are known by a few common wordings, and other wordings can get through and be saved as ours.
- That each file's source and date are right.
- That an outage, a kill, a failing disk or a second run never leaves half a folder.

The tests use fake servers. It hasn't been run against the real Wayback Machine or a real mirror.
