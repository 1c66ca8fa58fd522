# Landing on the Beat

A film music plan for three people. The **editor** enters a scene's shots in frames, the **director** marks the moments that the music should hit, and the **composer** finds a start and a tempo that catch them.

- A timeline and a hit list show how far each moment falls from a beat, and follow the others' changes as they're made.
- Every whole-number tempo in the composer's range is ranked. Anyone can try one, and hear it as a click track.
- The editor sees which hits a trim would lose before saving it, with the nearest trims that lose none. Once it's saved, everyone is told what it lost.
- The hit list downloads as a spreadsheet, and the tempo and markers as MIDI.

[NOTES.md](NOTES.md) has the rules, and the questions that the brief left open.

## Starting it
    stet run --watch    # serves it at http://127.0.0.1:8081, and needs Node 22.15 or later
    stet test           # checks the code and runs its tests, some of them in Chromium
    stet prove          # proves the claims

It needs no settings. Create an account with the code that `stet run` prints in place of mailing it, start a film, and invite the other two by their addresses. Nobody can have two parts, so trying all three takes three accounts.

The site's admins give site roles, and can demote or disable each other. Its staff can invite members and disable them. Neither can see into a film.

## What's proved
For every mutation, including any that's added later:
- Only the editor changes a scene's shots, only the director its moments, and only the composer its music, except that they all go when the film is deleted. Only the last person on a film can delete it.
- Nobody's part on a film ever changes, only its crew can invite someone, and only its starter can take someone else off it.
- A film's frame rate never changes, and nor does a line of a scene's history.

For the timing in share/, in any call that returns:
- A frame of a shot is placed inside that shot's own stretch of the scene, at the right distance from its start. It has no place exactly when it isn't in the cut.
- A frame is a hit exactly when one of the music's beats is within the tolerance. The beat that's named is the nearest, and the distance that's shown never contradicts the verdict.
- The moments that are scored are exactly those in the cut, and one that's trimmed away is never a hit.
- The ranking has each whole tempo in the range once, with the right counts of hits and must-hits, best first.
- The hits that a change loses are exactly those that were hits before it and aren't after.

The compiler also checks that only two functions, and the store's own check of its rows, can open a scene's saved rows. Those two are proved to do that only for someone who is on the film.

## What's checked on every change
A moment's shot is never deleted, no two people have the same part, and nobody gets onto a film without starting it or being invited. A change that would break one of these is refused as it's made.

## What's only tested
- Adding up the shots' lengths, the frame rates and timecodes, the distances that are shown, and the average error that settles ties in the ranking.
- That each mutation saves what was asked for, records what it lost, and keeps a lost hit flagged until it's answered.
- That outsiders learn nothing of a film, and what happens with stale screens, races, lost replies and crashes.
- The suggested trims and starts, the downloads, and everything that the page draws. The click track's timing is tested, but its sound isn't.

## Reading the code
- share/ is the timing, which the server and the page both use. Start at shots.stet, beats.stet and plan.stet.
- src/ is the server. state.stet has the data and lists its rules, access.stet says who may see what, and cut.stet, moments.stet and music.stet are the three parts. src/pages/ tests the page against the real server.
- site/src/ is the page, whose main screen is scene_screen.stet.

The page uses Stet's look, data tables, sortable list, dialogs, tabs, menus, tooltips and range slider. It leaves these:
- extra/zoomable enlarges a picture both ways, labels and all. The timeline has to stretch only time, so it's zoomed by the range slider.
- extra/panes fills a box of a fixed size, where the scene's screen scrolls and becomes one column on a phone.
- The combobox would be for picking people, but accounts aren't listed to strangers, so invitations go by a typed address.
- Toasts go away, and a lost hit has to stay in sight until someone answers it.

## Putting it online
Stet's pages are experimental. After changing a saved type, run `stet accept` and commit saved/.

For a hosting service, run `stet release --verify --target x86_64-linux-gnu` and then `stet deploy docker`, which adds a Dockerfile and out/backup. Ship everything in out/, and give it these settings. `stet doc DEPLOY BACKUPS` has the rest.
- HOST=0.0.0.0 serves other machines, and PORT is 8080 by default. HOSTS lists the names that people call it by, separated by commas, such as notes.example.com or a router's nas.lan or nas.fritz.box. The server refuses any other, apart from an address or a local name such as localhost.
- STET_BEHIND_PROXY=https says that a proxy in front of it handles TLS. With no proxy, as on a local network, set it to `none`. Passwords and cookies then travel unencrypted.
- DATA is the folder that it saves in, which has to be on a disk that lasts. After the first start, set DATA_THERE=1, so that it won't start empty if that disk is missing. Back it up with `out/backup --from FOLDER --to NEW_FOLDER`, and never with cp.
- ADMIN_EMAIL and ADMIN_PASSWORD add an admin. Use an address that's yours, since its mail can reset the password. If no admin can sign in, a new address adds another.
- SMTP is the mail relay's HOST:PORT, and SMTP_LOGIN is user:password@HOST if it needs a login. MAIL_FROM is the sender's address, and SITE_URL is where a mail's links lead.
