# Landing on the Beat

A film music plan for three people. The **editor** enters a scene's shots in frames, the **director** marks the moments that the music should hit, and the **composer** finds a start and the tempos that catch them.

- A timeline and a hit list show how far each moment falls from a beat, and follow the others' changes as they're made.
- The music can change tempo up to 30 times, and end on a last beat. **Catch**, beside any miss, bends the tempo so that the moment's nearest beat lands on it. The composer sees what that loses and gains, and can try several before saving.
- Every whole-number tempo in the composer's range is ranked, for any one section. Anyone can try one, and hear it as a click track.
- The editor sees which hits a trim would lose before saving it, with the nearest trims that lose none. If someone else's change means that a trim or a drop would lose another, it's refused until they've seen that too. Once it's saved, everyone is told what it lost.
- **Add to start**, in the same form, lets a shot begin earlier. Its frames are renumbered from the new first one, and its moments stay on their pictures.
- Taking someone off a film takes both of the others: one asks, and the other agrees. The crew's cards and the history show each person's address, since names can be the same.
- The hit list downloads as a spreadsheet, and the tempos and markers as MIDI.

[NOTES.md](NOTES.md) has the rules, and the questions that are still open.

## Starting it
    stet run --watch    # serves it at http://127.0.0.1:8081, and needs Node 22.15 or later
    stet test           # checks the code and runs its tests, some of them in Chromium
    stet prove          # proves the claims

It needs no settings. Create an account with the code that `stet run` prints in place of mailing it, start a film, and invite the other two by their addresses. Nobody can have two parts, so trying all three takes three accounts.

The site's admins give site roles, and can demote or disable each other. Its staff can invite members and disable them. Neither can see into a film.

## Limits
[REVIEWS.md](REVIEWS.md) has examples of these, among findings that have since been fixed.
- The app can't know that two accounts are one person. Someone can invite a second address of theirs to an open part, and then has two voices. That's enough to take the third person off, and delete the film with their work.
- With two people on a film, neither can take the other off. If both of the others vanish, their parts are stuck, and the one who is left can't delete the film.
- The 10 MB a day is per account, and anyone can join, so someone with many addresses could fill the server's memory.
- A film can have any number of scenes, and none can be deleted. Tens of thousands make its page take over ten seconds to open.
- Moving a shot, or putting one back, can lose hits with no warning. They're flagged afterward.
- A new tolerance clears every flag, even if it wins nothing back.
- Following a link drops the composer's unsaved catches, with no warning.
- A suggested start can be up to a frame more than half a beat away.
- A pasted line's last number is taken for its length, so `Hall 1 200` is 200 frames. Only the total is shown first.
- The MIDI file leaves out a moment before the first beat, even a hit, and doesn't say so.
- In the hit list's file, a spreadsheet may take a name such as `May 5` or `9 AM` for a date or a time.
- A lost hit with a long name runs off a phone's screen. A long name with no spaces can also push the hit list's results out of sight, or widen a film's page.

## What's proved
The proofs take Stet's store and sign-in on trust, and say nothing of a call that crashes. A person here is an account, so someone with two counts twice. That the page sends what was typed, and draws what it's given, is only tested.

**For every change to the data, including any kind that's added later.** These are also checked as each change is saved.
- Only the editor changes a scene's shots, only the director its moments, and only the composer its music, except that they all go when the film is deleted. Only the last person on a film can delete it, and nothing of it is left.
- Each change to those three adds a line to the scene's history. A line has its writer's own account and part, and is never rewritten. What it says was done, lost and gained is only tested.
- A moment's shot is never deleted, and only the editor's changes flag a hit as lost. A flag only comes or goes with a line of history.
- Nobody gets onto a film without starting it or being invited to that part, and nobody's part ever changes.
- Short of a film's deletion, someone comes off it only by their own act, or by the third person's while a request about them is waiting.
- A request is made in its asker's own name, about another of the crew, and only while all three are on the film. It's never rewritten, and the person that it's about can't end it while the crew stays the same. When anyone comes off a film, all its requests end.
- Whoever gets onto a film has an address to show, and it's only ever their account's own. That it's still there after a restart is only tested.
- Only a film's crew can change its title or invite someone. Only they or the invitee can end an invitation, and it ends if its sender leaves. Matching an account to an invitation's address is only tested.
- Nobody can send an address more than 30 invitations that are waiting at once.
- A film's frame rate never changes, and each of a scene's saved rows belongs to the film that it's filed under.

**For today's changes to the shots, the moments and the music.** A new kind needs a claim of its own.
- A trim saves what was asked for, in just the shot that was named. Dropping or deleting a shot affects no other, a move only reorders them, and new ones go at the end. Likewise, a change to a moment or to the music saves just what was asked for.
- Adding frames to a shot's start makes its full length greater by exactly that many, on top of what Full length says, and saves both trims as they were typed. It's refused from a screen whose copy of the shot's name, length, trims or earlier additions is out of date, so sending it twice in a row adds the frames once.
- A trim, an addition or a drop loses no hit, of the scene as it's saved just then, but those that the call lists as shown to the editor. That the page lists just the ones that it showed is only tested.
- A moment is only ever added or moved to a frame that's in the cut.
- Adding shots or a moment, and putting a shot back, are accepted whenever they're valid. So is a drop, or a trim from an up-to-date copy of the shot, unless it would lose a hit that wasn't shown. That the other changes are accepted is only tested.

**For joining.** Nobody joins, or is invited by staff, at an address that a film's invitation would refuse. The admin that ADMIN_EMAIL adds is an exception. That other addresses can join, and that no mail goes to a refused one, are only tested.

**For requests to take someone off.**
- Any of a full crew can ask about either of the others. Asking again changes nothing, and asking after the other has takes the person off.
- The third person, and nobody else, can agree to the very request that's waiting or decline it, and only its asker can withdraw it. Agreeing takes the person off. Declining or withdrawing ends just that request, and takes nobody off.

**For the timing.** These are about the sums. That the page and the server give them the right scene and settings, and show or save their answers, is only tested. That includes the frame numbers that the director types and reads.
- A moment's frame in the scene is the one that shows the very picture that was marked, counting the frames that each earlier shot keeps. It has none exactly when that picture isn't in the cut.
- Adding frames to the start of a shot that's in the cut, and changing nothing else, makes it and the scene longer by exactly that many. Every picture that was in the cut still is. Those in earlier shots stay where they were, and the rest come that much later.
- A frame is a hit exactly when one of the music's beats is within the tolerance, with nothing rounded first, however many tempo changes come before it. There are no beats before the first or after the last. The beat that's named is the nearest, or the later of two. The distance is right to a hundredth of a frame, says "before" or "after" the right way round, and never contradicts the verdict. With no changes, the beats are evenly spaced.
- Adding, altering or removing a tempo change never moves its own beat or an earlier one.
- Unless the composer picks where it begins, a catch loses no hit on an earlier beat. Wherever it begins, it moves neither that beat nor an earlier one. The tempo that it shows is the exact one for the moment's nearest beat, rounded to hundredths, halves up. Just where the bend begins, the changes that it makes from there on, and when it's refused are only tested.
- The moments that are scored are exactly those in the cut. One that's trimmed away is never a hit, and its verdict is "Trimmed away". The hit list, the timeline and the downloads all begin from a list of every moment, though the MIDI file then leaves out any that's trimmed away or before the first beat.
- A section's ranking has each whole tempo in the range once, best first. Each row scores the whole scene with only that section's tempo replaced. It has the right counts of hits and must-hits, and the average of its hits' rounded distances.
- The hits that a change loses are exactly the moments that were hits before it, and are still there after it but aren't hits.
- Each hit that the editor loses is flagged, and stays so through their later changes until it's a hit again. It also stays so through a save that touches a tempo change or the end, or alters the first tempo of music that has either, unless that wins it back. A hit is never flagged.
- A suggested trim loses no hit. That one is found, and is the nearest, is only tested.

**For who sees what.** src/privacy.stet lists the calls that the first three cover, and a new one has to be added there.
- Someone who isn't on a film gets one fixed refusal from every call that names it, whatever is saved and whether or not it exists. That leaves out accepting and declining an invitation.
- An outsider learns nothing of a film's scenes or requests from the films, the scene, the history or the invitations that they can open. That its lines of history never turn up in another film's is only tested.
- Nor do they learn someone's address that way, unless that person is or was on one of their films.
- A crew's card, a request and a line of history each have the name and address of the right account. That every card and line is sent is only tested.
- A scene is sent just as it's saved, and to anyone on its film who asks. A film's list of scenes has all of its own, and no others.
- Someone's list of films has only their own, and a list of invitations only those to one address. That neither leaves any out is only tested.
- The compiler checks that only two functions, and the store's rules, can open a scene's saved rows. Those two only do that for someone who is on the film.

## What's checked on every change
A change that would break one of these is refused as it's made.
- No two of a scene's shots have the same id, and no two of its moments. A moment finds its shot by that id, so its staying with its own shot rests on this check.
- The music has at most 30 tempo changes, in order and each on a beat of its own after the first, and its end is later than all of them. The proofs about the timing rest on this check.
- A catch makes its moment a hit. It's scored on every call, and refused if it would still miss.
- No two people have the same part of a film, so the two who agree to take someone off are all of the others.
- A request's asker is another of the crew. The proof about coming off a film rests on this check, which is made whenever a request is read.
- Whatever an account adds to a film is counted, and comes to at most 10 MB a day. The measuring is only tested, and a restart clears the count.
- Only staff can set someone else's name.

## What's only tested
Besides what's named above:
- The frame rates' numbers, the timecodes, and how the director or the composer clears a flag. A plain model of a scene is compared with the server over generated changes by all three, and so is one of a crew and its requests. Another counts out every beat, and is compared with the scoring, the catches and the clicks.
- What happens with stale screens, races, lost replies and crashes.
- That an ended trial stays ended, and that the director's typed frame keeps its number. Each is compared with a plain model, over generated changes from other screens.
- That a form offers no way back from a change that may still be saved. Each form is tried in four kinds of outage, and a new one has to be added to src/pages/backing_out.tests.
- What a line of history says. Over mixes of the fields of a shot, a moment and the music, no two saves get the same line.
- That other replies tell outsiders nothing of a scene, or of a member's address. Nothing tests how long a reply takes.
- The accounts, the suggested starts, the downloads, and everything that the page draws. The click track's timing is tested, but its sound isn't.

The generated access test can't have a dismissed person accept their invitation again, and the request search can't choose a password or withdraw an account's invitation. It also misses some of the calls about taking someone off, and which ones varies. Each of those has a scene of its own.

## Reading the code
- share/ is the timing, which the server and the page both use. Start at shots.stet, beats.stet and plan.stet. shots.stet explains the original frames that moments are saved by. grid.stet places the beats through the tempo changes, and catching.stet works out a catch. The two files that end in _proofs.stet have only proofs.
- src/ is the server. state.stet has the data and lists its rules, which film_rules.stet, row_rules.stet and allowance.stet spell out. access.stet says who may see what, and cut.stet, moments.stet and music.stet are the three parts. requests.stet takes someone off a film. src/pages/ tests the page against the real server.
- site/src/ is the page, whose main screen is scene_screen.stet. A form that can be canceled sends its change through saving.stet.

The page uses Stet's look, data tables, sortable list, dialogs, tabs, menus, tooltips and range slider. It leaves these:
- extra/zoomable enlarges a picture both ways, labels and all. The timeline has to stretch only time, so it's zoomed by the range slider.
- extra/panes fills a box of a fixed size, where the scene's screen scrolls and becomes one column on a phone.
- The combobox would be for picking people, but accounts aren't listed to strangers, so invitations go by a typed address.
- Toasts go away, and a lost hit or a request has to stay in sight until someone answers it.

## Putting it online
Stet's pages are experimental. After changing a saved type, run `stet accept` and commit saved/. A release from before tempo changes won't start once a scene has one or an end, and nor will one from before requests to take someone off while one is waiting. Its log says how to drop them. One from before Add to start won't start once a shot has had frames added. Restore a backup to go back to it, since dropping them would put that shot's moments on other pictures.

For a hosting service, run `stet release --verify --target x86_64-linux-gnu` and then `stet deploy docker`, which adds a Dockerfile and out/backup. Ship everything in out/, and give it these settings. `stet doc DEPLOY BACKUPS` has the rest.
- HOST=0.0.0.0 serves other machines, and PORT is 8080 by default. HOSTS lists the names that people call it by, separated by commas, such as notes.example.com or a router's nas.lan or nas.fritz.box. The server refuses any other, apart from an address or a local name such as localhost.
- STET_BEHIND_PROXY=https says that a proxy in front of it handles TLS. With no proxy, as on a local network, set it to `none`. Passwords and cookies then travel unencrypted.
- DATA is the folder that it saves in, which has to be on a disk that lasts. After the first start, set DATA_THERE=1, so that it won't start empty if that disk is missing. Back it up with `out/backup --from FOLDER --to NEW_FOLDER`, and never with cp.
- ADMIN_EMAIL and ADMIN_PASSWORD add an admin. Use an address that's yours, since its mail can reset the password. If no admin can sign in, a new address adds another.
- SMTP is the mail relay's HOST:PORT, and SMTP_LOGIN is user:password@HOST if it needs a login. MAIL_FROM is the sender's address, and SITE_URL is where a mail's links lead.
