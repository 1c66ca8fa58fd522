# Landing on the Beat

This is a web app in which three people plan a film's music. The **editor** enters the lengths of a scene's shots in frames. The **director** marks the moments that the music should hit, such as a door slamming. The **composer** sets where the music starts, and looks for a tempo that puts a beat on each of them.

A moment is a *hit* if a beat is within the composer's tolerance of it, and otherwise it's a *miss*. The app shows how far each moment falls from a beat, ranks the tempos, and tells the editor which hits a trim would lose. Each person sees the others' changes as they're made, and none can change another's part.

## Running it
You need Stet, and Node 22.15 or later. There's nothing to set up.

    stet run --watch    # serves the app at http://127.0.0.1:8081
    stet test           # checks the code and runs its tests, some of them in Chromium
    stet prove          # proves the claims

## An example
Nobody can have two parts on a film, so this takes three accounts. It uses one browser, and signs out between them.

1. **Start the server.** Run `stet run --watch`, and open http://127.0.0.1:8081.
2. **Make the editor's account.** Press Create an account. Enter `eve@example.com`, the name `Eve` and the password `a-password`, and press Join. No mail is sent, and the server prints the code in your terminal instead. Enter it, and press Join again.
3. **Start a film.** Press Start a film, call it `The Long Stair`, and press Start. You're its editor, and it runs at 24 frames a second. Invite `dan@example.com` as the director, and `cora@example.com` as the composer.
4. **Enter the shots.** Name a new scene `The cellar`, and press Add scene. Press Paste a list of shots, enter these lines, and press Add them. The scene's length is now 00:00:16:16.

       Hall 100
       Door 100
       Stairs 200

5. **Mark the moments.** Sign out, and create an account for `dan@example.com`, named `Dan`. Press Accept, and open The cellar. Use Mark a moment for each of these, which fall at frames 45, 120 and 255 of the scene.

   | What happens | In shot | At frame |
   |-|-|-|
   | Key | Hall | 45 |
   | Slam | Door | 20 |
   | Bulb | Stairs | 55 |

6. **Find the best tempo.** Sign out, and create an account for `cora@example.com`, named `Cora`. Press Accept, and open The cellar. The music's form suggests 120 BPM from frame 0, within 2 frames, which hits only Slam. Below it, the tempos from 80 to 140 are ranked, and the best is 96, with 3 of 3. Press 96, and then Save music. All three moments now read "On the beat".
7. **Make a trim that loses a hit.** Sign out, and sign in as `eve@example.com`. Open the film and the scene, press Trim beside Stairs, and type `4` in Trim from start. The form says "Loses 1 hit: Bulb", and offers trims of 2 and 13, which would keep it. Press Save anyway. The score drops to 2 of 3, and everyone's screen flags the loss:

   > **1 hit lost to the cut**
   > Eve trimmed “Stairs” from 200 to 196 frames; left 4 off the start, which lost: Bulb

## What else it does
- The music can change tempo up to 30 times, and end on a last beat. The tempos are then ranked for one section at a time.
- **Catch**, beside a miss, bends the tempo so that the moment's nearest beat lands on it. The composer sees what that loses and gains, and can try several before saving.
- The director can make a moment a **must-hit**, so that the tempos which catch it rank first.
- Anyone can try a tempo on their own screen, and hear it as a click track.
- **Add to start**, in the trim form, lets a shot begin earlier. Its frames are renumbered from the new first one, and its moments stay on their pictures. The editor can also move a shot, or drop it from the cut and put it back.
- Each scene has a history of who changed what, and of the hits that this lost and gained.
- The hit list downloads as a spreadsheet, and the tempos and markers as MIDI.
- Taking someone off a film takes both of the others: one asks, and the other agrees.
- Anyone can join. The site's admins give site roles, and can demote or disable each other. Its staff can invite members and disable them. Neither can see into a film.

[NOTES.md](NOTES.md) has the rules in full.

## What's proved, and what's only tested
What's proved is true for every input. The proofs take Stet's store and sign-in on trust, and say nothing of a call that crashes. A person here is an account, so someone with two counts twice.

These are **proved**:
- **Each part is its owner's.** Only the editor changes the shots, only the director the moments, and only the composer the music. Each change adds a line to the history, which is never rewritten. All three parts go when a film is deleted, which only the last person on it can do.
- **A save does what was asked.** A change to the shots, a moment or the music saves just that. An addition to a shot's start that's sent twice in a row adds its frames once.
- **The scoring is exact.** A moment stays on the picture that was marked, and isn't scored once that's trimmed away. It's a hit exactly when a beat is within the tolerance, with nothing rounded first. A ranking has each whole tempo in the range once, best first, with the right score.
- **The editor's lost hits are flagged.** A trim or a drop loses only hits that the page says it showed the editor, and a suggested trim loses none. Each hit that the editor loses is flagged, and their later changes only clear the flag by winning it back.
- **A tempo change moves no earlier beat.** Unless the composer picks where it begins, a catch loses no hit on an earlier beat.
- **The crew decides who is on a film.** Nobody gets onto one without starting it or being invited, and nobody's part ever changes. Someone only comes off it by their own act, or when one of the others has asked and the third agrees.
- **Outsiders are kept out.** Someone who isn't on a film gets one fixed refusal from each call that names it, other than an answer to an invitation. The films, scenes, history and invitations that they can open tell them nothing of its scenes.

The claims in the code have the details, and more on invitations, addresses and joining. Those about who may change what also cover any call that's added later. Those about what a call saves or tells cover today's calls, and a new one needs a claim of its own.

These are **checked on every change**, which is refused if it would break one. Some of the proofs rest on them.
- No two of a scene's shots or moments have the same id, and no two people have the same part. Whoever asks to take someone off is another of the crew.
- The tempo changes are in order, and a catch makes its moment a hit.
- An account adds at most 10 MB a day, though the measuring is only tested.
- Only staff can set someone else's name.

These are **only tested**:
- The scoring and the flags are given the right scene and settings, and their answers are shown or saved.
- The page sends what was typed, and draws what it's given. That includes the frame numbers that the director types and reads, and the lost hits that it says it showed.
- A line of history says the right thing, and never turns up in another film's. The director and the composer clear a flag when they should.
- A valid change to a moment or to the music is accepted, and so is moving or deleting a shot.
- A catch makes the right changes or is refused for the right reason, a suggested trim is the nearest, and a suggested start does better.
- An invitation goes to the account with its address, and nobody's list of films or invitations leaves one out. The other replies tell outsiders nothing.
- The app copes with stale screens, races, lost replies and crashes. A form offers no way back from a change that may still be saved, and a tempo that someone has stopped trying doesn't come back.
- The accounts, the frame rates, the timecodes, the downloads and the click track's timing are right.

Nothing tests the click track's sound, or what could be learned from how long a reply takes.

## Limits
- The app can't know that two accounts are one person. Someone can invite a second address of theirs to an open part, and then has two voices. That's enough to take the third person off, and delete the film with their work.
- With two people on a film, neither can take the other off. If both of the others vanish, their parts are stuck, and the one who is left can't delete the film.
- The 10 MB a day is per account, and anyone can join, so someone with many addresses could fill the server's memory.
- A film can have any number of scenes, and none can be deleted. Tens of thousands make its page take over ten seconds to open.
- Moving a shot, or putting one back, can lose hits with no warning. They're flagged afterward.
- A new tolerance clears every flag, even if it wins nothing back.
- Following a link drops the composer's unsaved catches, with no warning.
- A suggested start can be up to a frame more than half a beat away.
- A pasted line's last number is taken for its length, so `Hall 1 200` is 200 frames. Only the total is shown first.
- The MIDI file leaves out a moment before the first beat, even a hit, and doesn't say so.
- In the hit list's file, a spreadsheet may take a name such as `May 5` or `9 AM` for a date or a time.
- A lost hit with a long name runs off a phone's screen. A long name with no spaces can also push the hit list's results out of sight, or widen a film's page.

## Reading the code
- share/ is the timing, which the server and the page both use. Start at shots.stet, beats.stet and plan.stet. shots.stet explains the original frames that moments are saved by. grid.stet places the beats through the tempo changes, and catching.stet works out a catch. The two files that end in _proofs.stet have only proofs.
- src/ is the server. state.stet has the data and lists its rules, which film_rules.stet, row_rules.stet and allowance.stet spell out. access.stet says who may see what, and privacy.stet lists the calls that are proved to tell outsiders nothing. cut.stet, moments.stet and music.stet are the three parts. history.stet records each change, in the words of wording.stet, and flags.stet says which hits are flagged as lost. requests.stet takes someone off a film.
- site/src/ is the page, whose main screen is scene_screen.stet. at_frame.stet keeps the director's frame number right. A form that can be canceled sends its change through saving.stet, and needs a row in the table of forms in src/pages/screens.tests.
- The tests begin from the scenes in src/samples.tests, and call the server through src/sessions.tests. Those in src/pages/ run the page against the real server, with the helpers in screens.tests, and example.tests follows the example above. The files that end in _model.tests compare the timing, a scene and a crew with plain models.
- The generated tests in src/access.tests can't have a dismissed person accept their invitation again, choose a password or withdraw an account's invitation. They also miss some of the calls about taking someone off, and which ones varies. Each of those has a test of its own.

The page uses Stet's look, data tables, sortable list, dialogs, tabs, menus, tooltips and range slider. It leaves these:
- extra/zoomable enlarges a picture both ways, labels and all. The timeline has to stretch only time, so it's zoomed by the range slider.
- extra/panes fills a box of a fixed size, where the scene's screen scrolls and becomes one column on a phone.
- The combobox would be for picking people, but accounts aren't listed to strangers, so invitations go by a typed address.
- Toasts go away, and a lost hit or a request has to stay in sight until someone answers it.

## Putting it online
Stet's pages are experimental. After changing a saved type, run `stet accept` and commit saved/. A release from before tempo changes won't start once a scene has one or an end, and nor will one from before requests to take someone off while one is waiting. Its log says how to drop them. One from before Add to start won't start once a shot has had frames added. Restore a backup to go back to it, since dropping them would put that shot's moments on other pictures.

For a hosting service, run `stet release --verify --target x86_64-linux-gnu` and then `stet deploy docker`, which adds a Dockerfile and out/backup. Ship everything in out/, and give it these settings. `stet doc DEPLOY BACKUPS` has the rest.
- HOST=0.0.0.0 serves other machines, and PORT is 8080 by default. HOSTS lists the names that people call it by, separated by commas, such as notes.example.com or a router's nas.lan or nas.fritz.box. The server refuses any other, apart from an address or a local name such as localhost.
- STET_BEHIND_PROXY=https says that a proxy in front of it handles TLS. With no proxy, as on a local network, set it to `none`. Passwords and cookies then travel unencrypted.
- DATA is the folder that it saves in, which has to be on a disk that lasts. After the first start, set DATA_THERE=1, so that it won't start empty if that disk is missing. Back it up with `out/backup --from FOLDER --to NEW_FOLDER`, and never with cp.
- ADMIN_EMAIL and ADMIN_PASSWORD add an admin. Use an address that's yours, since its mail can reset the password. If no admin can sign in, a new address adds another.
- SMTP is the mail relay's HOST:PORT, and SMTP_LOGIN is user:password@HOST if it needs a login. MAIL_FROM is the sender's address, and SITE_URL is where a mail's links lead.
