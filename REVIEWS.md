# Reviews

## 2027-01-09, of 58dca23

### What I tried
- The built server and Chromium, against a model in exact fractions: 20 random scenes at five frame rates, up to 300 shots, 200 moments and 30 tempo changes. The distances, verdicts, top ten tempos, catches and lost hits that I read all agreed. The largest scenes opened in about a second.
- Twelve additions at once, a killed server, a stranger, odd addresses, and odd or huge numbers. All came out right.
- The page with lost replies, outages, reloads and a second screen, and the downloads with odd names. Frames were never added twice.
- I didn't try the sound, a real phone, a spreadsheet or a sequencer.

### Bugs, worst first
None gives a wrong score or loses saved work. Unless it says otherwise, each begins from this scene at 24 frames a second. The shots are Hall (100 frames), Door (100) and Stairs (200). The moments are Key (Hall, 48), Bulb (Stairs, 4) and Bell (Stairs, 46). The music is 120 BPM from frame 0, within 2 frames.

1. **The editor is told "Keeps every hit", and the save loses one.**
   - Input: the editor types 12 in Door's Add to start, and presses Save while their connection is down. The composer saves 150 BPM, within 3 frames, at which Bulb is still a hit. The connection comes back. A request that's just a second late does the same.
   - Right: the editor is shown that Bulb would be lost before anything is saved. That's a "must hold" of the ticket, and a rule that always holds in NOTES.md.
   - Seen: the form says "Keeps every hit" until it closes. The frames are added, and Bulb is flagged as lost by the editor.
2. **A change that the editor discards is saved.**
   - Input: with the connection down, the editor types 6 in Door's Add to start, presses Save, and then presses Trim on Hall. They're asked "Discard your change to “Door”?", and press Discard it. The connection comes back.
   - Right: Door stays at 100 frames, or else they aren't offered a discard that can't be done.
   - Seen: Door has 106 frames, and Bulb is lost.
3. **Keep mine saves a frame that the director never chose.**
   - Input: the editor has added 12 to Stairs. On one screen the director opens Bulb and types frame 20. On another they move it to Door, frame 50. Back on the first they press Save, Keep mine and Save.
   - Right: frame 20, as it is when no frames have been added.
   - Seen: the field turns to 8, and Bulb is saved at Door, frame 8. That's neither the number nor the picture that they chose. With the 12 added to Door instead, it's frame 32.
4. **A name that reads as a date isn't marked in the hit list's file.**
   - Input: shots or moments named `May 5`, `5 May`, `1-Mar` or `MAR1`, and Download, Hit list for a spreadsheet.
   - Right: each has a `'` before it, as NOTES.md says of a name that a spreadsheet would take for a date.
   - Seen: they're written bare, as are `9 AM` and `3 PM`. `12-3` and `1/2` are marked.
5. **The history leaves out part of a save.**
   - Input: in one save, the editor renames Door to Gate, adds 12 to its start and trims 12 from its end.
   - Right: the line has the renaming too, since NOTES.md says that it gives "what else the save did".
   - Seen: "added 12 frames to the start of “Gate”; trimmed “Gate” from 112 to 100 frames". Nothing says that Gate was Door. Likewise, saving 121 BPM and 3 beats to a bar together says nothing of the meter.
6. **Dropping one shot closes another's trim form.**
   - Input: with the connection down, the editor drops Door, presses Trim on Hall and types 7 in Trim from end. The connection comes back.
   - Right: Hall's form stays open, as it does if Door was trimmed and not dropped.
   - Seen: it closes unasked, and the trim is gone. A notice quotes the “7”.
7. **The director's trial of a tempo ends, and later comes back by itself.**
   - Input: the music has a change at bar 3, beat 1, and the director tries a tempo for that section. The composer removes the change, which ends the trial, and later saves a change to 60 BPM at the same beat.
   - Right: the director sees the music that was saved.
   - Seen: their screen is scored at the tempo that they once tried, and says "Trying a change that isn't saved".
8. **A suggested start can be over half a beat away.**
   - Input: one shot, with a moment at frame 6. The music is 140 BPM from frame 0, within 0 frames, so half a beat is 5.14 frames.
   - Right: no start is suggested, since NOTES.md keeps them within half a beat.
   - Seen: "Start at frame 6".

### For the owner to decide
README.md or NOTES.md allows each of these. I tried them, and each could hurt someone.
- **One person can destroy another's work.** While the composer's part was open, the editor invited a second address of their own. The two accounts took the director off, the second left, and the editor deleted the film, with all of the director's moments. The director had no say.
- **A part is stuck unless both of the others act.** With two people on a film, one can neither take the other off nor delete it. They can invite a third, but if both of the others vanish there's no way on.
- **The 10 MB a day is per account, and anyone can join.** Each new account filled its share in under a second, and a restart gave it another. The rows are in memory, so someone with many addresses could fill the server.
- **Moving a shot, or putting one back, loses hits with no warning.** Moving Hall down one place lost Key at once, and so can Put back. They're flagged afterward. Only the trim form and Drop warn first.
- **A new tolerance clears every flag.** Key was trimmed away and flagged as lost. The composer then tightened the tolerance to 1, which won nothing back, and the flag went.
- **The MIDI file can leave out a hit.** With the music starting at frame 2, a moment at frame 1 is a hit, but has no marker, and the download doesn't say so.
- **A pasted line can give a wrong length.** `Hall 1 200` is 200 frames, `Shot 12` is 12, and a spreadsheet's row of `Door`, `100` and `3` is 3. Only the total is shown before they're added.

## 2027-01-09, of 0869592

The code is as it was for the review above, so its eight bugs stand. This one looked elsewhere.

### What I tried
All of it was on the built server and in Chromium. These came out right:
- **Accounts:** joining at a taken or invited address, a password reset, being disabled with a dialog open, Back after signing out, and a changed ADMIN_EMAIL. In 40 races of all three asking to take each other off, just one came off each time.
- **Upgrades** from before tempo changes and from before Add to start. The scene read the same, pages that were still open saved nothing and asked for a reload, and going back was refused, as README.md says. A log that was cut short lost only its last change, and the server said so.
- **Play and MIDI,** against exact fractions. Each click was queued at its beat, through changes and an end. Each marker was within 0.03 of a frame, through 30 changes.
- **The page:** the composer on two screens, a catch during a slow save, moves during an outage, paging and sorting, odd numbers and names, a German, French or Arabic browser, and a film of 60 scenes.

I didn't try out/backup or the Dockerfile, since `stet deploy docker` needs a tool that this machine lacks. Nor did I listen to the sound, or use a real phone.

### Bugs, worst first
None loses saved work or saves a wrong score. Each begins from the scene in the review above.

1. **Drop says "No hit will be lost", and loses a hit that's on the editor's own screen.**
   - Input: Key is the only moment. The editor presses Trim on Door, and Drop from the cut. While that question is open, the director marks Slam at Door's frame 8. Half a minute later the editor presses Drop it.
   - Right: the question names Slam, or is asked again. README.md says that the editor's warnings go by the scene as their screen last had it. Unlike bug 1 above, nothing is late, and the hit list behind the question shows Slam as a hit.
   - Seen: it says "No hit will be lost" to the end. Door is dropped, and Slam is flagged as lost by the editor.
2. **Once a tried tempo matches the saved one, the trial is hidden, and it overrides the composer's next tempo.**
   - Input: the director or the editor presses 123 in the ranking, and stays on the Music tab. The composer saves 123 BPM, and later 100.
   - Right: their screen follows the composer to 100 BPM, with 1 hit of 3. At 123 the trial had ended as far as they could see, and there was no Stop trying to press.
   - Seen: it stays at 123 BPM with 2 hits of 3, shows Key as a hit, and says "Trying a change that isn't saved" again. A director who presses 123 and then 120, to go back, is likewise held at 120. This is like bug 7 above, but needs no tempo change.
3. **A lost hit with a long name doesn't fit a phone.**
   - Input: Bulb is named "Mara drops the key and it rolls down the cellar stairs", and the editor trims 6 from the start of Stairs. The screen is 375 pixels wide.
   - Right: the name wraps, as it does in the hit list. The ticket on tempo changes says that it must be usable on a phone.
   - Seen: under "1 hit lost to the cut", it runs off the screen on one line. The whole page becomes 443 pixels wide, or 581 with a name of 76 characters.

### For the owner to decide
I saw each of these, and no rule forbids them.
- **One of a crew can spoil the film's page for good.** There's no limit on scenes, and none can be deleted. The composer added 37,645 in under a minute, within one day's 10 MB. The page then took the director 11 seconds to open, and it's the only place to leave or to take someone off.
- **A link throws away the composer's catches with no warning.** After Keep trying it, a press on the film's name and then Back left no catch and no notice. A typed tempo does come back. NOTES.md only says that a reload drops them.
- **The history doesn't say how a moment was changed.** Renaming Bulb to Spark and making it a must-hit reads "changed “Spark”". Nothing says that it was Bulb, or why the ranking has a new order.
- **A long name with no spaces pushes things out of sight.** With Hall named `SC014_TK03_CAMA_A012C034_230915_R1AB_graded_v02.mov`, in a window 1,280 pixels wide, every row's result and Catch have to be scrolled to sideways. As a film's title, it makes that film's page twice as wide as a phone.
