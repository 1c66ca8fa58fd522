# Notes

## Open questions
There are none.

## Rules that always hold
### Who may do what
A person here is an account.
- Only the people on a film can see anything in it, including its requests, or learn an address from it. That goes for the site's staff too. Someone who is invited sees just its title, the part and the name of who asked them.
- Each of a scene's saved rows belongs to the film that it's filed under.
- A film has at most one editor, one director and one composer. No account ever has two parts on it, even by leaving and coming back.
- Nobody gets onto a film except by starting it or by accepting an invitation to their own address. Only the people on it can invite someone, and only they or the invitee can end an invitation. It also ends if its sender leaves.
- Nobody comes off a film, short of its deletion, unless they chose to or both of the other two who are on it agreed. Whoever started it has no special right. The person that a request is about can't answer or end it. When anyone comes off a film, all its requests end, so nobody's asking counts for a later crew.
- Only the editor changes the shots, only the director changes the moments, and only the composer changes the music.
- Nobody's work is deleted with a film while anyone else is still on it. A deleted film leaves nothing behind.
- Every change to the shots, the moments or the music adds a line to its scene's history, with the name, address and part of whoever made it. No line is ever rewritten.

### The shots and the moments
- A moment stays on its own picture of its own shot, however that shot or any other is trimmed, moved or added to.
- Adding frames to a shot's start makes it longer by exactly that many, once, and changes no other shot.
- No two of a scene's shots have the same id, and no two of its moments.
- A moment whose frame has been trimmed away is marked as such, and counts for nothing in any score or ranking. It comes back if its frame does.
- A shot that has moments in it can be dropped from the cut, but not deleted.

### The music
- A moment is a hit exactly when a beat is within the composer's tolerance of it. A moment right at the tolerance is a hit, and nothing is rounded first, however many tempo changes come before it. Half beats don't count, and there are no beats before the music's start or after its end. A moment midway between two beats takes the later.
- Adding, altering or removing a tempo change never moves its own beat or an earlier one. Moving one to another beat is removing it and adding another.
- The music has at most 30 tempo changes, each on a beat of its own after the first, and its end is later than all of them. They keep their count of beats from the first, whatever happens to the start, the tempos, the meter or the cut.
- A catch makes its moment a hit. Unless the composer picks where it begins, it loses no hit on an earlier beat.
- A section's ranking has every whole-number tempo in the composer's range, once each, best first. Each row is what the whole scene scores with only that section's tempo replaced. The order goes by how many of the director's must-hits a tempo catches, then by hits in all, then by the smallest average error among those hits, and then slowest first. The average is of their distances as they're shown, and can be 0.01 from the exact one.

### Lost hits
- A change loses a hit exactly when that moment was a hit before it, and is still there after it but isn't one. That goes for the director's moves too, and a gain is the reverse. So marking or deleting a moment gains or loses no hit.
- No trim, addition or drop loses a hit that wasn't on the editor's screen as lost when they pressed. It's refused instead, and what they typed stays. They're shown what it would now lose, and pressing again goes ahead. Changes that add no such loss don't hold it up.
- Each hit that the editor's change loses is flagged for everyone, and no other is. A flag only comes or goes with a line of history, which keeps the loss for good. It goes when:
  - the moment is a hit again
  - the director moves or deletes the moment
  - the composer changes the start, the first tempo or the tolerance, in a save that touches no tempo change and not the end. Where the music has a change or an end, altering the first tempo counts as touching a change.

### What a screen says
- A trial that has ended never comes back by itself.
- A change that someone was allowed to discard is never saved.

## Other rules
### Accounts and crews
- An address has to be ASCII to be invited to a film, and capitals in it don't matter. One that can't be invited is refused when someone joins with it or staff invite it, with the reason and before any mail is sent. An account that already has one can sign in, and ADMIN_EMAIL may be one. Such an account can start films, but can't be invited to one.
- Anyone on a film can invite someone to a part that's open. The invitation isn't mailed, and waits on the invitee's first screen. One person can have at most 30 waiting for one address.
- An account that has added its 10 MB for the day can only make changes that add nothing, until midnight UTC or a restart. So it can leave or delete a film, and answer or withdraw a request, but can't make a new one.
- A request to take someone off needs three people on the film, not counting anyone who is only invited. There's at most one about each person, who can go on working while it waits. The asker can withdraw it, and the third person can decline it, or agree by answering or by asking too. Asking again changes nothing, and nor does an answer to a request that has ended, even if the same person has asked again.
- Someone who is taken off leaves their work as it was, and either of the two can invite them back to the same part.
- Someone whose account is disabled is still on their films, and can be taken off like anyone else. A request that they made still counts, and the third person can decline it.
- Anyone can leave a film, except the last person on it, who can delete it instead.
- Names can be the same, so a person's address is shown with theirs on the crew's cards, in a request and on each line of history, even once they've left. It's in lower case. The list of films and a lost hit's flag have only names.

### Films, scenes and shots
- A film's title and frame rate are fixed when it's started.
- Anyone on a film can add a scene, rename it or put it aside.
- A scene has at most 300 shots and 200 moments, and a shot at most 100,000 frames. A trim leaves at least one frame.
- Frames are counted from 0. Timecodes count from the start of the scene, and are never drop-frame.
- A pasted line's length is its last word, or all of its last cell if it has tabs.
- Add to start is a whole number of frames, and is 0 whenever the trim form opens. They go on top of what Full length says, and the two can't pass 100,000. Both trims keep their numbers, and have to leave a frame of that total. If an addition gets no reply at all, its form closes once the page sees that it was saved.
- A save of the trim form is refused from a screen that hasn't heard of another change to that shot's name, length or trims, unless that has since been put back. So it is if the screen hasn't heard of frames added to its start, even if the full length came out the same.
- The trims that are offered to keep every hit are from the start if the shot would begin on another picture, and otherwise from the end. They keep any frames that are being added.
- The question about a drop follows the others' changes while it's open.

### Moments
- The director can only put a moment on a frame that's in the cut. They may move one to another shot, which nothing else does.
- A moment's frame is counted from the start of its untrimmed shot, so its number goes up by any frames that are added there. That isn't a move, and clears no flag.
- The number in At frame goes up in the same way, if frames are added to the shot that the open form shows. Nothing else changes a number that the director has typed. It stays when the form's shot changes, whether they chose that or another screen moved the moment. Use theirs gives the other screen's number, in the form's shot.

### Music
- A tempo is from 20 to 300, in hundredths. The tolerance is a whole number of frames, up to 24. A change or the end is within 10,000,000 beats of the first.
- The music's start is a frame of the scene, so it stays where it is when a shot is trimmed. It may be before the scene's first. A suggested start is within half a beat at the first tempo, rounded up to whole frames.
- A section runs from the first beat or a change to the next change. Bars count straight on through them. A beat that the bar lacks is refused. With no changes, the end may be the first beat.
- A catch's bend begins at the latest of these before the moment's nearest beat: the first beat, a change, or a hit's nearest beat. The composer can pick any other beat of that section that's before the moment's, even if the first choice was refused.
- A bend's tempo is the exact one, rounded to hundredths, halves up. At the moment's beat a new change brings back the tempo that followed it, unless that beat is the last or already has a change.
- A catch is refused if the nearest beat is the first, the rounded tempo would be outside 20 to 300, the moment would still miss, or it needs over 30 changes. It goes on from what the composer is trying, so it's also refused while any of that is unfinished.
- Where there's more than one tempo, the score and the list of scenes show the slowest and the fastest. A change or an end that's past the scene's last frame is listed in the composer's form and is in the MIDI file, but isn't on the timeline.

### Trying and saving
- Trying a tempo saves nothing. For the editor and the director, the trial ends when they pick another section or tab, or once their screen has its tempo as the saved one, or no longer has its section. It goes on if the composer saves any other tempo.
- The editor's ranking goes by a trim that they're trying, and the composer's by what they've typed, with the saved value for anything unfinished. A new change whose tempo is unfinished counts as having the tempo before it.
- What's typed beside the hit list lasts through a look at another tab. A reload or a link to another screen drops a catch, a tempo change or an end that isn't saved. A dialog's form closes by its buttons or Escape, and not by a click outside it.
- A change can't be stopped once it has been sent. Until the page knows whether it was saved, its form says so, and offers no Cancel, Revert or discard. A dialog has Close instead. The trim form stays open while it waits, and Trim on another shot only points to what it says. If the page gives up with no answer, that form can be closed too, and the composer's Revert is back once the music is next saved.

### History and downloads
- A line of history gives everything that its save changed, with the old name of anything renamed. Any length in it is one that the shot had before or after that save, in the cut or in full, and is written with commas. It gives each trim that changed, unless Trim from end was the only change to the frames. Adding, deleting or moving a shot, and marking or deleting a moment, only say what was done to what. A line from an earlier release may say less.
- Play and the downloads go by what's on the screen, including a change that's being tried.
- The MIDI file begins at the first beat, and leaves out a moment that's trimmed away. It has each tempo at its beat, and counts on at the last tempo for a moment after the end.
- In the hit list's file, a name such as 12-3 or 1/2, which a spreadsheet would take for a number or a date, has a ' before it.
