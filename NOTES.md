# Notes

## Rules that must always hold
1. I'm never told that something is within reach unless I can get to and open everything around it, and reach, lift and open the thing itself. A helper can spare me the lifting by putting it where it's used, and the opening only if the line said to get it ready. Nothing counts that's recorded as used up, or as put back out of my reach.
2. I'm never left without something for an activity that I chose. It's within my reach, or on the helper's list, or we're told that the home doesn't have enough.
3. The helper isn't asked for something when I can reach enough of it, or of a substitute that I accept.
4. Supplies are added up across my activities, and no more of a reusable thing that I can carry is brought because a second activity or room needs it.
5. A need is never split between a thing and its substitute. One choice, in its own amount, meets the whole need, for all of the times that its activity is planned.
6. If the home has enough of a heavy thing for every room that uses it, every such room gets its share. I'm never told that everything is within reach while I'd have to carry what I can't lift.
7. What an entry holds, what's out of it and what's used up always add up to its amount in my file, and none is negative. The helper is never sent to a place for more than it holds, counting all of its lines together.
8. On a room, place, thing or supply line, the whole word `at` or `weighs` with a number straight after it is either obeyed or refused with its line. So are the whole words `closed by` and `blocked by`. Other ways to write a height or a weight can pass as part of a name.
9. A mistake in my file is pointed out with its line, and never skipped or guessed at.
10. My file is never written. Nothing is, apart from the record that I name.
11. The list is always the one for the counts that I see, also after a restart. A line stays ticked only while it asks for the same thing as when it was ticked, and a new list has nothing ticked.
12. Once nothing is left to set out, restarting with my record and the same file asks the helper for nothing more. Once everything is within reach, it stays so through such restarts, and as I mark activities done in any order.
13. No key changes an activity that I can't see.

## Other rules

### Her file
- Her limits are inclusive: a shelf at exactly her highest reach is within it.
- The file is refused if an activity is in a room that she can't get into, or needs something that no room lists. Only the first mistake is reported, and the exit code is 1.
- A line ends with LF or CR LF. Any other line break, such as a lone CR or U+2028, is a mistake if there's more on the line after it, even in a comment.
- A comment can be indented in any way. On any other line a # is a mistake, unless a digit comes straight after it, as in `Box #2`.
- Names match whatever their case. Only the finder forgives accents, plurals and typos. A name can't contain a colon. An activity can't name a thing that has the word "or" in its name, or a room that has a comma in its name.
- On a room, place, thing or supply line, these phrases may only begin a detail: `at` or `weighs` with a number after it, `closed by`, `blocked by` and `set out here`. They count as whole words, in any case, also next to punctuation. Anywhere else on the line they're refused, as a missing colon or comma. `place Shelf at the back` is fine, and activities, the person's name and comments can have any words.
- Punctuation between a phrase's words doesn't hide it, so `Box closed-by clips` and `Shelf at (180 cm)` are refused. A count by itself after a comma isn't part of a phrase, so `thing book: blocked by post to look at, 2` is two books.
- A name can't end in `at` or `weighs` if a number follows the colon, so `thing book to look at: 2` is refused. `thing book to look at: at 80 cm, 2` isn't.
- A supply whose amount is a weight, such as 5 kg, weighs that much unless its line has `weighs`. The unit can be plural or spelled out, as in `5 kgs` or `11 pounds`. If a weight is only part of the unit, as in `5 kg bag` or `2 bags of 5 kg`, the line has to have `weighs`. Fluid ounces aren't a weight. A weight of more than about 9,223 kg is a mistake.
- An amount's number can't run on into its unit, so `1 000 ml`, `2½ cups`, `2 and a half cups` and `6 400 g tins` are mistakes. Otherwise all that follows the number is the unit, so `3 packs of 60` is 3.
- In a unit, a word that begins with a digit may come only straight after "of", so `2 l 500 ml` and `11 lb 4 oz` are mistakes. Punctuation separates a unit's words as it does a phrase's, so `2 l+500 ml`, `2 l (500 ml)` and `30 omega-3 capsules` are mistakes. `30 B12 tablets` and `2 bottles of 1/2 l` aren't.
- An activity can't ask for a supply whose unit has "of" in it, since a need is cut at its first "of".
- A unit's singular matches its plural only if they differ by a plain "s", or by "es" after x, ch, sh or ss. So `1 lens` and `6 lenses` are refused as different units, as are `1 loaf` and `6 loaves`.
- An amount of 1 is shown with the word that her file writes after 1 for that thing, in lower case. If there are several, it's the first on a `supply` line, or else the first in a need. If there's none, the unit loses its plural ending.

### Substitutes
- Two needs of one activity can't share one reusable item, but two activities can.
- Among combinations of substitutes, the search wants the fewest needs unmet, then the fewest rooms that a two-room warning would name, counted for each thing, the fewest needs left with nothing at all, the least that's lacking, the fewest needs that need help, the fewest different things to bring, and last her favorites. What's lacking is the part of each need that isn't met, in whole percent rounded up, added over the needs. Like what's missing, it's counted as if she could carry everything. A thing counts as one to bring only if the list has a line for it. Needs are counted by serving the smallest amounts first, and equal ones in the file's order. All of an activity's times together count as one need. After the search, a need still moves to a substitute if that takes it off a thing that's being brought or is short.
- A need that's short may take a heavy substitute that another room needs. One that the helper could meet doesn't switch to a heavy one that's out in its room, if more rooms or needs would then go without.
- The record also has the substitutes that were picked. A new list goes back to those if they need no help for the counts as they now are, and the search gave up without finding any such.
- If nothing was left to set out, a restart also goes back to those substitutes when any others that it finds would need a line, whatever the order of preference says. It doesn't if something has been put back or refilled since, if her file has changed in what it describes or in its things' line numbers, or if the record is too old to say.

### The list
- What to set out is grouped by where it's taken from, in the file's order of rooms and of lines in a room. For what's out, "the file's order" is that of the entries that it came from, and then of the rooms where it's lying.
- When a thing is out of reach in several places, the helper is sent first to some that she can lift and open, then to some that she can lift, then to a place that has enough for what's still lacking, and then in the file's order.
- A thing that she can lift goes to the room of the first chosen activity in the file that needs it, on the first `set out here` place that she can reach. If there's none, the line gives the heights that she can reach.
- The helper is told to put something that she can't lift right where it's used, and to open something that she can't open.
- A room first counts the heavy ones that are out in it. Those that she can carry are used next, and for a supply they count toward her chosen activities in the file's order. A room's share of the heavy ones is what its activities still lack: the sum for a supply, and the largest for a reusable thing.
- Rooms get their shares in the order of their first chosen activity that lacks some, as far as the home has enough. A room gets part of its share even if a later room could have had all of its own. Each share is taken first from heavy entries in its room, then from the other entries, and last from what's out in rooms that don't want it, room by room in that order. Each time, places are chosen as above. A room that wants only some of what's out in it keeps those of the first entries.
- A heavy entry has one line for each room that it serves, in the file's order of rooms. Its "For" names the activities in that room that use the thing.
- "6 in all, 2 within reach" is for the whole afternoon, on a heavy line too. Heavy ones that are out count in it as far as they lessen what's still wanted.
- The two-room warning and its status are only for a reusable thing with too few to go round. Each of its heavy lines names the other rooms that are left lacking, in the order in which they're served. If a room is left lacking while another keeps some that are out, and no line names it, the thing gets one row under "Needed in two rooms", after what's missing. What's missing is counted as if she could carry everything.
- A thing has one "Already within reach" row if it's wanted and she can reach all that's wanted.
- What's missing stays in the status line after everything is ticked.

### What's out, and the record
- What's out and light is within her reach from any room.
- `d` uses up a supply as far as she has it: first heavy ones that are out in the activity's room, then light ones that are out, and then entries within her reach.
- What the helper was told to get ready stays ready while it's out, even if its fastening changes or it's moved to another room. If only some of what's out of an entry in one room was got ready, none of it counts as ready until it's all gone.
- A row of "Put back and refill" is saved as put back as soon as it's ticked, so quitting on that screen doesn't undo it.
- A missing record starts empty, and one from before there were counts has each chosen activity planned once. Anything that isn't a whole record, or has a count outside 1 to 9, is refused with exit code 1 and left as it is.
- A save that failed is tried again at the next change, and on quitting. The top line reports it until a save succeeds.
- After an edit, activities are matched by name, and entries by their thing and the names around it, in order if repeated. What's gone is forgotten, as is all about an entry whose amount has changed in its number or its unit.
- What's out is remembered only if she can still get into its room, and a line for that room would still leave it in the same spot. So it's forgotten if it has become heavy or light, or its room has gained an earlier `set out here` place that she can reach. What was left between her heights is forgotten unless she still reaches all of those heights. No activity has to need it.
- What's out and that she can't open is forgotten, unless its line told the helper to get it ready. A record that's too old to say which lines did forgets all such things.
- What was forgotten stays named until the first list is remade. The record is saved without it at once.

### The finder
- A word of five letters or more can always have one slip. If that finds nothing, one slip is forgiven in each typed word of three letters or more, in its singular or its plural. A slip is a letter that's wrong, extra, left out or swapped with the next, or a space left out between two words of a name. A word with a slip has to begin where one of the name's words does.
- When a search needs the extra slips, it looks for whole words first, and for the starts of words only if that finds nothing. So `hta` finds the sun hat, and not the hand towel too. A digit counts as a letter. "Did you mean", in a mistake about her file, doesn't use the extra slips.
- What's set out is found at once, under its name and the place where it's stored, but not by the place that it's lying on. A place that holds nothing isn't found.
- The finder lists an entry that's been emptied with those that she can't reach.

### Keys and small screens
- `+`, `=`, `-` and `d` work only while the activities have the focus.
- `+` at 9, and `-` on an activity that isn't chosen, keep the list and its ticks, and save nothing.
- Except among the activities, Up and Down scroll through a row that's taller than its panel. Up enters it at its last line, and Down at its first.
- On a screen of 40 by 14 or larger, the selected activity and its count are always in sight. A name that's too long loses its end, and its keys work. On a smaller screen, keys change an activity only while its count and all of its name are in sight.
- On a screen narrower than 72, the activities go above the list, and get a third of the panels' rows, or more if the selected one needs that. If there isn't room for both panels, the one with the focus comes first.
