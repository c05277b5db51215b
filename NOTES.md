# Notes

## Open questions
- **Should a heavy line's "6 in all, 2 within reach" be just for its room?** Not today: its "For" names that room's activities, but those amounts are for the whole afternoon, as on every other line.
- **Should a room get part of its share of a reusable thing, when a later room could have had all of its own?** It does today. With 1 heavy seat, a Kitchen that needs 2 gets it, and a Nursery that needs 1 is warned about.
- **How should an activity ask for a supply whose unit has "of" in it, such as `3 packs of 60`?** It can't today: the need is cut at its first "of", and refused with its line. `1 lens` and `6 lenses` are also refused, as different units.

## Rules that must always hold
1. I'm never told that something is within reach unless I can get to and open everything around it, and reach and lift the thing itself.
2. I'm never left without something for an activity that I chose. It's within my reach, or on the helper's list, or we're told that the home doesn't have enough.
3. The helper isn't asked for something when I can reach enough of it, or of a substitute that I accept.
4. Supplies are added up across my activities, and no more of a reusable thing that I can carry is brought because a second activity or room needs it.
5. The helper is never sent to a place for more than it holds, counting all of its lines together.
6. A mistake in my file is pointed out with its line, and never skipped or guessed at.
7. A line stays ticked only while it asks for the same thing as when it was ticked.
8. A height, weight, fastening or obstacle that I wrote with `at`, `weighs`, `closed by` or `blocked by` is either obeyed or refused with its line. It's never swallowed into a name or a unit.
9. A need is never split between a thing and its substitute. Each choice has its own amount, as in "6 wipes or 1 washcloth", and one of them meets the whole need.
10. My file is never written, so supplies aren't counted down as they're used.
11. If the home has enough of a heavy thing for every room that uses it, every such room gets its share. I'm never told that everything is within reach while I'd have to carry what I can't lift.

## Other rules
- Her limits are inclusive: a shelf at exactly her highest reach is within it.
- A supply whose amount is a weight, such as 5 kg, weighs that much unless its line has `weighs`. The unit can be plural or spelled out, as in `5 kgs` or `11 pounds`. If a weight is only part of the unit, as in `5 kg bag` or `2 bags of 5 kg`, the line has to have `weighs`. Fluid ounces aren't a weight.
- A weight of more than about 9,223 kg is a mistake.
- An amount's number can't run on into its unit, so `1 000 ml`, `2½ cups`, `2 and a half cups` and `6 400 g tins` are mistakes. Otherwise all that follows the number is the unit, so `3 packs of 60` is 3.
- Punctuation separates a unit's words as it does a phrase's, so `2 l+500 ml`, `2 l (500 ml)` and `30 omega-3 capsules` are mistakes. `30 B12 tablets` and `2 bottles of 1/2 l` aren't.
- An amount of 1 is shown with the word that her file writes after 1 for that thing, in lower case. If there are several, it's the first on a `supply` line, or else the first in a need. If there's none, the unit loses its plural ending.
- Two needs of one activity can't share one reusable item, but two activities can.
- Among combinations of substitutes, the search wants the fewest needs unmet, then the fewest rooms that a two-room warning would name, counted for each thing, the fewest needs left with nothing at all, the fewest that need help, the fewest different things to bring, and last her favorites. After that, a need still moves to a substitute if that takes it off a thing that's being brought or is short.
- When a thing is out of reach in several places, the helper is sent first to some that she can lift and open, then to some that she can lift, then to a place that has enough for what's still lacking, and then in the file's order.
- The list is grouped by where things are kept, so that the helper walks through the home once. Each line says where its thing goes.
- The helper is told to put something that she can't lift right where it's used, and to open something that she can't open.
- A thing is heavy if its own line weighs more than she can lift. Those that she can carry are used first, and for a supply they count toward her chosen activities in the file's order. A room's share of the heavy ones is what its activities still lack: the sum for a supply, and the largest for a reusable thing.
- Rooms get their shares in the order of their first chosen activity that lacks some, as far as the home has enough. Each share is first taken from heavy ones that are already in its room, and the rest from the others, room by room in that order. Both times, places are chosen as above.
- A heavy entry has one line for each room that it serves, in the file's order of rooms. Its "For" names the activities in that room that use the thing.
- The two-room warning and its status are only for a reusable thing with too few to go round. Each of its heavy lines names the other rooms that are left lacking, in the order in which they're served. What's missing is counted as if she could carry everything.
- A need that's short may take a heavy substitute that another room needs.
- A thing that she can lift goes to the room of the first chosen activity in the file that needs it, on the first `set out here` place that she can reach. If there's none, the line gives the heights that she can reach.
- What's missing is at the top of the list, and stays in the status line after everything is ticked.
- The file is refused if an activity is in a room that she can't get into, or needs something that no room lists. Only the first mistake is reported, and the exit code is 1.
- Punctuation between a phrase's words doesn't hide it, so `Box closed-by clips` and `Shelf at (180 cm)` are refused. A word that runs into its number, as in `AT2020`, isn't a whole word. A count by itself after a comma isn't part of a phrase, so `thing book: blocked by post to look at, 2` is two books.
- A line ends with LF or CR LF. Any other line break, such as a lone CR or U+2028, is a mistake if there's more on the line after it, even in a comment.
- Names match whatever their case. Only the finder forgives accents, plurals and typos. It lists things, so it doesn't find a place that holds nothing.
- Each list starts from the file, so what's been ticked off doesn't count as within reach.
- When the activities change, a line keeps its tick if it has the same thing, place, amount and room, and the same warning about other rooms. A tick that was lost doesn't come back with its line.
- Up enters a row that's taller than its panel at its last line, and Down at its first.
- Choices and ticks last until the program quits.
