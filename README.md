# Within Reach Today

A terminal program for a parent who uses a wheelchair, and for her helpers. Anyone can type an item to see where it lives. Choosing the afternoon's activities makes a list, room by room, of what to set out before the helper leaves. It keeps track of what's out, until that's used up or put back.

    stet build
    tmp/main sample.txt [RECORD]

| Key | What it does |
|-|-|
| Up, Down | Move through a list. Except among the activities, they scroll through a row that's too tall to fit |
| Space or Enter | Choose an activity once or drop it altogether, or tick off something that's been set out, put back or refilled |
| + or = | Plan an activity once more, up to 9 times |
| - | Plan it once less, which drops it at 1 |
| d | Mark one time done, which takes one off the count and uses up one time's supplies |
| p | List what to put back and refill. Esc goes back |
| Tab, or Left and Right | Switch between the activities and the helper's list |
| f or / | Find a thing, or see what a place holds. Plurals and a slip in each word are fine, as below, and Esc goes back |
| q | Quit |

On a screen of 40 by 14 or larger, the selected activity and its count are always in sight. On a smaller one, keys change an activity only while its count and all of its name are.

## Finding a thing

Any part of a name finds it, in the singular or the plural. A word of five letters or more can also have one slip. If that finds nothing, the finder forgives one slip in each typed word of three letters or more, whether you typed the singular or the plural. A slip is a letter that's wrong, extra, left out or swapped with the next, or a space left out between two words of a name. So `baby tbu`, `towles` and `playmat` all work, but `plyamat` has two slips. A word with a slip has to begin where one of the name's words does.

## Planning an activity more than once

A count above 1 takes the place of the x, as in "[3] Bottle feed". It multiplies the supplies that the activity needs, substitutes included. Reusable things aren't multiplied, so three feeds take three bottles and one bib. For a fresh one each time, make it a `supply`.

One choice meets a need for all of the times. With `needs 5 wipes or 6 tissues`, three times take 15 wipes or 18 tissues, and never some of each. If she's short either way, the choice that goes furthest wins, and then the one that needs no fetching.

## What's out

Ticking a line moves its amount to its "To", and unticking undoes that. The finder shows it there at once, under its name and the place where it's kept. Searching for a place doesn't find what's set out on it, but `p` shows that. The list stays as it is until the activities or their counts change, or something is put back or refilled. Then it's made again from the home as it now is, with nothing ticked.

What's out and light is within her reach. What's out and heavy is within reach only for its room's activities, which count it before anything else. Other rooms may take what that room doesn't want, once the entries run out.

`d` uses up one time's worth of the supplies that the list picked for the activity, as far as she has them: first heavy ones out in its room, then light ones that are out, and then entries within her reach.

## Remembering

If you name a RECORD, the choices, their counts and what's out and used up are saved there at each change, and the next run starts from them. Nothing else is ever written. A missing record starts empty, and one from before there were counts has each chosen activity planned once. Anything that isn't a whole record is refused with exit code 1, and left as it is. If saving fails, the top line says so until a save succeeds. Use a record from one terminal at a time.

Once nothing is left to set out, restarting with the record and the same file asks the helper for nothing more, even if something is short.

She may edit her file between runs. Activities are matched by name, and entries by their thing and the names around it, in order if repeated. What's gone is forgotten, as is all about an entry whose amount changed, and anything that's out where the list could no longer leave it for her. What's out and that she can't open is forgotten too, unless its line told the helper to get it ready. An older record doesn't say which lines did, so it forgets all that's out and that she can't open. The top of the list names what was forgotten.

## Her file

Copy sample.txt, and change it in any editor. The program only reads it, and names the line of any mistake.

    person Maya
      reaches 40 cm to 130 cm
      lifts 2.5 kg
      opens door, drawer, lid

    room Bathroom
      place Counter: at 80 cm, set out here
        thing hand towel
      place Cupboard: at 100 cm, closed by door
        thing hooded towel: 2, at 170 cm
        place Blue box: closed by clips
          supply baby wash: 400 ml, weighs 450 g

    room Basement: blocked by stairs
      thing baby tub

    activity Baby's bath: in Bathroom
      needs baby tub
      needs hooded towel or hand towel
      needs 20 ml of baby wash

Here the helper is asked for the baby wash and the tub, but not for a towel, since Maya can reach the hand towel.

What she can carry is set out once, in the first room that uses it. If that isn't enough, each room gets its own share of what she can't lift, on a line of its own. If there are too few of a heavy reusable thing to go round, its lines name the rooms that are left lacking. A warning with no line to go on gets a row of its own.

Indent a line under whatever it's in. A `place` is any cupboard, shelf or box, a `thing` is reusable, and a `supply` gets used up. To keep something in several places, list it in each. In `needs`, her favorite comes first, and each `or` adds a substitute with its own amount. A line that begins with # is a comment, however it's indented. A comment needs a line of its own: on any other line a # is a mistake, unless a digit comes straight after it, as in `Box #2`. A name can't contain a colon. An activity can't name a thing that has the word "or" in its name, or a room that has a comma in its name.

| After the colon | Meaning |
|-|-|
| `2`, `400 ml` | How much there is, as a whole number in plain digits. A supply has to say, and 0 means that it has run out |
| `at 80 cm` | Its height from the floor, in cm, m or in. Every thing needs one, on itself or on a place around it, unless it's blocked off |
| `weighs 450 g` | She has to lift this much to use it or get into it, in g, kg, oz or lb. **Anything with no weight is taken to be light enough** |
| `closed by clips` | She can open it only if that word is on her `opens` line |
| `blocked by stairs` | She can't get to it at all |
| `set out here` | A place where the helper should leave things for this room |

Give an amount in one unit, such as `2500 ml`. In a unit, a word that begins with a digit may come only straight after the word "of", so `3 packs of 60` is fine, and `2 l 500 ml` and `11 lb 4 oz` are refused.

Units have two limits. An activity can't ask for a supply whose unit has "of" in it, since a need is cut at its first "of". To use `3 packs of 60` in one, write `180` or `3 packs`. And a singular matches its plural only if they differ by a plain "s", or by "es" after x, ch, sh or ss. So `1 lens` and `6 lenses` are refused as different units, as are `1 loaf` and `6 loaves`. Write the same word in both.

On a room, place, thing or supply line, these phrases may only begin a detail, straight after the colon or after a comma that follows it:

- `at` or `weighs`, followed by a number
- `closed by`, `blocked by` or `set out here`

They count as whole words, in any case, also next to punctuation. If one is anywhere else on the line, as in `place Top shelf at 180 cm`, the file is refused, and the message says that a colon or a comma seems to be missing before it. `place Shelf at the back` is fine, and activities, the person's name and comments can have any words. **A slip with none of these phrases, such as `place Top shelf 180 cm`, can't be told from a name,** so that height is ignored.

A name can't end in `at` or `weighs` if a number follows the colon. That refuses `thing baby tub weighs: 4`, and `thing book to look at: 2` too. Rename such a thing, or put another detail first, as in `thing book to look at: at 80 cm, 2`.

## What's proved

These hold for every household and every choice of activities and counts, whatever is out or used up. A thing is *heavy* if its own line weighs more than she can lift, and otherwise *light*. An *entry* is a `thing` or `supply` line in her file. A room *keeps* the heavy things that are out in it, as far as its activities use them.

**What's out and used up**

- What an entry holds, what's out of it and what's used up always add up to its amount in her file, and none is negative.
- A list counts as within reach just what's left in the entries that she can get at, what's out and light, and for each room what's out and heavy in it. So it never counts what's recorded as used up, or as put back out of her reach.
- She can open all that a list counts as out, unless it's marked as got ready, however her file was edited. That it's marked so only if its line told the helper, also after a restart, is only tested.
- If she can reach all that the last list picked, a new list for the same needs has no line, nothing missing and no warning, however many substitutes there are. That those picks are remembered and still within reach after `d` or a restart is only tested.

**Her reach, and the plan**

- An entry is within reach exactly when it and everything around it are within her heights, light enough, not blocked off, and closed only by what she can open.
- An activity's needs are planned as she wrote them, except that each choice that's a supply is multiplied by the count. So no choice asks for more of a reusable thing than she wrote, and a count of 1 changes no amount.
- Every need of every chosen activity is given one choice, for all of its times. All of that amount is within her reach, kept by a room, on the helper's list or reported missing. If a heavy reusable thing is stuck in another room, there's a warning.
- Supplies are added up across activities. A reusable thing is wanted only as many times as one activity uses it, and exactly what's wanted beyond all that the home has is reported missing.
- The helper is asked for exactly as many light ones as she still lacks, as far as the home has them. That's after counting those that she can reach, and the heavy ones that each room keeps. So however many rooms need a reusable thing, no more light ones are brought than one activity lacks.
- A room's share of the heavy ones is what its activities still lack after that: the sum for a supply, counted in the file's order, and the largest for a reusable thing. Rooms get their shares in the order of their first activity that lacks some, out of the heavy ones that no room keeps. If there are enough of those, every room gets its share.
- The lines that take from one entry in her file never add up to more than it holds, and no two of them go to the same room. No line asks for any that she could get herself, or takes from a room what's out there and it wants.
- If a thing is kept in several places, the list prefers those that she can both lift and open, then those that she can only lift, and last the heavy ones.
- No need is left to the helper if she could reach enough of another of its choices, beside what the other needs take. Nor is one left short if the home has enough of another, counted in the same way. A heavy one that's out in the need's room counts only if the other rooms can spare it. Switching several needs together, or to avoid a two-room warning, is only tested. The one exception is a restart that keeps the choices of a finished list, and such a list has no line to set out.

**The list**

- It's always the list for the activities that are chosen now and their counts, also after a restart, and every thing that the plan uses is on it.
- What's missing comes first, then warnings that have no line, then what to set out, and then what's already within reach. What to set out is in the file's order of rooms, and of lines in a room, so the helper never comes back to a room for more. One entry's lines are in the file's order of the rooms that they go to.
- A thing has one "Already within reach" row exactly when it's wanted and she can reach all that's wanted. She can get at the places found for that row, and they hold enough, counting the heavy ones that rooms keep.
- A heavy thing is left where it's used, in the room whose share it is. If it's reusable, its line warns of just the other rooms that are left lacking. A supply's line has no such warning.
- A reusable thing has a warning row of its own exactly when one room is left lacking, another keeps some, and no line takes a heavy one to any room but the one that's lacking.
- What she can lift goes to the room of the first chosen activity in the file that needs it. It goes on the first `set out here` place of that room that she can get at, and her heights are given only if there's no such place.

**Ticks, and the status**

- A ticked line is always one that's on the list now. A new list has nothing ticked. Ticking a row changes that row's tick alone, and doesn't remake the list, and a search changes no choice, count, line or tick.
- Planning an activity once more adds one to its count, and does nothing at 9. Planning it once less or marking it done takes one off, and does nothing if it isn't chosen. Choosing makes its count 1, or drops it. None of these changes another activity's count.
- The status is "Everything is within reach." exactly when an activity is chosen, nothing is missing, every line to set out is ticked, and no line or row names a room that's left lacking. Then what she can reach, what rooms keep and what has been ticked off are together enough for every need, and every room has all of its share. Each activity has enough of a reusable thing between those that she can carry and those in its room. The counts in the other statuses are exact.

### Where the proofs stop

- They begin once the file has been read. That a thing knows everything that's around it, with the heights and weights that were written, is only tested.
- They take it that whatever is out was left where she can get at it. That the rest is forgotten after an edit to her file is only tested.
- They don't show that the right amounts are recorded as out or used up. What a tick, `d` or putting back moves is only tested. So is saving the record and reading it back, with its counts. If an edit to her file makes it forget that something was used up, that counts as there again.
- They end at the rows, places and status that the screen is given. The words and marks for those, where they go on the screen and what each key does are only tested, as are the finder and "Put back and refill".
- They don't show that the work ends, or that it never panics.

## What's checked at run time

- That each need's choice is one that she listed. This is checked whenever it's set.
- That no more is set out, used up or put back than is there. This is checked on every move.
- That nothing but the record is written. package.stet allows no more, which is checked both when the program is built and as it runs. That her own file is refused as a record is tested.

## What's only tested

Several tests use drawn homes. These are random, with several rooms, nested places, fastenings, obstacles, and heights and weights at and just past her limits. A drawing says by itself what she can get at.

- Reading the file, and converting its units. A drawn home is written out, and has to be read back exactly. A slip put on one of its lines has to be reported with that line.
- That an amount is read as all of its number, that a second amount in its unit is refused, that a weight in its unit is obeyed or refused, and that a stray line break, byte or # is reported with its line.
- That a phrase in the wrong part of a line is refused. On random lines, with right and wrong punctuation, every detail has to be obeyed or the line refused.
- That several needs switch to substitutes together when that avoids help or a shortage. Plans for drawn homes are compared with acting out the afternoon in every possible way, and on small random cases the order of preference in NOTES.md is compared with trying every combination. That includes which choice goes furthest when she's short, and the things that count as ones to bring are compared with the lines of real lists. If there are too many combinations to try in about a tenth of a second, the screen says so, and all that's proved above still holds.
- That substitutes are chosen so that no room is left without something heavy, if there's a way to meet every need without moving what a room keeps. Lists for drawn homes are compared with acting out the afternoon room by room, also with things out.
- That a count makes the same list as writing that many times the supplies in her file, and planning the activity once.
- That she keeps her favorites when she can reach enough of them all.
- That the helper is sent to a place that has enough for what's still lacking before one that hasn't, and otherwise in the file's order. Also that a room's share comes first from the heavy ones that are already in it, and last from what's out in other rooms.
- The screen and the keys. Activities are chosen, planned more or less often and done, lines ticked, things put back and the program restarted at random in drawn homes, and after each step the counts, the words of the list and the status are compared with a model's. The finder and "Put back and refill" are compared in the same way.
- That once everything is within reach, it stays so through restarts and activities done in any order, one time after another, in drawn homes and where there are too many substitutes to compare.
- That once nothing is left to set out, a restart asks for nothing, in homes that are short, with heavy things, and where there are too many substitutes to compare. Also that an edit or a refill still brings a better list.
- What's remembered and forgotten after each kind of edit. In drawn homes whose fastenings change between runs, what she can't open has to be remembered just if the words of its line said to get it ready. That a record which is cut off or can't be true is refused, that one survives a kill or a power cut, and that a failed save is shown.
- That Up and Down each show every line of the list and the finder, on small screens in drawn homes, and of "Put back and refill" at 40 by 14.
- That the selected activity is in sight at 40 by 14 and larger, and that no key changes one that's out of sight, with random keys on screens from 1 by 1 up.
- That an amount of 1 is shown with the word that she wrote after 1.
- Searching, with its plurals and slips. Every slip is tried in a list of singulars and plurals, as the name of a thing, a place and a room.
- That the built program copes with 20,000 things and 1,000 competing needs, also if the things are all heavy and 100 rooms need them, with and without a record.
