# Within Reach Today

This is a terminal program for a parent who uses a wheelchair, and who has a helper for only part of the day. Her file says where things are in her home, what she can reach, lift and open, and what each of her activities needs. She chooses the afternoon's activities, and the program lists, room by room, what the helper should set out before leaving. Anyone can also type an item to see where it lives.

## Try it

Build the program, and run it on the sample, which is Maya's home.

    stet build
    tmp/main sample.txt

Press Space to choose Baby's bath. A terminal of 80 by 24 then shows this:

     Within reach today, for Maya
    ╭ This afternoon ──────────╮╭ Before the helper leaves ────────────────────────╮
    │ [x] Baby's bath          ││ Bathroom                                       ┃ │
    │ [ ] Nappy changes        ││ [ ] rinsing jug                                ┃ │
    │ [ ] Bottle feed          ││     From Bathroom › Vanity › Bottom shelf      ┃ │
    │ [ ] Afternoon snack      ││     To   Bathroom › Counter                    ┃ │
    │ [ ] Floor play           ││     For  Baby's bath                           ┃ │
    │ [ ] Sitting outside      ││ [ ] bath thermometer                           ┃ │
    │                          ││     From Bathroom › Mirror cabinet             ┃ │
    │                          ││     To   Bathroom › Counter                    ┃ │
    │                          ││     For  Baby's bath                           ┃ │
    │                          ││ [ ] baby tub                                   ┃ │
    │                          ││     From Bathroom › Wall hook                  ┃ │
    │                          ││     To   Bathroom                              ┃ │
    │                          ││     For  Baby's bath                             │
    │                          ││     Maya can't lift it, so put it right where    │
    │                          ││     it's used.                                   │
    │                          ││                                                  │
    │                          ││ Already within reach                             │
    │                          ││  ✓  hand towel                                   │
    │                          ││     At   Bathroom › Counter                      │
    ╰──────────────────────────╯╰──────────────────────────────────────────────────╯
     3 left to set out.
    space choose  + = more  - less  d done  tab to list  f find  p put back  q quit

The jug is too low for Maya, the thermometer is too high, and the tub is too heavy. Her hooded towel is out of reach too, but she accepts the hand towel in its place, so the helper isn't asked for one.

Press Tab to go to the list. Then press Space, Down, Space, Down and Space, as the helper would while setting out each thing. The three lines are ticked, and the line under the list now says:

    Everything is within reach.

Press `q` to quit. To have the afternoon remembered next time, name a second file, which is called the record, as in `tmp/main sample.txt record`.

## Keys

| Key | What it does |
|-|-|
| Up, Down | Move through a list |
| Space or Enter | Choose an activity once or drop it altogether, or tick off something that's been set out, put back or refilled |
| + or = | Plan an activity once more, up to 9 times |
| - | Plan it once less, which drops it at 1 |
| d | Mark one time done, which takes one off the count and uses up one time's supplies |
| p | List what to put back and refill. Esc goes back |
| Tab, or Left and Right | Switch between the activities and the helper's list |
| f or / | Find a thing, or see what a place holds. Esc goes back |
| q | Quit |

## How the list works

A thing is within her reach only if she can get to and open everything around it. A substitute that she can reach is preferred to asking the helper. The list begins with whatever the home doesn't have enough of, then has the lines to set out, and ends with what's already within reach.

Supplies are added up across activities, and reusable things are listed once. A count, as in "[3] Bottle feed", multiplies only the supplies, so three feeds take three bottles and one bib. For a fresh bib each time, make it a `supply`. If she's short whichever substitute she takes, the one that goes furthest wins.

A thing is *heavy* if its own line weighs more than she can lift. What she can carry is set out once, in the first room that uses it. If that isn't enough, each room gets its own share of the heavy ones, and the list warns of any room that's left without a reusable one. A heavy thing that's out counts only in its own room, which *keeps* it as far as its activities use it.

Ticking a line records that its amount is out, and unticking undoes that. It stays out until `d` uses it up or the helper puts it back with `p`. The list is made again from the home as it now is, with nothing ticked, when an activity or a count changes, or something is put back or refilled.

The finder needs only part of a name, in the singular or the plural, and forgives a slip in each word. So `baby tbu`, `towles` and `playmat` all work, but `plyamat` has two slips.

The record is saved at each change, and if that fails, the top line says so. She may edit her file between runs. What no longer fits the file is then forgotten, and named at the top of the list.

## Her file

Copy sample.txt, and change it in any editor. The program only reads it, and names the line of any mistake.

    person Maya
      reaches 40 cm to 130 cm
      lifts 2.5 kg
      opens door, drawer, lid

    room Bathroom
      place Counter: at 80 cm, set out here
        thing hand towel
      place Cupboard: at 100 cm, closed by door
        thing hooded towel: 2, at 170 cm
        place Blue box: closed by clips
          supply baby wash: 400 ml, weighs 450 g

    room Basement: blocked by stairs
      thing baby tub

    activity Baby's bath: in Bathroom
      needs baby tub
      needs hooded towel or hand towel
      needs 20 ml of baby wash

Here the helper is asked for the baby wash and the tub, but not for a towel, since Maya can reach the hand towel.

Indent a line under whatever it's in. A `place` is any cupboard, shelf or box, a `thing` is reusable, and a `supply` gets used up. Each `thing` or `supply` line is called an *entry*, and something that's stored in several places has an entry in each. In `needs`, her favorite comes first, and each `or` adds a substitute with its own amount. A comment begins with #, and needs a line of its own.

| After the colon | Meaning |
|-|-|
| `2`, `400 ml` | How much there is, as a whole number in plain digits. A supply has to say, and 0 means that it has run out |
| `at 80 cm` | Its height from the floor, in cm, m or in. Every thing needs one, on itself or on a place around it, unless it's blocked off |
| `weighs 450 g` | She has to lift this much to use it or get into it, in g, kg, oz or lb. **Anything with no weight is taken to be light enough** |
| `closed by clips` | She can open it only if that word is on her `opens` line |
| `blocked by stairs` | She can't get to it at all |
| `set out here` | A place where the helper should leave things for this room |

Put a comma between these details, and give an amount in one unit, such as `2500 ml`. A line such as `place Top shelf at 180 cm` is refused, since its colon seems to be missing. [NOTES.md](NOTES.md) has the finer rules for the file, the list and the record.

## Limits that could hurt her

- Renaming a place, or adding an earlier one with the same name, brings used-up supplies back. A supply that becomes a thing stays used up. An edit during a run isn't noticed.
- `d` uses up only the choice that the list picked, even if that was never set out and she used another. It doesn't say what it used, and only `p` undoes that. A refill takes nothing from another place, so the place that it really came from still counts it.
- If two copies of the program use one record, the last save wins. Quitting after a failed save says nothing.
- `at about 180 cm`, `at180cm` and `weighs3kg` aren't read as a height or a weight, and can pass as part of a name. So can the height in `place Top shelf 180 cm`. Litres aren't a weight, and `3.200 g` is 3.2 g.
- An activity with no needs gets "Everything is within reach." A room may keep a heavy thing that it could do without.
- While something is short or needed in two rooms, `d` can bring a new line, even after the helper has left.

## What's proved

`stet prove` shows that the following hold for every home and every choice of activities and counts, whatever is out or used up.

**She isn't told that all is well when it isn't.** An entry is within reach exactly when it and everything around it are within her heights, light enough, not blocked off, and closed only by what she can open. The status is "Everything is within reach." exactly when an activity is chosen, nothing is missing, every line is ticked and no room is left lacking. Then she has enough for every need, without carrying anything heavy.

**No need is left off the list.** The list is always the one for the counts as they are now. Each need gets one choice for all of its times, and all of that is within her reach, on a line, reported missing or named in a warning about two rooms. Supplies are multiplied and added up, and reusable things aren't. If there are enough heavy ones, every room gets its share.

**The helper isn't sent for what she can get herself.** No need is left to the helper if she could reach enough of another of its choices, beside what the other needs take. Nor is one left short if the home has enough of another, counted in the same way. A heavy substitute counts as within reach only if the other rooms can spare it. The one exception is a restart that repeats a finished list, which has nothing to set out.

**The lines can be carried out.** They never take more from an entry than it holds, and never send the helper back to a room for more. A heavy thing goes where it's used, and a light one goes to a place or a height that she can reach. Ticking a line changes no other, a search changes none, and a new list has nothing ticked.

**Nothing is lost or made up.** What an entry holds, what's out of it and what's used up always add up to its amount in her file. A list never counts what's recorded as used up, or as put back out of her reach. She can open all that it counts as out, unless that's marked as got ready by the helper.

The proofs begin once her file has been read, and end at the rows and the status that the screen is given. They take it that whatever is out was left where she can get at it. They don't show that the work ends, or that it never panics.

Three more rules are checked as the program runs: a need's choice is one that she listed, no more is moved than is there, and nothing but the record is written.

## What's only tested

`stet test --scripts` runs the tests. Many of them use random homes, and compare the program with a slow model that's written separately.

**Her file and the record.** Reading the file, converting its units and reporting its mistakes are only tested. So is what a tick, `d` or putting back records, including whether a thing was got ready. The same goes for saving the record, through a kill or a power cut, and for what's forgotten after an edit.

**The best list.** Switching several needs to substitutes together, preferring her favorites or the choice that goes furthest, and avoiding a warning about two rooms are tested against trying every combination. If there are too many to try in about a tenth of a second, the screen says so, and all that's proved still holds. Preferring a place that has all that's still lacking is only tested too.

**After the helper has left.** It's only tested that a restart asks for nothing more, and that "Everything is within reach." lasts as she does the activities in any order.

**The screens.** Their words, their keys, the finder and "Put back and refill" are only tested, as is reading them on a small screen. One test follows the example above, and a script runs the built program with 20,000 things and 1,000 competing needs.
