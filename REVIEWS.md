# Reviews

Bugs 1 to 4 have since been fixed, and questions 3 and 10 answered with a yes. The owner has decided that a count multiplies supplies only, and that the program stays as it is for the other findings.

## 2027-01-08, of commit 8c242ea

### What was tried
All of this was on the built program, in a terminal.

- 2,160 random homes, with heavy things and substitutes. Each had 30 steps of changing counts, ticking, `d`, putting back, and killing and restarting. The counts and amounts were compared with a separate tally, and the list with trying every combination. The one disagreement is question 4 below.
- 300 runs of random keys, clicks and pastes, on screens from 20 by 8 to 80 by 24, typed one at a time and all at once. None panicked, and both ways saved the same record. Resizing down to 1 by 1 and back did no harm.
- 20,000 things and 1,000 competing needs, each planned 3 times, with all 322 lines ticked, a restart and every time done. Everything stayed within reach, and the slowest key took 0.1 s.
- Edits to her file between runs, odd names, and a record that's a link, a folder, a device or her own file.

### Bugs
**1. A thing that she can't open is called within reach, if it was set out before her file said so.**

- **Input.** Run the sample with a new record. Choose Bottle feed, tick its three lines, and end the program. The formula's line said nothing about opening it. She finds that she can't, and changes its line to `supply formula: 40 scoops, weighs 800 g, closed by clips`. Start again with the same record.
- **Right answer.** The helper is told "Maya can't open its clips, so get it ready to use.", as happens with no record, and until then the status isn't "Everything is within reach." Rules 1 and 8 in NOTES.md say that a fastening is obeyed, and nobody was ever asked to open this one.
- **What it did.** It shows "✓ 6 scoops of formula" under "Already within reach", and "Everything is within reach." There's no warning, and nothing is named as forgotten. The same happens if a thing that's out is `closed by lid`, and she takes `lid` off her `opens` line.

### For the owner to decide
Each of these was seen, and follows a rule or a limit in README.md or NOTES.md, but could hurt her. The person is Maya, as in the sample.

1. **Should an edit bring back what's used up?** A Drawer has 12 wipes, and she uses 10. Rename it "Top drawer", and another 10 wipes get "Everything is within reach.", though 2 are left. "wipes (used up)" is named as forgotten, with no amount or place, and only on the first list. The record is rewritten at once, so undoing the edit doesn't bring it back. Just opening the record with a file that's cut short loses all about the part that's gone.
2. **Should places with the same name be matched by order?** One room has a `Shelf` at 100 cm and a `Shelf` at 180 cm, with 12 wipes each, and she uses 10. Add a `Shelf` at 20 cm with 12 wipes before them. The used ones are now charged to that, and another 10 get "Everything is within reach.", though she can reach 2. There's no notice at all.
3. **When every choice is short, should the one that goes furthest win?** Snack `needs 2 pear or 2 apple`, and a high shelf has 1 pear and 5 apples. Planned 3 times, the list says that 5 pears are missing, and brings 1 pear. That isn't enough for one snack, though the apples would make two. Counts make this much easier to meet.
4. **Should a room keep a heavy thing that it could do without?** The home has a light seat and a heavy one, and both are still out in the Nursery. Play there needs 1, and Feed in the Kitchen needs 2. The list has only a two-room warning, though moving the heavy seat would serve both. Putting that seat back with `p` gives a list that does.
5. **Should `d` say so when it uses up nothing?** Wipe `needs 5 wipes or 6 tissues`, with 12 wipes within reach and 20 tissues out of it. Plan it 3 times, tick nothing, and press `d`. She could only have used wipes, but the list had picked tissues, so all 12 wipes still count. It says "Everything is within reach." for the other two times, with 7 really left.
6. **Should a second copy be refused the same record?** Open the sample twice. In one, do Nappy changes. In the other, choose Floor play. The next run has nothing used up, and shows 12 wipes within reach, where there are 2.
7. **Should a height in a name be refused?** In the sample, `place Top shelf at about 180 cm` loads, as does `place Top shelf 180 cm`. Nappy changes then gets "Everything is within reach.", and she's a nappy short. README.md allows both, but rule 8 in NOTES.md reads as if the first were refused.
8. **Should litres count as a weight?** `supply water: 10 l, at 1 m` is within reach, though she lifts 2.5 kg.
9. **Should quitting report a failed save?** With a record in a folder that doesn't exist, the top line says that it can't be saved. But `q` then prints nothing and exits with 0, and the afternoon's changes are lost.

The open question in NOTES.md also stands: three bottle feeds ask for one bib.

## 2027-01-08, a second review, of commit b96a954

The code hasn't changed since the review above, so its findings stand. The numbers go on from there.

### What was tried
All of this was on the built program, in a terminal.

- 3,000 random homes, to see whether a finished list stays finished after a restart and after one `d`. It always did after "Everything is within reach." With something short, a restart brought a new line in 16 homes, and changed how many things were missing in 47 more. Bug 2 came from those.
- About 30 odd files, with numbers, "of", "or", colons, comments and control characters in names, odd numbers and units, the largest amounts, 300 nested places, and a file that's cut short. None panicked.
- Each kind of status at 40 by 14, a few other small sizes, and 23 mistyped searches.
- Signals, closing the terminal, removing the record or replacing it with a folder during a run, other JSON as the record, and pipes. Nothing was lost or overwritten.

### Bugs
**2. When something is short, a new list drops what's been set out for it, and asks the helper for less of another thing.**

- **Input.** With Maya as in the sample, choose both of these, and tick the one line, for 4 apples. It says that 1 apple is missing, and "Nothing left to set out.", so the helper leaves. Restart with the record, or press `d` on Lunch.

      room Kitchen
        place Shelf: at 180 cm
          supply pear: 1
          supply apple: 4
      activity Lunch: in Kitchen
        needs 2 apple
      activity Snack: in Kitchen
        needs 3 pear or 3 apple

- **Right answer.** Snack keeps its 2 apples, with 1 missing and nothing to set out. It's short either way, and NOTES.md puts "the fewest different things to bring" before her favorites. The apples leave nothing to bring. In question 3, by contrast, both choices needed the helper.
- **What it did.** It shows "2 × pear missing", a line for 1 pear, and "1 left to set out." If she eats the 2 apples and presses `d` on Snack, they still count as out. A first list does the same: with Snack alone, 2 apples within reach and 1 pear out of it, the helper is sent for the pear.

**3. At 40 by 14, the activities disappear, though their keys still work.**

- **Input.** Run the sample at 40 columns by 14 rows, and choose Afternoon snack.
- **Right answer.** The selected activity and its count stay in sight. Two of the owner's tickets name this size, and she has to see what Space or `d` will act on.
- **What it did.** "This afternoon" shrinks to its two borders. Down shows nothing, and nor does a restart, yet `+` changes a count, and `d` uses up 4 wipes and the purée. The same happens with "All set out, but something heavy is needed in two rooms." At 40 by 12, 60 by 12 and 30 by 14, no activity is shown with just Baby's bath chosen.

**4. The finder denies that she has a thing, after one small typo.**

- **Input.** In the sample, search for `playmat`, `sunhat`, `towles`, `botles`, `baby tbu` or `bth thermometer`.
- **Right answer.** Each finds its thing. README.md says "Plurals and small typos are fine", and neither it nor NOTES.md gives a limit.
- **What it did.** "Nothing in the file has a name like that."

**5. A unit loses its plural if the first entry has just 1.** This is only wording.

- **Input.** In the sample, add `supply formula: 1 scoop` to the Low drawer, and choose Bottle feed.
- **Right answer.** "5 scoops of formula", as her file writes it after every number but 1.
- **What it did.** "5 scoop of formula", and "6 scoop in all".

### For the owner to decide
Each of these was seen in the sample, and breaks no written rule, but could hurt her.

10. **Should a comment at the end of a line be refused?** With `opens door, drawer, lid, zip  # ask for help with caps, clips`, she's taken to open clips. Sitting outside gets "Everything is within reach.", with the sling and the hat still in the Blue box. README.md has only whole-line comments, but the file loads without a word.
11. **Should a refill come from somewhere?** Do Nappy changes, and refill the Basket's 2 nappies in `p`. The helper would take them from the Top shelf, but that still shows 44. Each such refill counts nappies that the home no longer has.
12. **Should `d` say what it did, or have an undo?** Choose Baby's bath, and type "hand towel", forgetting `f` first. The `d` uses up a nappy, a sleepsuit and the baby wash, and the space chooses the bath again. It still shows "[x] Baby's bath", with no word that anything was used.
13. **Should an edit during a run be noticed?** Raise the Toy chest to 180 cm while the program is open, and then choose Floor play. It says "Everything is within reach." README.md speaks only of edits between runs.
14. **Should an activity with no needs be refused?** It gets "Everything is within reach." So does Nappy changes, in a file that's cut off after its first need.
15. **Should a line be ticked before it has been shown?** Set out the jug and the thermometer, raise the Counter to 150 cm, and restart at 40 by 14. "Forgotten, since the file changed" fills the list. Tab and Enter, as if to dismiss it, record the unseen jug as set out.
16. **Should `weighs 3.200 g` be refused?** In many countries that's 3.2 kg. It's read as 3.2 g, so the baby tub is within reach.
17. **Should a supply that becomes a thing stay used up?** Use the 4 bottles, and change their line to `thing clean bottle: 4`. The next feed still has "clean bottle missing".
