# Reviews

## 2027-01-08, of commit 8c242ea

### What was tried
All of this was on the built program, in a terminal.

- 2,160 random homes, with heavy things and substitutes. Each had 30 steps of changing counts, ticking, `d`, putting back, and killing and restarting. The counts and amounts were compared with a separate tally, and the list with trying every combination. The one disagreement is question 4 below.
- 300 runs of random keys, clicks and pastes, on screens from 20 by 8 to 80 by 24, typed one at a time and all at once. None panicked, and both ways saved the same record. Resizing down to 1 by 1 and back did no harm.
- 20,000 things and 1,000 competing needs, each planned 3 times, with all 322 lines ticked, a restart and every time done. Everything stayed within reach, and the slowest key took 0.1 s.
- Edits to her file between runs, odd names, and a record that's a link, a folder, a device or her own file.

### Bugs
**1. A thing that she can't open is called within reach, if it was set out before her file said so.**

- **Input.** Run the sample with a new record. Choose Bottle feed, tick its three lines, and end the program. The formula's line said nothing about opening it. She finds that she can't, and changes its line to `supply formula: 40 scoops, weighs 800 g, closed by clips`. Start again with the same record.
- **Right answer.** The helper is told "Maya can't open its clips, so get it ready to use.", as happens with no record, and until then the status isn't "Everything is within reach." Rules 1 and 8 in NOTES.md say that a fastening is obeyed, and nobody was ever asked to open this one.
- **What it did.** It shows "✓ 6 scoops of formula" under "Already within reach", and "Everything is within reach." There's no warning, and nothing is named as forgotten. The same happens if a thing that's out is `closed by lid`, and she takes `lid` off her `opens` line.

### For the owner to decide
Each of these was seen, and follows a rule or a limit in README.md or NOTES.md, but could hurt her. The person is Maya, as in the sample.

1. **Should an edit bring back what's used up?** A Drawer has 12 wipes, and she uses 10. Rename it "Top drawer", and another 10 wipes get "Everything is within reach.", though 2 are left. "wipes (used up)" is named as forgotten, with no amount or place, and only on the first list. The record is rewritten at once, so undoing the edit doesn't bring it back. Just opening the record with a file that's cut short loses all about the part that's gone.
2. **Should places with the same name be matched by order?** One room has a `Shelf` at 100 cm and a `Shelf` at 180 cm, with 12 wipes each, and she uses 10. Add a `Shelf` at 20 cm with 12 wipes before them. The used ones are now charged to that, and another 10 get "Everything is within reach.", though she can reach 2. There's no notice at all.
3. **When every choice is short, should the one that goes furthest win?** Snack `needs 2 pear or 2 apple`, and a high shelf has 1 pear and 5 apples. Planned 3 times, the list says that 5 pears are missing, and brings 1 pear. That isn't enough for one snack, though the apples would make two. Counts make this much easier to meet.
4. **Should a room keep a heavy thing that it could do without?** The home has a light seat and a heavy one, and both are still out in the Nursery. Play there needs 1, and Feed in the Kitchen needs 2. The list has only a two-room warning, though moving the heavy seat would serve both. Putting that seat back with `p` gives a list that does.
5. **Should `d` say so when it uses up nothing?** Wipe `needs 5 wipes or 6 tissues`, with 12 wipes within reach and 20 tissues out of it. Plan it 3 times, tick nothing, and press `d`. She could only have used wipes, but the list had picked tissues, so all 12 wipes still count. It says "Everything is within reach." for the other two times, with 7 really left.
6. **Should a second copy be refused the same record?** Open the sample twice. In one, do Nappy changes. In the other, choose Floor play. The next run has nothing used up, and shows 12 wipes within reach, where there are 2.
7. **Should a height in a name be refused?** In the sample, `place Top shelf at about 180 cm` loads, as does `place Top shelf 180 cm`. Nappy changes then gets "Everything is within reach.", and she's a nappy short. README.md allows both, but rule 8 in NOTES.md reads as if the first were refused.
8. **Should litres count as a weight?** `supply water: 10 l, at 1 m` is within reach, though she lifts 2.5 kg.
9. **Should quitting report a failed save?** With a record in a folder that doesn't exist, the top line says that it can't be saved. But `q` then prints nothing and exits with 0, and the afternoon's changes are lost.

The open question in NOTES.md also stands: three bottle feeds ask for one bib.
