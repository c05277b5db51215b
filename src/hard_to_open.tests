// Changes what she can open between runs. Whether the helper was told to get a thing ready is taken
// from the words of the lines that were ticked.
import random { Rng }
import ./app { App }
import ./drawn_homes { Drawing, Job }
import ./fixtures
import ./ledger { Lot }
import ./record

// Gives the entries new fastenings, and says whether she opens caps. Also returns the lines of the
// entries that she then can't open. No room or place has a cap or a strap.
fn refastened(drawing: Drawing, edit rng: Rng) -> (Text, Set<Int>) {
  var lines = copy drawing.lines, defeat_her = Set<Int>()
  opens_caps = rng.chance(0.5)
  if opens_caps { lines[3] += ", cap" }
  for stash in drawing.stashes {
    (name, written) = drawing.lines[stash.line - 1].cut(':')
    var details = (written else "").split(',').filter(detail => not detail.contains("closed by"))
    fastening = [" closed by lid", " closed by cap", " closed by strap", ""][rng.below(4)]
    details.push(fastening)
    lines[stash.line - 1] = "{name}:{details.join(",")}"
    if fastening.ends_with("strap") or (fastening.ends_with("cap") and not opens_caps) {
      _ = defeat_her.add(stash.line)
    }
  }

  (lines.join("\n"), defeat_her)
}

// A thing, one of its entries, and where some of that is.
type Pile = (Size, Size, Size?)

fn pile_of(lot: Lot) -> Pile {
  (lot.thing, lot.entry, if lot.whereabouts is :out(room) { room } else { none })
}

fn lots(state: App) -> List<Lot> { state.ledger_now().to_put_back(state.household) }

// Ticks every line. `unready` has what's out, if nobody was told to get some of it ready.
fn set_all_out(edit state: App, edit unready: Set<Pile>) {
  for row, words in fixtures.row_texts(state.listed_home, state.list) {
    some(:errand(errand)) = state.list.row(row) else continue
    from = state.listed_home.things[errand.thing].stashes[errand.stash]
    was_ready = from.out_of is some(entry) and not unready.has((errand.thing, entry, from.room))
    if not was_ready and not words.contains("get it ready to use") {
      _ = unready.add((errand.thing, from.out_of else errand.stash, errand.room))
    }

    state.toggle_tick(row)
  }
}

test "what's out and that she can't open is remembered just if the helper got it ready" (
  seed: Int,
  runs: [(Job, Bool); 8],
) {
  drawing = drawn_homes.draw(seed, is_mostly_heavy: each(false, true))
  var rng = random.new(seed), unready = Set<Pile>()
  var state = App.new(fixtures.parse(drawing.text()))
  for (job, is_done) in runs {
    if is_done { state.mark_done(job) } else { state.plan_more(job) }
    unready.retain(pile => lots(state).any(lot => pile_of(lot) == pile))
    set_all_out(edit state, edit unready)

    (text, defeat_her) = refastened(drawing, edit rng)
    before = lots(state)
    lost = before.filter(lot => {
      line = drawing.stashes_of(drawing.stuffs()[lot.thing])[lot.entry].line
      defeat_her.has(line) and unready.has(pile_of(lot))
    })

    saved = record.read(state.record().text().bytes) else panic("it's whole")
    state = App.resume(fixtures.parse(text), saved)
    expect lots(state) == before.filter(lot => not lost.has(lot))
    expect Set.of(state.forgotten) == Set.of(lost.map(lot => {
      :out(room) = lot.whereabouts else panic("only what's out is unready")
      "{drawing.stuffs()[lot.thing].name} (out in Room {room})"
    }))
  }
}
