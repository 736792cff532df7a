import ./spot { Spot }

fn drawing(take cues: List<Cue>) -> Design {
  Design { ink: :woad, pattern: :beads, spacing: :often, cues }
}

fn pin_at(tick: Int) -> Cue {
  Cue { tick: u32(tick), change: :add_pin(Spot { x: 500, y: 500 }) }
}

type Tab = Int where 0 <= it <= 1
type Count = Int where 0 <= it <= 7

test "two tabs take one place, however they add and undo" (others: Count, turns: [(Tab, Bool)]) {
  kept = List.filled_by(others, i => drawing([pin_at(i)]))
  var shelf = Shelf { designs: kept }, saved = drawing([pin_at(10)])
  var tabs = List.filled(2, copy saved.cues)
  for i, (tab, is_undo) in turns {
    was = copy tabs[tab]
    if is_undo and was.size > 1 { _ = tabs[tab].pop() } else { tabs[tab].push(pin_at(11 + i)) }
    shelf.exchange(saved, was, tabs[tab], :change, is_undo)
    saved = drawing(tabs[tab])
    expect shelf.designs == kept or shelf.designs == [drawing(tabs[1 - tab])] + kept

    // Unless the other tab has nothing of its own, its drawing is the one that's listed.
    expect tabs[1 - tab].size == 1 or shelf.designs.size == others + 1
  }
}
