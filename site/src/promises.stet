// What may become of the serpents on a sheet, between an earlier moment and a later one. The sheet
// and the session both claim these.
import ./serpent { Serpent }

// No serpent goes, none gets longer, and every skin that was printed is still there, unchanged.
pub spec fn keeps_print(earlier: [Serpent], later: [Serpent]) -> Bool {
  earlier.size <= later.size and every i, was in earlier {
    later[i].length() <= was.length()
      and later[i].interval == was.interval
      and later[i].is_reversed == was.is_reversed
      and was.skins.all.size <= later[i].skins.all.size
      and every k, skin in was.skins.all { identical(later[i].skins.all[k], skin) }
  }
}

// One that had stopped has neither moved nor shed.
pub spec fn leaves_stopped(earlier: [Serpent], later: [Serpent]) -> Bool {
  earlier.size <= later.size
    and every i, was in earlier { was.phase == :tightening or is_unmoved(was, later[i]) }
}

// One that was held still is.
pub spec fn keeps_held(earlier: [Serpent], later: [Serpent]) -> Bool {
  earlier.size <= later.size
    and every i, was in earlier { was.phase != :held or later[i].phase == :held }
}

// None has moved or shed.
pub spec fn takes_no_time(earlier: [Serpent], later: [Serpent]) -> Bool {
  earlier.size <= later.size and every i, was in earlier { is_unmoved(was, later[i]) }
}

// Each that was moving is a tick older. It has shed its body's outline if this is one of its
// regular times and it's a millimeter shorter than its last skin, and otherwise it hasn't shed.
pub spec fn takes_one_tick(earlier: [Serpent], later: [Serpent]) -> Bool {
  earlier.size <= later.size
    and every i, was in earlier { was.phase != :tightening or has_ticked(was, later[i]) }
}

spec fn has_ticked(was: Serpent, now: Serpent) -> Bool {
  now.age == was.age + 1
    and if now.age % was.interval == 0 and was.skins.latest().length - now.length() >= 1.0 {
      now.skins.all.size == was.skins.all.size + 1
        and identical(now.skins.latest().outline, now.body.beads)
    } else {
      identical(now.skins, was.skins)
    }
}

spec fn is_unmoved(was: Serpent, now: Serpent) -> Bool {
  identical(now.body, was.body)
    and identical(now.skins, was.skins)
    and now.age == was.age
    and now.interval == was.interval
}
