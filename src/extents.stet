// Cleans one *extent*, which is all the ground in a band or a deeper one.
//
// The ring of a hole has only its own outline outside it. So filling the hole joins that outline to
// the ponds inside and to nothing else, and both steps of cleaning only ever remove whole rings.
import ./cleaning_record { Change, CleaningRequest }
import ./nesting { Nesting }

// The rings that are left, of the extent's outlines.
pub data CleanedExtent { rings: List<Size> = [], change: Change = Change {} }

// `has_pool` says which outlines hold a kept pool before filling.
pub fn clean_extent(
  extent: Nesting,
  request: CleaningRequest,
  take has_pool: List<Bool>,
) -> CleanedExtent {
  var cleaned = CleanedExtent {}
  outlines = extent.outlines
  hosts = extent.holes_around.map(around => {
    hole = try around
    if request.fill_islands.exceeds(outlines.twice_area(hole)) {
      outlines.outline_of(hole)
    } else {
      none
    }
  })

  pass_pools_to_hosts(edit has_pool, hosts)
  for outline, around in extent.holes_around {
    shell = outlines.shell_of(outline)
    verdict = judge(
      outlines.twice_area(shell),
      List.filled_by(
        outlines.hole_count(outline),
        at => outlines.twice_area(outlines.hole_of(outline, at)),
      ),
      around.map(hole => outlines.twice_area(hole)),
      has_pool[outline],
      request,
    )

    if verdict.stays { cleaned.rings.push(shell) }
    for at in verdict.holes { cleaned.rings.push(outlines.hole_of(outline, at)) }
    cleaned.change.twice_filled += verdict.change.twice_filled
    cleaned.change.twice_dropped += verdict.change.twice_dropped
  }

  cleaned
}

// A pond in a filled hole becomes part of its *host*, the outline around it, and so does its pool.
fn pass_pools_to_hosts(edit has_pool: [Bool], hosts: [Size?]) {
  require hosts.size == has_pool.size
  require every pond, host in hosts { host is none or (host is some(earlier) and earlier < pond) }

  // No pool is lost, however deeply its pond is nested, and none is made up.
  claim every outline, had_pool in old has_pool {
    if had_pool { has_pool[outline] }
  }

  claim every pond, host in hosts {
    if has_pool[pond] and host is some(outline) { has_pool[outline] }
  }

  claim every outline, had_pool in old has_pool {
    if has_pool[outline] and not had_pool {
      any pond, host in hosts { host == outline and has_pool[pond] }
    }
  }

  for pond, host in reverse hosts {
    if has_pool[pond] and host is some(outline) { has_pool[outline] = true }
  }
}

// Whether an outline's shell stays, and the positions of its holes that do.
data Verdict { stays: Bool = false, holes: List<Size> = [], change: Change }

// Takes twice the areas of an outline's shell, of its holes, and of any hole that it's in.
fn judge(
  shell: i128,
  holes: [i128],
  around: i128?,
  has_pool: Bool,
  request: CleaningRequest,
) -> Verdict {
  spec fill = 2 * request.fill_islands.units
  spec is_filled_over = around is some(hole) and hole < fill
  spec size = shell - holes.sum(hole => if hole < fill { 0 } else { hole })

  // Nothing small is left without a pool, and nothing else goes, but for the rings of ground that
  // goes.
  claim result.stays
    == (not is_filled_over and (has_pool or size >= 2 * request.drop_puddles.units))
  claim every at: Size {
    result.holes.has(at) == (result.stays and holes.get(at) is some(hole) and hole >= fill)
  }

  // All of the ground is accounted for, and only a puddle's is dropped.
  claim shell - holes.sum() + result.change.twice_filled - result.change.twice_dropped
    == if result.stays { size } else { 0 }
  claim result.change.twice_dropped == if result.stays or is_filled_over { 0 } else { size }

  if around is some(hole) and request.fill_islands.exceeds(hole) {
    // All of that hole was counted as filled, but this pond was in the extent already.
    return Verdict { change: Change { twice_filled: holes.sum() - shell } }
  }

  var kept = List<Size>(), twice_filled = i128(0), twice_size = shell
  for at, hole in holes {
    if request.fill_islands.exceeds(hole) {
      twice_filled += hole
    } else {
      twice_size -= hole
      kept.push(at)
    }
  }

  if request.drop_puddles.exceeds(twice_size) and not has_pool {
    return Verdict { change: Change { twice_filled, twice_dropped: twice_size } }
  }

  Verdict { stays: true, holes: kept, change: Change { twice_filled } }
}

// However small an outline with a pool is, it stays, or else it becomes part of the one around it.
pub proof fn a_kept_pool_is_never_dropped(
  shell: i128,
  holes: [i128],
  around: i128?,
  request: CleaningRequest,
) {
  require holes.all(hole => hole >= 0) and holes.sum() <= shell

  spec verdict = judge(shell, holes, around, true, request)
  claim verdict.stays or (around is some(hole) and hole < 2 * request.fill_islands.units)
  claim verdict.change.twice_dropped == 0
}
