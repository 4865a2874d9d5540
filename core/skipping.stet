// Chooses the values that a converter doesn't work out.

part of records

// A step that's recomputed may be given a mix of old and new values along the way, for which its
// function has no answer. So unless the converted record depends on its value, it's skipped, and so
// is whatever reads that value. `first` is the slot of the first write.
fn find_skipped(
  recomputed: Set<Text>,
  first: Size,
  writes: [Write],
  outputs: [Output],
) -> Set<Size> {
  proved require every at, write in writes {
    every slot: Size {
      if write.reads(slot) { slot < first + at }
    }
  }

  claim are_unused(result, first, writes, outputs)

  if recomputed.is_empty() { return Set() }

  var needed = Set.of(outputs.filter_map(output => slot_of(output.node)))
  for at, write in reverse writes {
    invariant every output in outputs {
      if output.node is :field(slot) { needed.has(slot) }
    }

    invariant every k in at..writes.size {
      every slot: Size {
        if needed.has(first + k) and writes[k].reads(slot) { needed.has(slot) }
      }
    }

    if needed.has(first + at) { needed.extend(write.sources()) }
  }

  var skipped = Set<Size>()
  for at, write in writes {
    invariant every slot in skipped { not needed.has(slot) }
    invariant every k in 0..at {
      skipped.has(first + k) or every slot in skipped { not writes[k].reads(slot) }
    }

    if not needed.has(first + at)
        and (recomputed.has(write.step_id) or write.sources().any(slot => skipped.has(slot))) {
      skipped.add(first + at)
    }
  }

  skipped
}
