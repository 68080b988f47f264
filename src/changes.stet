// Works out how a process's memory differs between two samples.
import ./procfs { Lock, Region, are_in_order }

pub type Kind =
  | mapped(access: Text, lock: Lock)
  | unmapped
  | lock_changed(to: Lock)
  | access_changed(from: Text, to: Text)
  // More or less of a region is in RAM, which often shows where a fault landed.
  | paged_in(kib: Int)
  | paged_out(kib: Int)

pub data Change { kind: Kind, start: Size, end: Size, name: Text }

spec fn covers(regions: [Region], address: Int) -> Bool {
  any region in regions { region.start <= address < region.end }
}

spec fn shows_mapping(changes: [Change], address: Int) -> Bool {
  any change in changes {
    change.kind is :mapped(_, _) and change.start <= address < change.end
  }
}

// Lists the changes by address. Both lists have to be in order, with no overlaps.
//
// It compares addresses and not regions, because Linux splits and merges regions as it likes: a new
// mapping often just makes its neighbor larger.
pub fn between(before: [Region], after: [Region]) -> List<Change> {
  // No new mapping is left out.
  claim if are_in_order(before) and are_in_order(after) {
    every address: Int {
      if covers(after, address) and not covers(before, address) { shows_mapping(result, address) }
    }
  }

  // Nor is a change made up when memory stayed as it was.
  claim if before == after { result.is_empty() }

  edges = edges_of(before, after)
  var changes = List<Change>()
  for i in 1..edges.size {
    invariant if are_in_order(before) and are_in_order(after) and i <= edges.size {
      every address: Int {
        if address < edges[i - 1] and covers(after, address) and not covers(before, address) {
          shows_mapping(changes, address)
        }
      }
    }

    (start, end) = (edges[i - 1], edges[i])
    earlier = region_at(before, start)
    later = region_at(after, start)
    if earlier is some(was) and later is some(now) and has_same_source(was, now) {
      for kind in alterations(was, now) {
        changes.push(Change { kind, start, end, name: now.name })
      }

      continue
    }

    if earlier is some(was) {
      changes.push(Change { kind: :unmapped, start, end, name: was.name })
    }

    if later is some(now) {
      changes.push(Change { kind: :mapped(now.access, now.lock), start, end, name: now.name })
    }
  }

  changes
}

// The addresses at which a region starts or ends, in order.
fn edges_of(before: [Region], after: [Region]) -> List<Size> {
  claim result.is_sorted()
  claim every region in before { result.has(region.start) and result.has(region.end) }
  claim every region in after { result.has(region.start) and result.has(region.end) }

  var edges = List<Size>()
  for region in before { edges.extend([region.start, region.end]) }
  for region in after { edges.extend([region.start, region.end]) }
  edges.sort()
  edges.dedup()
  edges
}

fn region_at(regions: [Region], address: Int) -> read Region? {
  claim if result is some(found) { regions.has(found) and found.start <= address < found.end }
  claim if are_in_order(regions) and covers(regions, address) { result is not none }

  region = try regions.get(regions.partition_point(each => each.end <= address))
  if region.start <= address { region } else { none }
}

// Whether two regions map the same thing where they overlap. Linux often gives a new mapping the
// addresses of one that has just gone. Anonymous memory has nothing to tell it apart by.
fn has_same_source(was: Region, now: Region) -> Bool {
  match (was.file, now.file) {
    (some(earlier), some(later)) => earlier.device == later.device
      and earlier.inode == later.inode
      and i128(earlier.offset) - was.start == i128(later.offset) - now.start
    (none, none) => true
    else => false
  }
}

fn alterations(was: Region, now: Region) -> List<Kind> {
  var kinds = List<Kind>()
  if was.lock != now.lock { kinds.push(:lock_changed(now.lock)) }
  if was.access != now.access { kinds.push(:access_changed(was.access, now.access)) }

  // Linux only counts a whole region's pages, so the counts can't be compared if its bounds moved.
  if was.start == now.start and was.end == now.end {
    growth = now.resident_kib - was.resident_kib
    if growth > 0 { kinds.push(:paged_in(growth)) }
    if growth < 0 { kinds.push(:paged_out(-growth)) }
  }

  kinds
}
